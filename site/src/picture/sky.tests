import test_tabs { css, wait }
import ../page_tests/helpers { open_page, picture }

with test_tabs

test "however tall the window is, the sky is the same all the way up, in sun or in rain" {
  set_time_limit(120s)
  tab = open_page()
  tab.click("Fern Gully")
  tab.click("Begin coverage")
  for weather in ["Fine", "Raining"] {
    tab.resize(360, 360)
    wait(12s)
    expect tab.texts(css("#weather")) == [weather]
    for height in [2400, 3000, 5000] {
      tab.resize(360, height)
      wait(500ms)

      // The picture is 118 cells wide, and ends at the last of the grid's 620 rows.
      box = tab.bounding_box(picture)
      over_grid = box.height - 630.0 * box.width / 118.0
      colors = List.filled_by(10, i => tab.color_at(picture, 320.0, over_grid * F64(i + 1) / 10.0))

      // Chromium dithers the sky and the lamplight, each by one level.
      for it in colors {
        expect (Int(it.b) - colors[9].b).abs() <= 2 and it.b > max(it.r, 70)
      }
    }
  }
}
