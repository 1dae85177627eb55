// What's painted on the canvases. picture/soil.tests checks the ground grain by grain.
import test_tabs { becomes_true, css, wait }
import ../state/broadcast { Seeds }
import ./helpers { InTurn, hatched, holding_up, is_chalk, picture, to_go }

with test_tabs

test "the picture shows the real ground: a lit pocket, dark ash, and a seam at 30 cm" {
  set_time_limit(120s)
  tab = hatched(:laptop)
  tab.key_down("up")
  while to_go(tab) > 138 { wait(250ms) }
  tab.key_up("up")
  wait(2s)

  // The picture is 122 cells high, at three to a centimeter, and is aimed 17 above the chick.
  box = tab.bounding_box(picture)
  [pocket, ash, seam] = [(-16.0, 8.0), (0.0, -30.0), (0.0, 57.0)].map(((right, up)) => {
    cell = box.height / 122.0
    tab.color_at(picture, box.width / 2.0 + right * cell, box.height / 2.0 + (17.0 - up) * cell)
  }) else panic("there are three places")

  expect pocket.r > 220 and ash.r < 180
  expect seam.r - seam.b > 60 and ash.r - ash.b < 60
}

test "as Win says that she has underlined the figure, there's a chalk line under it"
    with Seeds = InTurn { seeds: [359_800] } {
  set_time_limit(120s)
  tab = holding_up(1280, 800)
  expect becomes_true(60s, () => tab.has_text(css(".captions"), "I’ve underlined it."))

  // The digits end above the replay's 57th row of pixels.
  for x in [15.0, 25.0, 35.0] {
    expect List.filled_by(7, y => tab.color_at(css(".inset canvas"), x, F64(57 + y))).any(is_chalk)
  }
}
