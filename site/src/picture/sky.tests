import test_tabs { css, open_tab, wait }

with test_tabs

const picture = css("#picture")

test "in a very tall window, the top of the picture is sky" {
  set_time_limit(120s)
  tab = open_tab("/")
  tab.set_frame_rate(4)
  tab.click("Begin coverage")
  wait(8s)
  tab.resize(360, 3000)
  wait(500ms)
  top = tab.color_at(picture, 330.0, 20.0)
  expect top.b > 80 and top.b > top.r
}
