import test_tabs { css, open_tab }

test "the pocket glows in the dark ash" with test_tabs {
  tab = open_tab("/")
  expect tab.color_at(css("canvas"), 640.0, 650.0).r > 230
  expect tab.color_at(css("canvas"), 640.0, 500.0).r < 180
}
