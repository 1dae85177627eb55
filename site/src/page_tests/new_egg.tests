// Leaving one climb for the next.
import test_tabs { css, role, wait }
import ../broadcast { Seeds }
import ../views/helpers { InTurn, opened, wait_for_the_highlights }

with test_tabs, Seeds = InTurn { seeds: [7] }

test "after Fern Gully the grounds come round to The Warm Slope, with no question" {
  set_time_limit(300s)
  tab = opened()
  for button in ["Fern Gully", "Just watch", "Begin coverage"] { tab.click(button) }
  wait_for_the_highlights(tab)
  tab.click("Skip to the result")
  expect tab.is_visible("Out and away in 2:44")
  wait(1s)
  tab.click("On to The Warm Slope")
  expect tab.is_visible("Begin coverage") and tab.count(role(:dialog)) == 0
  expect tab.texts(css("aside h2")) == ["The Warm Slope"]
  expect tab.texts(css(".nests small"))[0] == "0 cm"
}
