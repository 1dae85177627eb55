// Replays during the climb, and the highlights after it.
import test_tabs { becomes_true, css, wait }
import ./helpers { figure, hatched, open_page, our_finish, to_go, wait_for_the_highlights }

with test_tabs

test "a yawn is replayed while the clock runs on" {
  set_time_limit(120s)
  tab = hatched(:laptop)
  expect becomes_true(60s, () => tab.count(css(".inset")) == 1)
  expect tab.texts(css(".inset span")) == ["Widest yawn", "0:06"]
  tab.key_down("up")
  wait(3s)
  expect to_go(tab) < 148 and tab.count(css(".inset")) == 1
}

test "the highlights roll, match the scoreboard, can be seen again, and lead on to a fresh egg" {
  set_time_limit(300s)
  tab = open_page(on: :laptop)
  tab.click("Black Beach")
  tab.click("Just watch")
  tab.click("Begin coverage")
  wait_for_the_highlights(tab)
  expect tab.texts(css(".replay span")) == ["The hatch", "0:02"]
  tab.click("Pause")
  tab.click("Skip to the result")
  finish = our_finish(tab)
  expect tab.is_visible("Out and away in {finish}") and tab.is_visible("Pause")
  expect tab.texts(css(".results small")).has("{figure(tab, "Best kick")} grains")
  expect tab.texts(css(".results small")).has(figure(tab, "Widest yawn"))

  tab.click("The shake")
  expect tab.texts(css(".replay span")) == ["The shake", finish]
  tab.click("Next")
  wait(1s)
  tab.click("On to Fern Gully")
  expect tab.is_visible("Begin coverage") and figure(tab, "Kicks") == "0"
}

test "a press too many at the end of the highlights doesn't lose the climb" {
  set_time_limit(300s)
  tab = open_page(on: :phone)
  for button in ["Black Beach", "Just watch", "Begin coverage"] { tab.tap(button) }
  wait_for_the_highlights(tab)
  tab.focus("Next")
  while tab.is_visible("Next") { tab.press("enter") }
  tab.press("enter")
  expect tab.is_visible("The shake")

  // However a highlight ends, a finger may be on its way to any place, and a key may come later.
  for way_out in [some("Next"), "Skip to the result", none] {
    tab.tap("The shake")
    if way_out is some(button) { tab.tap(button) }
    while tab.is_visible("Next") { wait(250ms) }
    (stage, leave) = (tab.bounding_box(css(".stage")), tab.bounding_box("On to Fern Gully"))
    wait(250ms)
    tab.finger_down(css(".stage"), leave.x - stage.x + 20.0, leave.y - stage.y + 20.0)
    tab.finger_up()
    expect tab.is_visible("The shake")
    wait(3s)
    for key in ["enter", "space"] { tab.press(key) }
    expect tab.is_visible("The shake")
  }

  // The keyboard can still go on.
  for button in ["The shake", "Next"] { tab.press_in(button, "enter") }
  wait(1s)
  expect tab.is_focused(css(".results h2"))
  for _ in 0..=tab.count(css(".results li")) { tab.press("tab") }
  tab.press("enter")
  expect tab.is_visible("Begin coverage")
}
