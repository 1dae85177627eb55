// Leading the chick with the mouse and the keys.
import test_tabs { becomes_true, css, wait }
import ../broadcast { Seeds }
import ../views/helpers { InTurn, opened }

with test_tabs, Seeds = InTurn { seeds: [7] }

test "an arrow with Ctrl or Alt does nothing, and Left and Right cancel out" {
  set_time_limit(120s)
  tab = opened()
  tab.click("Begin coverage")
  wait(3s)
  for keys in [["ctrl", "up"], ["alt", "up"]] {
    for key in keys { tab.key_down(key) }
    wait(3s)
    for key in keys { tab.key_up(key) }
  }

  for key in ["left", "right"] { tab.key_down(key) }
  wait(3s)
  expect tab.texts(css("#to-go")) == ["150 cm to daylight"] and tab.texts(css("aside dd"))[0] == "0"
  tab.key_down("up")
  wait(3s)
  expect tab.texts(css("#to-go")) == ["146 cm to daylight"]
}

test "the tip shows for the first 10 cm, while the chick can be steered" {
  set_time_limit(120s)
  (tab, tip) = (opened(), css(".tip", showing: "Point above the chick"))
  for button in ["Black Beach", "Begin coverage"] { tab.click(button) }
  expect tab.is_visible(tip)
  tab.click("Pause")
  expect not tab.is_visible(tip) and tab.texts(css(".bug b")) == ["Paused"]
  tab.click("Resume")
  expect tab.is_visible(tip)
  tab.click("Just watch")
  expect not tab.is_visible(tip)
  tab.click("Just watch")
  tab.key_down("up")
  for (cm, is_showing) in [(9, true), (10, false)] {
    expect becomes_true(30s, () => tab.texts(css(".nests small"))[0] == "{cm} cm")
    expect tab.is_visible(tip) == is_showing
  }
}
