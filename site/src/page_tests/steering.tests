// Leading the chick with the mouse and the keys.
import test_tabs { BrowserTab, becomes_true, css, wait }
import ../state/broadcast { Seeds }
import ./helpers { InTurn, hatched, open_page, picture, to_go }

with test_tabs

fn point_above_chick(tab: BrowserTab) {
  box = tab.bounding_box(picture)
  tab.point_at(picture, box.width / 2.0, box.height * 0.28)
}

test "the chick digs to where the pointer was left, and stops there" {
  set_time_limit(120s)
  tab = hatched(:laptop)
  expect to_go(tab) == 150
  point_above_chick(tab)
  wait(12s)
  stopped_at = to_go(tab)
  expect stopped_at < 148
  wait(4s)
  expect to_go(tab) == stopped_at
}

test "a pointer that's held down keeps the chick going, until it leaves the picture" {
  set_time_limit(120s)
  tab = hatched(:laptop)
  point_above_chick(tab)
  tab.pointer_down()
  wait(8s)
  expect to_go(tab) < 140
  tab.pointer_up()
  tab.hover(css("h1"))
  stopped_at = to_go(tab)
  wait(3s)
  expect to_go(tab) == stopped_at
}

test "the chick digs only while an arrow key is held" {
  tab = hatched(:laptop)
  tab.key_down("up")
  wait(3s)
  tab.key_up("up")
  stopped_at = to_go(tab)
  wait(3s)
  expect stopped_at < 148 and to_go(tab) == stopped_at
}

type MouseAct = point | press | release | leave

test "a held key keeps the chick going, whatever the mouse does" {
  set_time_limit(120s)
  tab = hatched(:laptop)
  point_above_chick(tab)
  tab.key_down("up")
  for act in [MouseAct.press, :release, :leave, :point, :press, :leave, :release] {
    match act {
      :point => tab.point_at(picture, 20.0, 300.0)
      :press => tab.pointer_down()
      :release => tab.pointer_up()
      :leave => tab.point_at(css("h1"), 5.0, 5.0)
    }

    before = to_go(tab)
    wait(1s)
    expect (act, to_go(tab) < before) == (act, true)
  }
}

test "a key that's still down when a dialog opens doesn't lead the chick on forever" {
  tab = hatched(:laptop)
  tab.key_down("up")
  wait(1s)
  tab.click("Transcript")
  tab.key_up("up")
  tab.click("Close")
  stopped_at = to_go(tab)
  wait(3s)
  expect stopped_at < 150 and to_go(tab) == stopped_at
}

test "an arrow with Ctrl or Alt does nothing, and Left and Right cancel out"
    with Seeds = InTurn { seeds: [7] } {
  set_time_limit(120s)
  tab = open_page()
  tab.click("Begin coverage")
  wait(3s)
  for keys in [["ctrl", "up"], ["alt", "up"]] {
    for key in keys { tab.key_down(key) }
    wait(3s)
    for key in keys { tab.key_up(key) }
  }

  for key in ["left", "right"] { tab.key_down(key) }
  wait(3s)
  expect tab.texts(css("#to-go")) == ["150 cm to daylight"] and tab.texts(css("aside dd"))[0] == "0"
  tab.key_down("up")
  wait(3s)
  expect tab.texts(css("#to-go")) == ["146 cm to daylight"]
}

test "for someone who's just watching, the chick finds its own way" {
  tab = hatched(:laptop)
  tab.click("Just watch")
  tab.key_down("down")
  wait(5s)
  expect to_go(tab) < 147
}

test "the tip shows for the first 10 cm, while the chick can be steered"
    with Seeds = InTurn { seeds: [7] } {
  set_time_limit(120s)
  (tab, tip) = (open_page(), css(".tip", showing: "Point above the chick"))
  for button in ["Black Beach", "Begin coverage"] { tab.click(button) }
  expect tab.is_visible(tip)
  tab.click("Pause")
  expect not tab.is_visible(tip) and tab.texts(css(".bug b")) == ["Paused"]
  tab.click("Resume")
  expect tab.is_visible(tip)
  tab.click("Just watch")
  expect not tab.is_visible(tip)
  tab.click("Just watch")
  tab.key_down("up")
  for (cm, is_showing) in [(9, true), (10, false)] {
    expect becomes_true(30s, () => tab.texts(css(".nests small"))[0] == "{cm} cm")
    expect tab.is_visible(tip) == is_showing
  }
}
