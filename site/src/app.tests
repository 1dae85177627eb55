import test_tabs { BrowserTab, css, open_tab, wait }

with test_tabs

const picture = css("#picture")

fn open_page() -> BrowserTab {
  tab = open_tab("/")
  tab.set_frame_rate(4)
  wait(500ms)
  tab
}

fn hatched() -> BrowserTab {
  tab = open_page()
  tab.press("enter")
  wait(3s)
  tab
}

fn number_in(tab: BrowserTab, selector: Str) -> Int {
  (digits, _) = tab.texts(css(selector))[0].cut(' ')
  digits.replace(",", "").to_int() else panic("there's no number there")
}

fn to_go(tab: BrowserTab) -> Int { number_in(tab, "#to-go") }

test "the chick digs to where the pointer was left, and stops there" {
  tab = hatched()
  expect to_go(tab) == 150
  tab.point_at(picture, 466.0, 200.0)
  wait(12s)
  stopped_at = to_go(tab)
  expect stopped_at < 148
  wait(4s)
  expect to_go(tab) == stopped_at
}

test "a pointer that's held down keeps the chick going, until it leaves the picture" {
  tab = hatched()
  tab.point_at(picture, 466.0, 200.0)
  tab.pointer_down()
  wait(8s)
  expect to_go(tab) < 140
  tab.pointer_up()
  tab.hover(css("h1"))
  stopped_at = to_go(tab)
  wait(3s)
  expect to_go(tab) == stopped_at
}

test "the chick digs only while an arrow key is held" {
  tab = hatched()
  tab.key_down("up")
  wait(3s)
  tab.key_up("up")
  stopped_at = to_go(tab)
  wait(3s)
  expect stopped_at < 148 and to_go(tab) == stopped_at
}

test "the clock starts with the coverage, and stops for a pause" {
  tab = open_page()
  wait(5s)
  tab.click("Begin coverage")
  wait(2500ms)
  tab.click("Pause")
  wait(5s)
  expect tab.texts(css("#clock")) == ["0:02"]
  tab.click("Resume")
  wait(1s)
  expect tab.texts(css("#clock")) == ["0:03"]
}

test "for someone who's just watching, the chick finds its own way" {
  tab = hatched()
  tab.click("Just watch")
  tab.key_down("down")
  wait(5s)
  expect to_go(tab) < 147
}
