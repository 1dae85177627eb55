import test_tabs { BrowserTab, TestColor, css, wait }
import ./helpers { on_a_phone }

type AlwaysOne {}

AlwaysOne is Seeds {
  fn pick(self) -> Int { 1 }
}

with test_tabs, Seeds = AlwaysOne {}

const picture = css("#picture")

fn risen_cm(tab: BrowserTab) -> Int {
  tab.texts(css(".nests small"))[0].cut(' ').0.to_int() else panic("there's no number there")
}

fn over_the_egg(tab: BrowserTab) -> List<TestColor> {
  wait(500ms)
  List.filled_by(24 * 12, i => tab.color_at(picture, F64(148 + i % 24 * 2), F64(40 + i / 24 * 2)))
}

test "the last tap of one climb leaves no mark over the next egg" {
  set_time_limit(300s)
  tab = on_a_phone()
  tab.tap("Fern Gully")
  untouched = over_the_egg(tab)
  for button in ["Black Beach", "Just watch", "Begin coverage"] { tab.tap(button) }
  while risen_cm(tab) < 144 { wait(1s) }
  tab.tap("Just watch")
  tab.tap(picture)
  while not tab.is_visible("Skip to the result") { wait(5s) }
  tab.tap("Skip to the result")
  wait(1s)
  tab.tap("On to Fern Gully")
  expect over_the_egg(tab) == untouched
}
