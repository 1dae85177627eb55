import test_tabs { BrowserTab, TestColor, becomes_true, css, role, wait }
import ./helpers { on_a_phone }

type Always { seed: Int }

Always is Seeds {
  fn pick(self) -> Int { @seed }
}

with test_tabs, Seeds = Always { seed: 1 }

const picture = css("#picture")

fn risen_cm(tab: BrowserTab) -> Int {
  tab.texts(css(".nests small"))[0].cut(' ').0.to_int() else panic("there's no number there")
}

fn over_the_egg(tab: BrowserTab) -> List<TestColor> {
  wait(500ms)
  List.filled_by(24 * 12, i => tab.color_at(picture, F64(148 + i % 24 * 2), F64(40 + i / 24 * 2)))
}

test "the last tap of one climb leaves no mark over the next egg" {
  set_time_limit(300s)
  tab = on_a_phone()
  tab.tap("Fern Gully")
  untouched = over_the_egg(tab)
  for button in ["Black Beach", "Just watch", "Begin coverage"] { tab.tap(button) }
  while risen_cm(tab) < 144 { wait(1s) }
  tab.tap("Just watch")
  tab.tap(picture)
  while not tab.is_visible("Skip to the result") { wait(5s) }
  tab.tap("Skip to the result")
  wait(1s)
  tab.tap("On to Fern Gully")
  expect over_the_egg(tab) == untouched
}

fn watching_black_beach() -> BrowserTab {
  tab = on_a_phone()
  for button in ["Black Beach", "Just watch", "Begin coverage"] { tab.tap(button) }
  tab
}

fn at_the_first_highlight() -> BrowserTab {
  tab = watching_black_beach()
  while not tab.is_visible("Skip to the result") { wait(2s) }
  expect tab.texts(css(".replay span"))[0] == "The hatch"
  tab
}

fn our_finish(tab: BrowserTab) -> Text { tab.texts(css("tbody tr:first-child td"))[3] }

fn expect_a_fresh_egg(tab: BrowserTab) {
  expect tab.is_visible("Begin coverage") and tab.count(role(:dialog)) == 0
  expect tab.texts(css("aside h2")) == ["Black Beach"]
  expect risen_cm(tab) == 0 and our_finish(tab) == "–"
}

test "New egg asks during the highlights, and staying leads on to the result, where it doesn't" {
  set_time_limit(300s)
  tab = at_the_first_highlight()
  finish = our_finish(tab)
  tab.tap("New egg")
  expect tab.is_visible("You won’t see this chick’s result.") and tab.count(role(:dialog)) == 1
  tab.tap("Stay")
  expect becomes_true(120s, () => tab.is_visible("Out and away in {finish}"))
  tab.tap("New egg")
  expect_a_fresh_egg(tab)
}

test "leaving during the highlights brings a fresh egg on the same ground" {
  set_time_limit(300s)
  tab = at_the_first_highlight()
  for button in ["New egg", "Leave"] { tab.tap(button) }
  expect_a_fresh_egg(tab)
}

test "New egg doesn't ask during a highlight that's watched again, but does on the next climb" {
  set_time_limit(300s)
  tab = at_the_first_highlight()
  for button in ["Skip to the result", "The shake"] { tab.tap(button) }
  wait(1s)
  expect tab.texts(css(".replay span"))[0] == "The shake"
  tab.tap("New egg")
  expect_a_fresh_egg(tab)
  for button in ["Begin coverage", "New egg"] { tab.tap(button) }
  expect tab.is_visible("Leave this nest?")
}

test "however long the question is left open, what it says would be missed hasn't been shown" {
  set_time_limit(300s)
  tab = watching_black_beach()
  tab.tap("New egg")
  while our_finish(tab) == "–" { wait(5s) }
  for loss in ["highlights", "result"] {
    wait(40s)
    expect tab.is_visible("You won’t see this chick’s {loss}.")
    expect tab.texts(css(".replay span"))[0] == "The hatch"
    for button in ["Stay", "New egg"] { tab.tap(button) }
  }
}

// An icon has no name on the page, so it's known by how its outline begins.
fn icon_of(tab: BrowserTab, nest: Int) -> Text {
  outline = tab.attribute(css(".nests li:nth-child({nest}) path"), "d") else panic("it has one")
  if outline.starts_with("M16 7h") { return "bird" }
  if outline.starts_with("M20.985") { "moon" } else { outline }
}

test "each marker shows the moon or the bird, as its chick is" with Seeds = Always { seed: 25 } {
  set_time_limit(180s)
  tab = on_a_phone()
  for button in ["Fern Gully", "Begin coverage"] { tab.tap(button) }
  wait(98250ms)
  expect tab.texts(css("#clock")) == ["1:38"]
  expect tab.texts(css(".nests b")) == ["Our chick", "Cinder", "Tephra", "Bernard"]
  expect [1, 2, 3, 4].map(nest => icon_of(tab, nest)) == ["moon", "bird", "moon", "moon"]
  expect tab.texts(css(".nests small"))[3] == "62 cm"
}
