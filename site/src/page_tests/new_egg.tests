// Leaving one climb for the next.
import test_tabs { BrowserTab, becomes_true, css, role, wait }
import ../state/broadcast { Seeds }
import ./helpers { InTurn, hatched, open_page, our_finish, risen_cm, wait_for_the_highlights }

with test_tabs, Seeds = InTurn { seeds: [1] }

test "leaving a climb has to be confirmed" {
  tab = hatched(:laptop)
  tab.click("New egg")
  tab.click("Stay")
  expect not tab.is_visible("Begin coverage")
  tab.click("New egg")
  tab.click("Leave")
  expect tab.is_visible("Begin coverage")
}

test "a reload starts a new egg" {
  tab = hatched(:laptop)
  tab.key_down("up")
  wait(2s)
  expect risen_cm(tab) > 0
  tab.reload()
  expect tab.is_visible("Begin coverage") and risen_cm(tab) == 0
}

fn watching_black_beach() -> BrowserTab {
  tab = open_page(on: :phone)
  for button in ["Black Beach", "Just watch", "Begin coverage"] { tab.tap(button) }
  tab
}

fn at_the_first_highlight() -> BrowserTab {
  tab = watching_black_beach()
  wait_for_the_highlights(tab)
  expect tab.texts(css(".replay span"))[0] == "The hatch"
  tab
}

fn expect_a_fresh_egg(tab: BrowserTab) {
  expect tab.is_visible("Begin coverage") and tab.count(role(:dialog)) == 0
  expect tab.texts(css("aside h2")) == ["Black Beach"]
  expect risen_cm(tab) == 0 and our_finish(tab) == "–"
}

test "New egg asks during the highlights, and staying leads on to the result, where it doesn't" {
  set_time_limit(300s)
  tab = at_the_first_highlight()
  finish = our_finish(tab)
  tab.tap("New egg")
  expect tab.is_visible("You won’t see this chick’s result.") and tab.count(role(:dialog)) == 1
  tab.tap("Stay")
  expect becomes_true(120s, () => tab.is_visible("Out and away in {finish}"))
  tab.tap("New egg")
  expect_a_fresh_egg(tab)
}

test "leaving during the highlights brings a fresh egg on the same ground" {
  set_time_limit(300s)
  tab = at_the_first_highlight()
  for button in ["New egg", "Leave"] { tab.tap(button) }
  expect_a_fresh_egg(tab)
}

test "New egg doesn't ask during a highlight that's watched again, but does on the next climb" {
  set_time_limit(300s)
  tab = at_the_first_highlight()
  for button in ["Skip to the result", "The shake"] { tab.tap(button) }
  wait(1s)
  expect tab.texts(css(".replay span"))[0] == "The shake"
  tab.tap("New egg")
  expect_a_fresh_egg(tab)
  for button in ["Begin coverage", "New egg"] { tab.tap(button) }
  expect tab.is_visible("Leave this nest?")
}

test "however long the question is left open, what it says would be missed hasn't been shown" {
  set_time_limit(300s)
  tab = watching_black_beach()
  tab.tap("New egg")
  while our_finish(tab) == "–" { wait(5s) }
  for loss in ["highlights", "result"] {
    wait(40s)
    expect tab.is_visible("You won’t see this chick’s {loss}.")
    expect tab.texts(css(".replay span"))[0] == "The hatch"
    for button in ["Stay", "New egg"] { tab.tap(button) }
  }
}

test "after Fern Gully the grounds come round to The Warm Slope, with no question"
    with Seeds = InTurn { seeds: [7] } {
  set_time_limit(300s)
  tab = open_page()
  for button in ["Fern Gully", "Just watch", "Begin coverage"] { tab.click(button) }
  wait_for_the_highlights(tab)
  tab.click("Skip to the result")
  expect tab.is_visible("Out and away in 2:44")
  wait(1s)
  tab.click("On to The Warm Slope")
  expect tab.is_visible("Begin coverage") and tab.count(role(:dialog)) == 0
  expect tab.texts(css("aside h2")) == ["The Warm Slope"]
  expect tab.texts(css(".nests small"))[0] == "0 cm"
}
