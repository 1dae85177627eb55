// The friendship, as a viewer gets to see it.
import test_tabs { BrowserTab, becomes_true, css, role, wait }
import ../booth/friendship
import ../rules/chance
import ../state/broadcast { Seeds }
import ./helpers { InTurn, hatched, open_page, reload, transcript, with_four_chicks }

with test_tabs, Seeds = InTurn { seeds: [7] }

const first_opening = "Forty-one seasons we’ve shared this hide, Win."

fn caption(tab: BrowserTab) -> Text { tab.texts(css(".captions .caption:last-child span"))[0] }

fn wait_for_line(tab: BrowserTab, line: Str) {
  expect becomes_true(60s, () => caption(tab) == line)
}

// The chapter that has this line, if any, and how far into it the line is.
fn place_of(line: Str) -> (Int, Int)? {
  for number in 0..15 {
    if friendship.chapter(number).find_where(it => it.text == line) is some(at) {
      return (number, at)
    }
  }

  none
}

fn next_chapters_opening(tab: BrowserTab) -> Text {
  expect becomes_true(60s, () => place_of(caption(tab))?.1 == 0)
  caption(tab)
}

fn saved_place(tab: BrowserTab) -> Int {
  (tab.stored(:local, "chapters-told") else "0").to_int() else panic("that isn't a place")
}

test "the commentators talk through a nap, and take up where they left off on the next visit" {
  set_time_limit(120s)
  tab = hatched(:laptop)
  expect becomes_true(28s, () => caption(tab) == first_opening)
  wait_for_line(tab, "Forty-one, then.")
  expect transcript(tab)[0].starts_with("Good morning, very quietly, from The Warm Slope.")
  expect transcript(tab).has(first_opening)

  reload(tab)
  tab.click("Begin coverage")
  wait(31s)
  expect transcript(tab).has("Tea? It’s the ginger one.")
}

test "a chapter that a new egg has cut short is told again" {
  set_time_limit(120s)
  tab = hatched(:laptop)
  wait_for_line(tab, first_opening)
  tab.click("New egg")
  tab.click("Leave")
  tab.click("Begin coverage")
  wait_for_line(tab, first_opening)
}

test "a tab that was left open doesn't take the friendship back to where it was" {
  set_time_limit(480s)
  (forgotten, tab) = (open_page(on: :laptop), hatched(:laptop))
  wait_for_line(tab, "Forty-one, then.")
  wait_for_line(tab, "And now I can’t drink any other kind. Go on, then.")
  tab.close()
  forgotten.click("Begin coverage")
  wait(50s)
  expect saved_place(forgotten) == 3
}

test "whenever another tab gets further with the friendship, this one goes on from there" {
  set_time_limit(120s)
  tab = hatched(:laptop)

  // This is before a chapter, or in the middle of one.
  if each(false, true) { wait_for_line(tab, first_opening) }
  tab.store(:local, "chapters-told", "6")
  last_line = "Some of our best work, I’ve always thought."
  always(() => saved_place(tab) >= 6, () => wait_for_line(tab, last_line))
  expect saved_place(tab) == 7
}

test "no chapter goes by in five minutes behind the notebook, and the first comes soon after" {
  set_time_limit(400s)
  tab = with_four_chicks()
  tab.resize(360, 640)
  for button in ["Begin coverage", "Notebook"] { tab.click(button) }
  wait(300500ms)
  tab.click("Close")
  expect tab.texts(css("#clock")) == ["5:00"] and saved_place(tab) == 0
  wait(2s)
  lines = transcript(tab)
  expect lines.size > 40 and lines.filter(line => place_of(line) is not none) == []
  wait_for_line(tab, first_opening)
}

test "the first chapter comes three seconds after a minute behind any dialog, closed by Escape" {
  set_time_limit(120s)
  (tab, opener) = (open_page(), each("Transcript", "Notebook", "New egg"))
  for button in ["Begin coverage", opener] { tab.click(button) }
  wait(60s)
  if opener == "Transcript" { expect tab.count(css(".transcript .caption")) == 1 }
  tab.press("escape")
  wait_for_line(tab, first_opening)
  expect tab.texts(css("#clock")) == ["1:03"]
}

test "a chapter that the transcript was opened over is begun again, even after a reload" {
  set_time_limit(240s)
  tab = open_page()
  tab.click("Begin coverage")
  wait_for_line(tab, "Forty. You missed one for your hip.")
  tab.click("Transcript")
  wait(30s)
  if each(false, true) {
    reload(tab)
    tab.click("Begin coverage")
  } else {
    tab.click("Close")
  }

  expect next_chapters_opening(tab) == first_opening
  wait_for_line(tab, "Forty-one, then.")
  expect next_chapters_opening(tab) == "Tea? It’s the ginger one."
}

test "a tab skips no chapter when another has come round to the one that it has just told" {
  set_time_limit(120s)
  tab = open_page()
  tab.click("Begin coverage")
  wait_for_line(tab, "Forty-one, then.")
  tab.store(:local, "chapters-told", "15")
  wait(1s)
  expect saved_place(tab) == 15 and next_chapters_opening(tab) == first_opening
}

// Someone who goes only by what's on the screen. `seen` is how many lines of the next chapter
// they've seen running, with nothing open.
type Viewer { heard_out: Int = 0, seen: Int = 0, line: Text = "" }

fn Viewer.look(edit self, tab: BrowserTab) {
  (line, is_open) = (caption(tab), tab.count(role(:dialog)) > 0)
  if line != @line {
    place = place_of(line)
    if place is some((number, 0)) {
      expect (number, is_open) == (@heard_out, false)
      @seen = 0
    }

    @seen = if place == (@heard_out, @seen) { @seen + 1 } else { 0 }
    @line = line
  }

  if is_open { @seen = 0 }
  if @seen == friendship.chapter(@heard_out).size { (@heard_out, @seen) = (@heard_out + 1, 0) }
  expect saved_place(tab) == @heard_out
}

// Every line stays up for more than a second.
fn Viewer.watch(edit self, tab: BrowserTab, seconds: Int) {
  for _ in 0..seconds {
    wait(1s)
    @look(tab)
  }
}

test "whatever is opened, whenever and however briefly, just the chapters seen whole are counted" {
  set_time_limit(600s)
  var dice = chance.Dice { seed: each(0..3) }, viewer = Viewer {}
  tab = with_four_chicks()
  tab.resize(360, 360)
  tab.click("Begin coverage")
  tear = role(:button, "Tear out Parcel’s page")
  visits: List<List<Text>> = [
    ["Notebook", "Close"],
    ["Transcript", "Close"],
    ["New egg", "Stay"],
    ["Notebook", tear, "Keep", "Close"],
  ]

  for round, visit in visits {
    while viewer.seen == 0 { viewer.watch(tab, 1) }
    viewer.watch(tab, dice.between(0, 15))
    manner = (round + dice.seed) % 3
    for button in if manner == 0 { ["Pause"] + visit + ["Resume"] } else { visit } {
      tab.click(button)
      viewer.look(tab)
      if manner == 1 and tab.count(role(:dialog)) == 1 { viewer.watch(tab, dice.between(1, 40)) }
    }
  }

  so_far = viewer.heard_out
  viewer.watch(tab, 60)
  expect viewer.heard_out > so_far
}

test "with storage full, the chapters come in order with no notice, and go on after a new egg" {
  set_time_limit(400s)
  tab = open_page()
  tab.resize(360, 360)
  tab.set_storage_full(true)
  tab.click("Begin coverage")
  for number in 0..5 {
    if number == 4 {
      for button in ["New egg", "Leave", "Begin coverage"] { tab.click(button) }
    }

    expect next_chapters_opening(tab) == friendship.chapter(number)[0].text
    wait_for_line(tab, friendship.chapter(number).last()?.text else panic("it has lines"))
    wait(1s)
    expect not tab.has_text(css("body"), "be saved")
  }
}
