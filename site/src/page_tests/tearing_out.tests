// Tearing a page out of the notebook, in one tab or several.
import json
import test_tabs { BrowserTab, becomes_true, css, role, wait }
import ../notebook/helpers as notes { a_plod, notebook_of }
import ../notebook/notebook { Notebook }
import ../notebook/page { Account }
import ../notebook/stubs { Stubs }
import ../state/broadcast { Seeds }
import ./helpers {
  InTurn, button_for, four_chicks, in_the_notebook, is_inside, open_page, records_on, transcript,
  wait_for_the_highlights, window_of, with_four_chicks, yes,
}

with test_tabs, Seeds = InTurn { seeds: [7] }

fn ask_about(tab: BrowserTab, name: Str) {
  for button in ["Notebook", button_for(name)] { tab.click(button) }
}

fn tear_out(tab: BrowserTab, name: Str) {
  ask_about(tab, name)
  for button in [yes, "Close"] { tab.click(button) }
}

fn numbers_showing(tab: BrowserTab) -> List<Int> {
  tab.texts(css(".serial")).filter_map(it => (try it.strip_prefix("No. ")).to_int())
}

fn numbers(tab: BrowserTab) -> List<Int> {
  tab.click("Notebook")
  showing = numbers_showing(tab)
  tab.click("Close")
  showing
}

fn let_it_out(tab: BrowserTab) {
  tab.click("Just watch")
  wait_for_the_highlights(tab)
  tab.click("Skip to the result")
}

test "Keep and Escape change nothing, and a yes takes out just that page, for good" {
  set_time_limit(120s)
  tab = with_four_chicks()
  pages = in_the_notebook(tab, "article")
  ask_about(tab, "Parcel")
  expect tab.is_visible("Tear out Parcel’s page?")
  expect tab.texts(css(".confirm button")).sorted() == ["Keep", "Tear out"]
  tab.click("Keep")
  expect numbers_showing(tab) == [4, 3, 2, 1]
  tab.click(button_for("Parcel"))
  tab.press("escape")
  expect tab.count(role(:dialog)) == 1 and tab.texts(css("article")) == pages
  expect tab.stored_keys(:local) == ["notebook"] and tab.stored(:local, "notebook") == four_chicks

  for button in [button_for("Parcel"), yes] { tab.click(button) }
  expect tab.texts(css("article")) == [pages[0], pages[2], pages[3]]
  tab.reload()
  expect in_the_notebook(tab, "article") == [pages[0], pages[2], pages[3]]
}

test "in the smallest window, a page is torn out by keyboard alone, and the keys still scroll" {
  set_time_limit(120s)
  tab = with_four_chicks()
  tab.resize(360, 360)
  tab.press_in("Notebook", "enter")
  for _ in 0..8 {
    if not tab.is_focused(button_for("Parcel")) { tab.press("tab") }
  }

  for answer in ["escape", "enter"] {
    tab.press("enter")
    expect tab.is_focused("Keep")
    tab.press(answer)
    expect numbers_showing(tab) == [4, 3, 2, 1] and tab.is_focused(button_for("Parcel"))
  }

  for key in ["enter", "tab", "enter"] { tab.press(key) }
  expect numbers_showing(tab) == [4, 2, 1] and tab.is_focused(css("#chick-2"))
  heading = css("#chick-2 hgroup")
  expect is_inside(tab.bounding_box(heading), tab.bounding_box(css(".leaves")))
  top = tab.bounding_box(heading).y
  for _ in 0..3 { tab.press("down") }
  expect becomes_true(5s, () => tab.bounding_box(heading).y < top)
}

test "the notebook stays open at the page below, or else above, or else at the records" {
  set_time_limit(120s)
  tab = with_four_chicks()
  tab.resize(360, 360)
  records = records_on(tab, :warm_slope)
  tab.click("Notebook")
  for (name, next) in [("Parcel", "#chick-2"), ("Pickle", "#chick-2"), ("Ginger", "#chick-4")] {
    for button in [button_for(name), yes] { tab.click(button) }
    expect tab.is_focused(css(next))
    expect is_inside(tab.bounding_box(css("{next} hgroup")), tab.bounding_box(css(".leaves")))
  }

  expect tab.count(css(".blank")) == 0
  for button in [button_for("Biscuit"), yes] { tab.click(button) }
  expect tab.is_focused(css(".leaves"))
  expect tab.texts(css(".blank")) == ["There are no pages left. Win has kept the records."]
  tab.reload()
  expect numbers(tab) == [] and records_on(tab, :warm_slope) == records
  expect records[..2] == ["2:31", "Ginger, No. 2"]
}

test "the next welcome recalls the page before, and the climb is as it would have been" {
  set_time_limit(300s)
  tab = with_four_chicks()
  expect transcript(tab)[0].contains("where Parcel took")
  tear_out(tab, "Parcel")
  for button in ["The Warm Slope", "Begin coverage"] { tab.click(button) }
  expect transcript(tab)[0].contains("where Ginger took")
  let_it_out(tab)
  expect numbers(tab) == [5, 4, 2, 1]
  figures = in_the_notebook(tab, "#chick-5 dd")
  expect (figures[2], figures[4]) == ("2:34", "197")
}

test "a climb goes on behind the question" {
  set_time_limit(120s)
  tab = with_four_chicks()
  tab.click("Begin coverage")
  ask_about(tab, "Parcel")
  wait(10500ms)
  expect tab.texts(css("#clock")) == ["0:10"] and tab.is_visible("Tear out Parcel’s page?")
}

test "once another tab has torn out a page, a dozing chick's commentators never bring it up" {
  set_time_limit(900s)
  tab = with_four_chicks()
  tab.click("Begin coverage")
  wait(60s)
  other = open_page()
  tear_out(other, "Parcel")
  other.hide()
  before = transcript(tab)
  wait(9m)
  lines = transcript(tab)
  expect lines[..before.size] == before and lines[0].contains("Parcel")
  since = lines[before.size..].join(" ")
  expect ["Pickle", "Ginger", "Parcel"].map(name => since.contains(name)) == [true, true, false]
  let_it_out(tab)
  other.show()
  expect numbers(tab) == [5, 4, 2, 1] and numbers(other) == [5, 4, 2, 1]
}

test "a yes in two tabs tears out one page, and the second's keys still scroll" {
  set_time_limit(120s)
  (first, second) = (with_four_chicks(), open_page())
  for tab in [first, second] { ask_about(tab, "Parcel") }
  for tab in [first, second] { tab.click(yes) }
  expect numbers_showing(first) == [4, 2, 1] and numbers_showing(second) == [4, 2, 1]
  top = second.bounding_box(css("#chick-4")).y
  second.press("up")
  expect becomes_true(5s, () => second.bounding_box(css("#chick-4")).y > top)
}

test "a yes does nothing if another chick has that number by then" {
  set_time_limit(120s)
  tab = with_four_chicks()
  ask_about(tab, "Parcel")
  begun_again = notebook_of(List.filled(3, Account { ..a_plod(:warm_slope), seed: 13 }))
  tab.store(:local, "notebook", json.encode(begun_again))
  tab.click(yes)
  expect numbers_showing(tab) == [3, 2, 1] and tab.stored_keys(:local) == ["notebook"]
}

test "a tab that saves a chick in the same instant neither loses it nor brings the page back" {
  set_time_limit(120s)
  tab = with_four_chicks()
  var raced = json.decode<Notebook>(four_chicks)
  _ = raced.enter(a_plod(:fern_gully), Stubs())
  is_first = each(true, false)
  if is_first {
    tab.store(:local, "notebook", json.encode(raced), is_heard: false)
  }

  tear_out(tab, "Parcel")
  if not is_first { tab.store(:local, "notebook", json.encode(raced)) }
  tab.reload()
  expect numbers(tab) == [5, 4, 2, 1]
}

test "a tear makes room for the next chick, even in a tab that didn't hear of it" {
  set_time_limit(400s)
  tab = open_page(book: notebook_of(List.filled(52, a_plod(:fern_gully))))
  tab.click("Begin coverage")
  tab.store(:local, `torn-out/{"number":20,"venue":"fern_gully","seed":1}`, "", is_heard: false)
  let_it_out(tab)
  expect numbers(tab) == List.filled_by(53, i => 53 - i).filter(it => it != 20 and it != 2)
}

test "a tab that was frozen while a page was torn out catches up as it's shown" {
  set_time_limit(120s)
  tab = with_four_chicks()
  tab.hide()
  tab.store(:local, `torn-out/{"number":3,"venue":"warm_slope","seed":13}`, "", is_heard: false)
  tab.show()
  tab.click("The Warm Slope")
  expect numbers(tab) == [4, 2, 1] and transcript(tab)[0].contains("where Ginger took")
}

test "a result stops offering a page that's torn out, and the keys can still go on from it" {
  set_time_limit(400s)
  tab = with_four_chicks()
  tab.click("Begin coverage")
  let_it_out(tab)
  tear_out(tab, "Parcel")
  tab.press_in("Open its page", "enter")
  for key in ["tab", "enter", "tab", "enter"] { tab.press(key) }
  expect numbers_showing(tab) == [4, 2, 1] and tab.is_focused(css("#chick-4"))
  tab.press("escape")
  expect tab.texts(css(".onward button")) == ["On to Black Beach"]
  expect tab.texts(css(".placing")) == ["Yam came second of the four nests."]
  expect tab.is_focused(css(".results h2"))
}

const unsaved = "Win’s notebook couldn’t be saved, so the tearing out holds only in this tab."

test "a tear that can't be saved is reported, and holds only in that tab until it's reloaded" {
  set_time_limit(120s)
  (tab, other) = (with_four_chicks(), open_page())
  tab.resize(360, 360)
  tab.set_storage_full(true)
  ask_about(tab, "Parcel")
  tab.click(yes)
  expect tab.texts(css(".notebook [role=alert]")) == [unsaved]
  expect is_inside(tab.bounding_box(css(".trouble")), window_of(360, 360))
  expect is_inside(tab.bounding_box(css("#chick-2 hgroup")), tab.bounding_box(css(".leaves")))
  expect numbers_showing(tab) == [4, 2, 1] and tab.is_focused(css("#chick-2"))
  for button in ["Close", "The Warm Slope"] { tab.click(button) }
  expect transcript(tab)[0].contains("where Ginger took") and numbers(other) == [4, 3, 2, 1]
  tab.reload()
  expect numbers(tab) == [4, 3, 2, 1] and in_the_notebook(tab, ".trouble") == []
}

test "a tab with an unsaved tear still hears of others, and saves it with its next" {
  set_time_limit(120s)
  (tab, other) = (with_four_chicks(), open_page())
  tab.set_storage_full(true)
  tear_out(tab, "Parcel")
  tab.set_storage_full(false)
  tear_out(other, "Ginger")
  expect numbers(tab) == [4, 1] and in_the_notebook(tab, ".trouble") == [unsaved]
  tear_out(tab, "Biscuit")
  expect numbers(other) == [1] and in_the_notebook(tab, ".trouble") == []
}

test "an unsaved tear is saved with the next chick, who doesn't get the torn-out number" {
  set_time_limit(400s)
  tab = with_four_chicks()
  tab.set_storage_full(true)
  for name in ["Biscuit", "Ginger"] { tear_out(tab, name) }
  tab.set_storage_full(false)
  tab.click("Begin coverage")
  let_it_out(tab)
  expect in_the_notebook(tab, ".trouble") == []
  tab.reload()
  expect numbers(tab) == [5, 3, 1]
  expect records_on(tab, :warm_slope)[2..4] == ["564 grains", "Ginger, No. 2"]
}

test "a tab that's keeping an unsaved chick loses a page that's torn out elsewhere, and only that" {
  set_time_limit(400s)
  tab = with_four_chicks()
  tab.click("Begin coverage")
  tab.set_storage_full(true)
  let_it_out(tab)
  tab.set_storage_full(false)
  var elsewhere = json.decode<Notebook>(four_chicks)
  _ = elsewhere.enter(a_plod(:warm_slope), Stubs())
  other = open_page(book: elsewhere)
  for name in ["Yam", "Parcel"] { tear_out(other, name) }
  expect numbers(tab) == [5, 4, 2, 1] and numbers(other) == [4, 2, 1]
  tear_out(tab, "Pickle")
  tab.reload()
  expect numbers(tab) == [4, 2] and numbers(other) == [4, 2]
}

test "a torn-out chick is still in the splits, but nobody has a thumb on its page" {
  set_time_limit(400s)
  (tab, is_torn_elsewhere) = (with_four_chicks(), each(false, true))
  if not is_torn_elsewhere { tear_out(tab, "Ginger") }
  for button in ["Just watch", "Begin coverage"] { tab.click(button) }
  wait(30s)
  if is_torn_elsewhere {
    other = open_page()
    tear_out(other, "Ginger")
    other.close()
  }

  wait_for_the_highlights(tab)
  splits = transcript(tab).filter(line => line.contains("behind Ginger"))
  expect splits.size == 2 and splits.filter(line => line.contains("page")) == []
  expect splits[0].contains("4 seconds behind") and splits[1].contains("5 seconds behind")
  figures = in_the_notebook(tab, "#chick-5 dd")
  expect (figures[2], figures[4]) == ("2:34", "197")
}

test "a chick whose page is torn out as it surfaces is named without it, and still has its place" {
  set_time_limit(300s)
  tab = open_page()
  for button in ["Just watch", "Begin coverage"] { tab.click(button) }
  while not tab.is_visible("Daylight!") { wait(1s) }
  tear_out(tab, "Pickle")
  wait_for_the_highlights(tab)
  expect transcript(tab).filter(line => line.contains("a name") or line.contains("Pickle")) == [
    "It needs a name, Sione.",
    "Pickle. I knew as soon as I saw the feet.",
    "Pickle. I shan’t forget.",
  ]

  tab.click("Skip to the result")
  expect tab.texts(css(".placing")) == ["Pickle came second of the four nests."]
  expect tab.texts(css(".onward button")) == ["On to Black Beach"]
}

test "a result still offers a page that later chicks have pushed out, and opens the records" {
  set_time_limit(300s)
  tab = with_four_chicks()
  tab.click("Begin coverage")
  let_it_out(tab)
  var book = json.decode<Notebook>(tab.stored(:local, "notebook") else "")
  for _ in 0..50 { _ = book.enter(a_plod(:fern_gully), Stubs()) }
  tab.store(:local, "notebook", json.encode(book))
  tab.click("Open its page")
  expect tab.count(css("#chick-5")) == 0 and tab.count(css("#chick-6")) == 1
  expect is_inside(tab.bounding_box(css(".records")), tab.bounding_box(css(".leaves")))
}
