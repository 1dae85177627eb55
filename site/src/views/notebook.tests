import json
import test_tabs { BrowserTab, becomes_true, css, role, wait }
import ../broadcast { Seeds }
import ../notebook/helpers as notes {
  a_plod, expect_a_true_sketch, first_chick, notebook_of, strokes_in,
}
import ../notebook/notebook { Notebook }
import ../notebook/page { Account }
import ../rules/grid { Spot }
import ../show/helpers as show { begun }
import ../helpers { is_inside, window_of, windows }
import ./helpers as reader {
  InTurn, headings, in_the_notebook, opened, records_on, wait_for_the_highlights, watching,
  with_four_chicks,
}

with test_tabs, Seeds = InTurn { seeds: [1] }

fn honors(tab: BrowserTab) -> List<Text> { tab.texts(css(".results :is(.placing, .broken p)")) }

fn earlier_row(tab: BrowserTab) -> List<Text> { tab.texts(css(".splits tr:nth-child(5) td")) }

// Everywhere that the chick goes on The Warm Slope, by Just watch.
fn real_route(seed: Int) -> Set<Spot> {
  var twin = begun(:warm_slope, seed), been = Set<Spot>()
  while not twin.tape.live.is_out() {
    twin.advance(1.0 / 32.0, :by_instinct)
    been.add(twin.tape.live.burrow.chick)
  }

  been
}

test "an empty notebook says so, and its first chick has one page and all four records" {
  set_time_limit(300s)
  tab = watching()
  expect in_the_notebook(tab, ".leaves")[0].starts_with("The notebook is empty.")
  wait_for_the_highlights(tab)
  expect tab.count(css(".splits tbody tr")) == 4
  tab.click("Skip to the result")
  expect honors(tab) == ["Pickle came second of the four nests."]
  tab.click("The shake")
  while tab.is_visible("Next") { wait(1s) }

  for _ in 0..2 {
    expect headings(tab) == ["No. 1", "Pickle", "The Warm Slope"]
    expect in_the_notebook(tab, "article :is(dt, dd)") == [
      "50 cm", "0:53", "100 cm", "1:42", "Out in", "2:34", "Place", "second", "Kicks", "197",
      "Naps", "3", "Best kick", "461 grains", "Widest yawn", "79°", "Longest nap", "14 seconds",
    ]
    expect records_on(tab, :warm_slope)
      == ["2:34", "461 grains", "79°", "14 seconds"].flat_map(it => [Text(it), "Pickle, No. 1"])
    expect records_on(tab, :black_beach) == List<Text>.filled(8, "–")
    expect not in_the_notebook(tab, ".leaves")[0].contains("is empty")
    tab.reload()
  }

  tab.click("Notebook")
  expect tab.is_visible(role(:img, "Win’s sketch of Pickle’s route from the egg to daylight"))
  expect_a_true_sketch(strokes_in(tab.attribute(css(".route"), "d") else ""), real_route(1), 8)
}

test "pages are newest first, with a dash for a feat that there wasn't" {
  wakeful = Account { ..a_plod(:fern_gully), naps: 0, longest_nap: none }
  tab = opened(book: notebook_of([
    a_plod(:black_beach),
    Account { ..wakeful, place: 1, is_place_shared: true, kicks: 1234 },
  ]))

  expect headings(tab) == ["No. 2", "Ginger", "Fern Gully", "No. 1", "Pickle", "Black Beach"]
  expect in_the_notebook(tab, "article dd") == [
    "3:20", "6:40", "10:00", "equal first", "1,234", "0", "100 grains", "40°", "–",
    "3:20", "6:40", "10:00", "fourth", "300", "1", "100 grains", "40°", "1 second",
  ]
  expect records_on(tab, :fern_gully)[4..] == ["40°", "Ginger, No. 2", "–", "–"]
}

test "a chick that's left underground isn't entered, and one that's out survives a reload"
    with Seeds = InTurn { seeds: [7] } {
  set_time_limit(300s)
  tab = watching(book: notebook_of([first_chick()]))
  wait(60s)
  expect tab.texts(css("aside dd"))[2] == "545"
  for button in ["New egg", "Leave"] { tab.click(button) }
  expect headings(tab).size == 3 and records_on(tab, :warm_slope)[2] == "461 grains"

  tab.click("Begin coverage")
  wait_for_the_highlights(tab)
  tab.reload()
  expect headings(tab)[..2] == ["No. 2", "Ginger"] and headings(tab).size == 6
  expect in_the_notebook(tab, "article dd")[2] == "2:34"
  expect records_on(tab, :warm_slope)[..4]
    == ["2:34", "Pickle, No. 1", "545 grains", "Ginger, No. 2"]
}

test "during a climb, the keys scroll the notebook and leave the chick alone" {
  set_time_limit(120s)
  tab = opened(book: notebook_of(List.filled(3, a_plod(:warm_slope))))
  tab.click("Begin coverage")
  wait(3s)
  tab.key_down("up")
  wait(1s)
  tab.press_in("Notebook", "enter")
  tab.key_up("up")
  height = tab.texts(css(".nests small"))[0]
  top = tab.bounding_box(css(".records")).y
  for _ in 0..3 { tab.press("down") }
  expect becomes_true(5s, () => tab.bounding_box(css(".records")).y < top)
  tab.press("end")
  expect becomes_true(5s, () => {
    is_inside(tab.bounding_box(css("article:last-child .jotting")), window_of(360, 700))
  })

  tab.press("escape")
  wait(2s)
  expect tab.count(role(:dialog)) == 0 and tab.is_focused("Notebook")
  expect tab.texts(css(".nests small"))[0] == height and height != "0 cm"
}

test "in any window, the notebook fits, and only scrolls up and down" {
  set_time_limit(180s)
  marathon = Account { ..a_plod(:warm_slope), seconds: 60_000, longest_nap: 36_000, place: 2 }
  tab = opened(book: notebook_of(List.filled(2, Account { ..marathon, is_place_shared: true })))
  tab.click("Notebook")
  for (width, height) in windows {
    tab.resize(width, height)
    for part in ["Close", css(".leaves")] {
      expect is_inside(tab.bounding_box(part), window_of(width, height))
    }

    expect tab.bounding_box(css(".leaves")).height > 250.0
    for part in [".leaves", ".ground:first-child", "article:last-child dl"] {
      expect not tab.overflows_horizontally(css(part))
    }
  }
}

test "in any window, every button above the picture is in view, even with the longer Resume" {
  set_time_limit(180s)
  tab = opened()
  for button in ["Begin coverage", "Pause"] { tab.click(button) }
  for (width, height) in windows {
    tab.resize(width, height)
    controls = tab.bounding_boxes(css(".controls > *"))
    expect controls.count(box => is_inside(box, tab.bounding_box(css(".studio > header")))) == 5
    expect is_inside(tab.bounding_box(css(".studio > header")), window_of(width, height))
    expect not tab.overflows_horizontally(css(".controls > label"))
    expect controls.all(box => controls.count(other => other.overlaps(box)) == 1)
  }
}

test "in any window, the result of a chick that broke every record leads to its page" {
  set_time_limit(400s)
  tab = watching(book: notebook_of(List.filled(12, a_plod(:warm_slope))))
  wait_for_the_highlights(tab)
  tab.click("Skip to the result")
  expect honors(tab) == [
    "Marmalade came second of the four nests.",
    "Record Quickest climb: 2:34, beating Pickle’s 10:00",
    "Record Best kick: 461 grains, beating Pickle’s 100 grains",
    "Record Widest yawn: 79°, beating Pickle’s 40°",
    "Record Longest nap: 14 seconds, beating Pickle’s 1 second",
  ]

  for (width, height) in windows {
    tab.resize(width, height)
    for part in [css(".placing"), "On to Black Beach", "Open its page"] {
      expect is_inside(tab.bounding_box(part), tab.bounding_box(css(".results")))
    }

    expect is_inside(tab.bounding_box(css(".results")), tab.bounding_box(css(".stage")))
    tab.click("Open its page")
    heading = css("article:first-of-type hgroup")
    expect tab.is_focused(css("#chick-13")) and tab.has_text(heading, "Marmalade")
    for part in [heading, css("article:first-of-type dl > div:nth-child(6)")] {
      expect is_inside(tab.bounding_box(part), tab.bounding_box(css(".leaves")))
    }

    tab.click("Close")
  }

  // The button above the picture still opens it at the records.
  tab.click("Notebook")
  expect is_inside(tab.bounding_box(css(".records")), tab.bounding_box(css(".leaves")))
}

test "two tabs that climb at once are entered in the order that they get out"
    with Seeds = InTurn { seeds: [1, 11] } {
  set_time_limit(600s)
  (slower, quicker) = (opened(), opened())
  for button in ["Just watch", "Begin coverage"] {
    for tab in [slower, quicker] { tab.click(button) }
  }

  wait(150s)
  expect earlier_row(slower) == []
  wait(3s)
  expect earlier_row(slower) == ["Pickle", "0:51", "1:40", "2:31"]
  for tab in [quicker, slower] {
    wait_for_the_highlights(tab)
    tab.click("Skip to the result")
    expect headings(tab)
      == ["No. 2", "Ginger", "The Warm Slope", "No. 1", "Pickle", "The Warm Slope"]
  }

  expect honors(quicker) == ["Pickle came second of the four nests."] and earlier_row(quicker) == []
  expect honors(slower)
    == ["Ginger came second of the four nests.", "Record Widest yawn: 79°, beating Pickle’s 69°"]
  expect earlier_row(slower) == ["Pickle", "0:51", "1:40", "2:31"]
}

test "in any window, a welcome that recalls a long name is all in view" {
  set_time_limit(180s)
  saved = json.encode(notebook_of([a_plod(:warm_slope)])).replace(`"number":1`, `"number":985`)
  tab = opened(book: json.decode<Notebook>(saved))
  line = css(".captions .caption:last-child span")
  expect tab.texts(line)[0].ends_with("The Warm Slope, scene of Marmalade XXVIII’s 300 kicks.")
  tab.click("Begin coverage")
  tab.click("Pause")
  for (width, height) in windows {
    tab.resize(width, height)
    expect tab.has_text(line, "Marmalade")
    for frame in [tab.bounding_box(css(".captions")), window_of(width, height)] {
      expect is_inside(tab.bounding_box(line), frame)
    }

    expect not tab.overflows_horizontally(css("aside"))
  }
}

test "a notebook that can't be read is reported and set aside, and the climb plays as usual" {
  set_time_limit(300s)
  tab = opened()
  damaged = json.encode(notebook_of([first_chick()])).replace(`"place":2`, `"place":5`)
  tab.store(:local, "notebook", damaged)
  tab.reload()
  tab.set_frame_rate(4)
  wait(1s)
  notice = "Win’s notebook couldn’t be read, so earlier chicks may be missing."
  expect tab.has_text(css(".toasts"), notice)
  expect not tab.bounding_box(css(".toast")).overlaps(tab.bounding_box(css(".booth")))
  wait(12s)
  expect in_the_notebook(tab, ".trouble") == [notice]
  for button in ["Just watch", "Begin coverage"] { tab.click(button) }
  wait_for_the_highlights(tab)
  expect headings(tab) == ["No. 1", "Pickle", "The Warm Slope"]
  expect in_the_notebook(tab, ".trouble") == [notice]
  expect tab.stored(:local, "notebook.unread") == damaged
}

test "anything that isn't a notebook is reported, and is left alone until a chick gets out" {
  junk = each("", "\{}", "[]", "null", `{"pages":[{"number":0}]}`)
  tab = opened()
  wait(1s)
  expect not tab.has_text(css("body"), "couldn’t be read")
  tab.store(:local, "notebook", junk)
  wait(1s)
  expect tab.has_text(css(".toasts"), "couldn’t be read")
  expect tab.stored(:local, "notebook") == junk
}

test "a notebook that can't be saved is reported, and the chick still has its name and its page" {
  set_time_limit(300s)
  tab = watching(book: notebook_of([a_plod(:fern_gully)]))
  saved = tab.stored(:local, "notebook")
  expect in_the_notebook(tab, ".trouble") == []
  wait(150s)
  tab.set_storage_full(true)
  wait(6s)
  notice = "Win’s notebook couldn’t be saved, so its new pages are only in this tab."
  expect tab.has_text(css(".toasts"), notice)
  wait_for_the_highlights(tab)
  tab.click("Skip to the result")
  expect honors(tab) == ["Ginger came second of the four nests."]
  expect in_the_notebook(tab, "h3") == ["Ginger", "Pickle"]
  expect in_the_notebook(tab, ".trouble") == [notice] and tab.stored(:local, "notebook") == saved
}

test "with storage full all along, the one notice is the notebook's, and it covers no button"
    with Seeds = InTurn { seeds: [7] } {
  set_time_limit(400s)
  tab = watching()
  tab.resize(844, 390)
  tab.set_storage_full(true)
  wait(153s)
  expect not tab.has_text(css("body"), "be saved")
  wait(2s)
  notice = tab.bounding_box(css(".toast", showing: "Win’s notebook couldn’t be saved"))
  wait_for_the_highlights(tab)
  for button in ["Next", "Skip to the result"] {
    expect not notice.overlaps(tab.bounding_box(button))
  }

  tab.click("Skip to the result")
  for button in ["Open its page", "On to Black Beach"] {
    expect not notice.overlaps(tab.bounding_box(button))
  }

  expect not tab.has_text(css("body"), "be saved")
}

test "a chick is entered just once, though one tab's save is unheard and another's lands on its own" {
  set_time_limit(300s)
  tab = watching()
  wait(153s)
  tab.store(:local, "notebook", json.encode(notebook_of([a_plod(:black_beach)])), is_heard: false)
  wait(2s)
  expect headings(tab) == ["No. 2", "Ginger", "The Warm Slope", "No. 1", "Pickle", "Black Beach"]

  // This tab had read the notebook before ours saved it.
  raced = notebook_of([a_plod(:black_beach), a_plod(:fern_gully)])
  tab.store(:local, "notebook", json.encode(raced))
  wait_for_the_highlights(tab)
  tab.click("Skip to the result")
  expect honors(tab) == ["Parcel came second of the four nests."]
  tab.reload()
  expect in_the_notebook(tab, ".venue") == ["The Warm Slope", "Fern Gully", "Black Beach"]
}

test "during a replay at 1280 by 800, an earlier chick's row pushes no figure out of sight" {
  set_time_limit(180s)
  tab = watching(book: notebook_of([first_chick()]))
  while tab.count(css(".inset")) == 0 { wait(1s) }
  tab.resize(1280, 800)
  expect earlier_row(tab) == ["Pickle", "0:53", "1:42", "2:34"]
  expect is_inside(tab.bounding_box(css(".energy")), tab.bounding_box(css("aside")))
  heights = tab.bounding_boxes(css(".nests small"))
  expect heights.count(box => is_inside(box, tab.bounding_box(css(".nests")))) == 4
}

test "in any window, a notice leaves the buttons and the current caption clear" {
  set_time_limit(180s)
  tab = opened()
  tab.store(:local, "notebook", "junk")
  wait(1s)
  for (width, height) in windows {
    tab.resize(width, height)
    notice = tab.bounding_box(css(".toast"))
    expect is_inside(notice, window_of(width, height))
    for part in [".controls", ".captions .caption:last-child span"] {
      expect (width, height, notice.overlaps(tab.bounding_box(css(part)))) == (width, height, false)
    }
  }
}

test "a page's jotting goes by its number, unless its chick never napped or came fourth" {
  expect in_the_notebook(with_four_chicks(), "#chick-1 .jotting, #chick-4 .jotting") == [
    "Ten for the shake. Smudge is ash, not sentiment.",
    "Remarkable feet. S. cried. (The ring is his tea.)",
  ]

  fourth = a_plod(:warm_slope)
  tab = opened(book: notebook_of([fourth, Account { ..fourth, naps: 0, longest_nap: none }]))
  expect in_the_notebook(tab, ".jotting") == [
    "Not one nap. S. had a lie-down on its behalf.",
    "Last out, and quite right. It was nice and warm.",
  ]
}
