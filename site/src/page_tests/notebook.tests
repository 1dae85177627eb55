// What's entered in the notebook, and how it's read.
import test_tabs { becomes_true, css, role, wait }
import ../notebook/helpers as notes {
  a_plod, expect_a_true_sketch, first_chick, notebook_of, strokes_in,
}
import ../notebook/page { Account }
import ../rules/grid { Spot }
import ../show/helpers as show { begun }
import ../state/broadcast { Seeds }
import ./helpers {
  InTurn, headings, honors, in_the_notebook, is_inside, open_page, records_on,
  wait_for_the_highlights, watching, window_of, with_four_chicks,
}

with test_tabs, Seeds = InTurn { seeds: [1] }

// Everywhere that the chick goes on The Warm Slope, by Just watch.
fn real_route(seed: Int) -> Set<Spot> {
  var twin = begun(:warm_slope, seed), been = Set<Spot>()
  while not twin.tape.live.is_out() {
    twin.advance(1.0 / 32.0, :by_instinct)
    been.add(twin.tape.live.burrow.chick)
  }

  been
}

test "an empty notebook says so, and its first chick has one page and all four records" {
  set_time_limit(300s)
  tab = watching()
  expect in_the_notebook(tab, ".leaves")[0].starts_with("The notebook is empty.")
  wait_for_the_highlights(tab)
  expect tab.count(css(".splits tbody tr")) == 4
  tab.click("Skip to the result")
  expect honors(tab) == ["Pickle came second of the four nests."]
  tab.click("The shake")
  while tab.is_visible("Next") { wait(1s) }

  for _ in 0..2 {
    expect headings(tab) == ["No. 1", "Pickle", "The Warm Slope"]
    expect in_the_notebook(tab, "article :is(dt, dd)") == [
      "50 cm", "0:53", "100 cm", "1:42", "Out in", "2:34", "Place", "second", "Kicks", "197",
      "Naps", "3", "Best kick", "461 grains", "Widest yawn", "79°", "Longest nap", "14 seconds",
    ]
    expect records_on(tab, :warm_slope)
      == ["2:34", "461 grains", "79°", "14 seconds"].flat_map(it => [Text(it), "Pickle, No. 1"])
    expect records_on(tab, :black_beach) == List<Text>.filled(8, "–")
    expect not in_the_notebook(tab, ".leaves")[0].contains("is empty")
    tab.reload()
  }

  tab.click("Notebook")
  expect tab.is_visible(role(:img, "Win’s sketch of Pickle’s route from the egg to daylight"))
  expect_a_true_sketch(strokes_in(tab.attribute(css(".route"), "d") else ""), real_route(1), 8)
}

test "pages are newest first, with a dash for a feat that there wasn't" {
  wakeful = Account { ..a_plod(:fern_gully), naps: 0, longest_nap: none }
  tab = open_page(book: notebook_of([
    a_plod(:black_beach),
    Account { ..wakeful, place: 1, is_place_shared: true, kicks: 1234 },
  ]))

  expect headings(tab) == ["No. 2", "Ginger", "Fern Gully", "No. 1", "Pickle", "Black Beach"]
  expect in_the_notebook(tab, "article dd") == [
    "3:20", "6:40", "10:00", "equal first", "1,234", "0", "100 grains", "40°", "–",
    "3:20", "6:40", "10:00", "fourth", "300", "1", "100 grains", "40°", "1 second",
  ]
  expect records_on(tab, :fern_gully)[4..] == ["40°", "Ginger, No. 2", "–", "–"]
}

test "a chick that's left underground isn't entered, and one that's out survives a reload"
    with Seeds = InTurn { seeds: [7] } {
  set_time_limit(300s)
  tab = watching(book: notebook_of([first_chick()]))
  wait(60s)
  expect tab.texts(css("aside dd"))[2] == "545"
  for button in ["New egg", "Leave"] { tab.click(button) }
  expect headings(tab).size == 3 and records_on(tab, :warm_slope)[2] == "461 grains"

  tab.click("Begin coverage")
  wait_for_the_highlights(tab)
  tab.reload()
  expect headings(tab)[..2] == ["No. 2", "Ginger"] and headings(tab).size == 6
  expect in_the_notebook(tab, "article dd")[2] == "2:34"
  expect records_on(tab, :warm_slope)[..4]
    == ["2:34", "Pickle, No. 1", "545 grains", "Ginger, No. 2"]
}

test "during a climb, the keys scroll the notebook and leave the chick alone" {
  set_time_limit(120s)
  tab = open_page(book: notebook_of(List.filled(3, a_plod(:warm_slope))))
  tab.click("Begin coverage")
  wait(3s)
  tab.key_down("up")
  wait(1s)
  tab.press_in("Notebook", "enter")
  tab.key_up("up")
  height = tab.texts(css(".nests small"))[0]
  top = tab.bounding_box(css(".records")).y
  for _ in 0..3 { tab.press("down") }
  expect becomes_true(5s, () => tab.bounding_box(css(".records")).y < top)
  tab.press("end")
  expect becomes_true(5s, () => {
    is_inside(tab.bounding_box(css("article:last-child .jotting")), window_of(360, 700))
  })

  tab.press("escape")
  wait(2s)
  expect tab.count(role(:dialog)) == 0 and tab.is_focused("Notebook")
  expect tab.texts(css(".nests small"))[0] == height and height != "0 cm"
}

test "a page's jotting goes by its number, unless its chick never napped or came fourth" {
  expect in_the_notebook(with_four_chicks(), "#chick-1 .jotting, #chick-4 .jotting") == [
    "Ten for the shake. Smudge is ash, not sentiment.",
    "Remarkable feet. S. cried. (The ring is his tea.)",
  ]

  fourth = a_plod(:warm_slope)
  tab = open_page(book: notebook_of([fourth, Account { ..fourth, naps: 0, longest_nap: none }]))
  expect in_the_notebook(tab, ".jotting") == [
    "Not one nap. S. had a lie-down on its behalf.",
    "Last out, and quite right. It was nice and warm.",
  ]
}
