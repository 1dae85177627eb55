// Sharing the notebook between tabs, and what happens when it can't be read or saved.
import json
import test_tabs { css, wait }
import ../notebook/helpers as notes { a_plod, first_chick, notebook_of }
import ../state/broadcast { Seeds }
import ./helpers {
  InTurn, earlier_row, headings, honors, in_the_notebook, open_page, reload,
  wait_for_the_highlights, watching,
}

with test_tabs, Seeds = InTurn { seeds: [1] }

test "two tabs that climb at once are entered in the order that they get out"
    with Seeds = InTurn { seeds: [1, 11] } {
  set_time_limit(600s)
  (slower, quicker) = (open_page(), open_page())
  for button in ["Just watch", "Begin coverage"] {
    for tab in [slower, quicker] { tab.click(button) }
  }

  wait(150s)
  expect earlier_row(slower) == []
  wait(3s)
  expect earlier_row(slower) == ["Pickle", "0:51", "1:40", "2:31"]
  for tab in [quicker, slower] {
    wait_for_the_highlights(tab)
    tab.click("Skip to the result")
    expect headings(tab)
      == ["No. 2", "Ginger", "The Warm Slope", "No. 1", "Pickle", "The Warm Slope"]
  }

  expect honors(quicker) == ["Pickle came second of the four nests."] and earlier_row(quicker) == []
  expect honors(slower)
    == ["Ginger came second of the four nests.", "Record Widest yawn: 79°, beating Pickle’s 69°"]
  expect earlier_row(slower) == ["Pickle", "0:51", "1:40", "2:31"]
}

test "a chick is entered just once, though one tab's save is unheard and another's lands on its own" {
  set_time_limit(300s)
  tab = watching()
  wait(153s)
  tab.store(:local, "notebook", json.encode(notebook_of([a_plod(:black_beach)])), is_heard: false)
  wait(2s)
  expect headings(tab) == ["No. 2", "Ginger", "The Warm Slope", "No. 1", "Pickle", "Black Beach"]

  // This tab had read the notebook before ours saved it.
  raced = notebook_of([a_plod(:black_beach), a_plod(:fern_gully)])
  tab.store(:local, "notebook", json.encode(raced))
  wait_for_the_highlights(tab)
  tab.click("Skip to the result")
  expect honors(tab) == ["Parcel came second of the four nests."]
  tab.reload()
  expect in_the_notebook(tab, ".venue") == ["The Warm Slope", "Fern Gully", "Black Beach"]
}

test "a notebook that can't be read is reported and set aside, and the climb plays as usual" {
  set_time_limit(300s)
  tab = open_page()
  damaged = json.encode(notebook_of([first_chick()])).replace(`"place":2`, `"place":5`)
  tab.store(:local, "notebook", damaged)
  reload(tab)
  wait(1s)
  notice = "Win’s notebook couldn’t be read, so earlier chicks may be missing."
  expect tab.has_text(css(".toasts"), notice)
  expect not tab.bounding_box(css(".toast")).overlaps(tab.bounding_box(css(".booth")))
  wait(12s)
  expect in_the_notebook(tab, ".trouble") == [notice]
  for button in ["Just watch", "Begin coverage"] { tab.click(button) }
  wait_for_the_highlights(tab)
  expect headings(tab) == ["No. 1", "Pickle", "The Warm Slope"]
  expect in_the_notebook(tab, ".trouble") == [notice]
  expect tab.stored(:local, "notebook.unread") == damaged
}

test "anything that isn't a notebook is reported, and is left alone until a chick gets out" {
  junk = each("", "\{}", "[]", "null", `{"pages":[{"number":0}]}`)
  tab = open_page()
  wait(1s)
  expect not tab.has_text(css("body"), "couldn’t be read")
  tab.store(:local, "notebook", junk)
  wait(1s)
  expect tab.has_text(css(".toasts"), "couldn’t be read")
  expect tab.stored(:local, "notebook") == junk
}

test "a notebook that can't be saved is reported, and the chick still has its name and its page" {
  set_time_limit(300s)
  tab = watching(book: notebook_of([a_plod(:fern_gully)]))
  saved = tab.stored(:local, "notebook")
  expect in_the_notebook(tab, ".trouble") == []
  wait(150s)
  tab.set_storage_full(true)
  wait(6s)
  notice = "Win’s notebook couldn’t be saved, so its new pages are only in this tab."
  expect tab.has_text(css(".toasts"), notice)
  wait_for_the_highlights(tab)
  tab.click("Skip to the result")
  expect honors(tab) == ["Ginger came second of the four nests."]
  expect in_the_notebook(tab, "h3") == ["Ginger", "Pickle"]
  expect in_the_notebook(tab, ".trouble") == [notice] and tab.stored(:local, "notebook") == saved
}

test "with storage full all along, the one notice is the notebook's, and it covers no button"
    with Seeds = InTurn { seeds: [7] } {
  set_time_limit(400s)
  tab = watching()
  tab.resize(844, 390)
  tab.set_storage_full(true)
  wait(153s)
  expect not tab.has_text(css("body"), "be saved")
  wait(2s)
  notice = tab.bounding_box(css(".toast", showing: "Win’s notebook couldn’t be saved"))
  wait_for_the_highlights(tab)
  for button in ["Next", "Skip to the result"] {
    expect not notice.overlaps(tab.bounding_box(button))
  }

  tab.click("Skip to the result")
  for button in ["Open its page", "On to Black Beach"] {
    expect not notice.overlaps(tab.bounding_box(button))
  }

  expect not tab.has_text(css("body"), "be saved")
}
