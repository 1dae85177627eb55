import json
import test_tabs { BrowserTab, css, open_blank_tab, wait }
import ../broadcast { Seeds }
import ../notebook/notebook { Notebook }
import ../rules/venue { Venue }

// Each new egg, in any tab, has the next of these seeds, and then they come round again.
pub data InTurn { seeds: List<Int>, picked: Int = 0 }

pub InTurn is Seeds {
  fn pick(edit self) -> Int {
    @picked += 1
    @seeds[(@picked - 1) % @seeds.size]
  }
}

pub fn opened(book: Notebook? = none) -> BrowserTab {
  tab = open_blank_tab()
  tab.resize(360, 700)
  if book is some(saved) { tab.store(:local, "notebook", json.encode(saved)) }
  tab.visit("/")
  tab.set_frame_rate(4)
  tab
}

pub fn watching(book: Notebook? = none) -> BrowserTab {
  tab = opened(book: book)
  for button in ["Just watch", "Begin coverage"] { tab.click(button) }
  tab
}

pub fn wait_for_the_highlights(tab: BrowserTab) {
  while not tab.is_visible("Skip to the result") { wait(2s) }
}

pub fn in_the_notebook(tab: BrowserTab, selector: Str) -> List<Text> {
  tab.click("Notebook")
  texts = tab.texts(css(selector))
  tab.click("Close")
  texts
}

pub fn headings(tab: BrowserTab) -> List<Text> { in_the_notebook(tab, "article hgroup > *") }

// Each record's figure and holder.
pub fn records_on(tab: BrowserTab, venue: Venue) -> List<Text> {
  in_the_notebook(tab, ".ground:nth-child({Int(venue) + 1}) td:not(:first-child)")
}
