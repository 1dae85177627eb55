import json
import test_tabs { BrowserTab, css, open_blank_tab, wait }
import ../broadcast { Seeds }
import ../notebook/notebook { Notebook }
import ../rules/venue { Venue }

// Each new egg, in any tab, has the next of these seeds, and then they come round again.
pub data InTurn { seeds: List<Int>, picked: Int = 0 }

pub InTurn is Seeds {
  fn pick(edit self) -> Int {
    @picked += 1
    @seeds[(@picked - 1) % @seeds.size]
  }
}

pub fn opened(book: Notebook? = none) -> BrowserTab {
  tab = open_blank_tab()
  tab.resize(360, 700)
  if book is some(saved) { tab.store(:local, "notebook", json.encode(saved)) }
  tab.visit("/")
  tab.set_frame_rate(4)
  tab
}

// Pickle, Ginger, Parcel and Biscuit, as they were saved before a page could be torn out. Only the
// ends of each route are given.
pub const four_chicks = `{"pages":[`
  + `{"number":1,"climb":{"venue":"warm_slope","seed":1,"first_split":53,"second_split":102,`
  + `"seconds":154,"place":2,"is_place_shared":false,"kicks":197,"naps":3,"best_kick":461,`
  + `"widest_yawn":79,"longest_nap":14,"route":[165150,30106]}},`
  + `{"number":2,"climb":{"venue":"warm_slope","seed":11,"first_split":51,"second_split":100,`
  + `"seconds":151,"place":2,"is_place_shared":false,"kicks":193,"naps":3,"best_kick":564,`
  + `"widest_yawn":69,"longest_nap":14,"route":[165150,30121]}},`
  + `{"number":3,"climb":{"venue":"warm_slope","seed":13,"first_split":55,"second_split":101,`
  + `"seconds":151,"place":2,"is_place_shared":false,"kicks":193,"naps":3,"best_kick":484,`
  + `"widest_yawn":64,"longest_nap":14,"route":[165150,30176]}},`
  + `{"number":4,"climb":{"venue":"black_beach","seed":9,"first_split":51,"second_split":79,`
  + `"seconds":125,"place":1,"is_place_shared":true,"kicks":176,"naps":2,"best_kick":498,`
  + `"widest_yawn":51,"longest_nap":14,"route":[165150,30158]}}]}`

pub fn with_four_chicks() -> BrowserTab {
  tab = opened()
  tab.store(:local, "notebook", four_chicks)
  tab.reload()
  tab.set_frame_rate(4)
  tab
}

pub fn watching(book: Notebook? = none) -> BrowserTab {
  tab = opened(book: book)
  for button in ["Just watch", "Begin coverage"] { tab.click(button) }
  tab
}

pub fn wait_for_the_highlights(tab: BrowserTab) {
  while not tab.is_visible("Skip to the result") { wait(2s) }
}

pub fn transcript(tab: BrowserTab) -> List<Text> {
  tab.click("Transcript")
  lines = tab.texts(css(".transcript .caption span"))
  tab.click("Close")
  lines
}

pub fn in_the_notebook(tab: BrowserTab, selector: Str) -> List<Text> {
  tab.click("Notebook")
  texts = tab.texts(css(selector))
  tab.click("Close")
  texts
}

pub fn headings(tab: BrowserTab) -> List<Text> { in_the_notebook(tab, "article hgroup > *") }

// Each record's figure and holder.
pub fn records_on(tab: BrowserTab, venue: Venue) -> List<Text> {
  in_the_notebook(tab, ".ground:nth-child({Int(venue) + 1}) td:not(:first-child)")
}
