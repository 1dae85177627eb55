// What the page tests share.
import json
import test_tabs { BoundingBox, BrowserTab, TestColor, css, open_blank_tab, role, wait }
import ../notebook/notebook { Notebook }
import ../rules/venue { Venue }
import ../state/broadcast { Seeds }

// Each new egg, in any tab, has the next of these seeds, and then they come round again.
pub data InTurn { seeds: List<Int>, picked: Int = 0 }

pub InTurn is Seeds {
  fn pick(edit self) -> Int {
    @picked += 1
    @seeds[(@picked - 1) % @seeds.size]
  }
}

pub const picture = css("#picture")
pub const inset = css(".inset")

// Small windows keep the tests quick.
pub table Device | width: Int | height: Int | has_touch_screen: Bool {
  laptop         | 920        | 600         | false
  narrow         | 360        | 700         | false
  phone          | 360        | 700         | true
}

// So do few frames. The rules run at the same rate regardless.
const frames_a_second = 4

pub fn open_page(on: Device = :narrow, book: Notebook? = none) -> BrowserTab {
  tab = open_blank_tab()
  if on.has_touch_screen { tab.add_touch_screen() }
  tab.resize(on.width, on.height)
  if book is some(saved) { tab.store(:local, "notebook", json.encode(saved)) }
  tab.visit("/")
  tab.set_frame_rate(frames_a_second)
  tab
}

pub fn reload(tab: BrowserTab) {
  tab.reload()
  tab.set_frame_rate(frames_a_second)
}

pub fn hatched(on: Device) -> BrowserTab {
  tab = open_page(on: on)
  if on.has_touch_screen { tab.tap("Begin coverage") } else { tab.press("enter") }
  wait(3s)
  tab
}

pub fn watching(book: Notebook? = none) -> BrowserTab {
  tab = open_page(book: book)
  for button in ["Just watch", "Begin coverage"] { tab.click(button) }
  tab
}

// Pickle, Ginger, Parcel and Biscuit, as they were saved before a page could be torn out. Only the
// ends of each route are given.
pub const four_chicks = `{"pages":[`
  + `{"number":1,"climb":{"venue":"warm_slope","seed":1,"first_split":53,"second_split":102,`
  + `"seconds":154,"place":2,"is_place_shared":false,"kicks":197,"naps":3,"best_kick":461,`
  + `"widest_yawn":79,"longest_nap":14,"route":[165150,30106]}},`
  + `{"number":2,"climb":{"venue":"warm_slope","seed":11,"first_split":51,"second_split":100,`
  + `"seconds":151,"place":2,"is_place_shared":false,"kicks":193,"naps":3,"best_kick":564,`
  + `"widest_yawn":69,"longest_nap":14,"route":[165150,30121]}},`
  + `{"number":3,"climb":{"venue":"warm_slope","seed":13,"first_split":55,"second_split":101,`
  + `"seconds":151,"place":2,"is_place_shared":false,"kicks":193,"naps":3,"best_kick":484,`
  + `"widest_yawn":64,"longest_nap":14,"route":[165150,30176]}},`
  + `{"number":4,"climb":{"venue":"black_beach","seed":9,"first_split":51,"second_split":79,`
  + `"seconds":125,"place":1,"is_place_shared":true,"kicks":176,"naps":2,"best_kick":498,`
  + `"widest_yawn":51,"longest_nap":14,"route":[165150,30158]}}]}`

pub fn with_four_chicks() -> BrowserTab {
  tab = open_page()
  tab.store(:local, "notebook", four_chicks)
  reload(tab)
  tab
}

pub fn wait_for_the_highlights(tab: BrowserTab) {
  while not tab.is_visible("Skip to the result") { wait(2s) }
}

pub fn number_in(tab: BrowserTab, selector: Str) -> Int {
  (digits, _) = tab.texts(css(selector))[0].cut(' ')
  digits.replace(",", "").to_int() else panic("there's no number there")
}

pub fn to_go(tab: BrowserTab) -> Int { number_in(tab, "#to-go") }

pub fn risen_cm(tab: BrowserTab) -> Int { number_in(tab, ".nests small") }

pub fn figure(tab: BrowserTab, label: Str) -> Text {
  place = tab.texts(css("aside dt")).find(label) else panic("there's no such figure")
  tab.texts(css("aside dd"))[place]
}

pub fn our_finish(tab: BrowserTab) -> Text { tab.texts(css("tbody tr:first-child td"))[3] }

pub fn earlier_row(tab: BrowserTab) -> List<Text> { tab.texts(css(".splits tr:nth-child(5) td")) }

pub fn honors(tab: BrowserTab) -> List<Text> { tab.texts(css(".results :is(.placing, .broken p)")) }

pub fn transcript(tab: BrowserTab) -> List<Text> {
  tab.click("Transcript")
  lines = tab.texts(css(".transcript .caption span"))
  tab.click("Close")
  lines
}

pub fn in_the_notebook(tab: BrowserTab, selector: Str) -> List<Text> {
  tab.click("Notebook")
  texts = tab.texts(css(selector))
  tab.click("Close")
  texts
}

pub fn headings(tab: BrowserTab) -> List<Text> { in_the_notebook(tab, "article hgroup > *") }

// Each record's figure and holder.
pub fn records_on(tab: BrowserTab, venue: Venue) -> List<Text> {
  in_the_notebook(tab, ".ground:nth-child({Int(venue) + 1}) td:not(:first-child)")
}

pub const yes = css(".confirm button", text: "Tear out")

pub fn button_for(name: Str) -> Text { role(:button, "Tear out {name}’s page") }

pub fn is_inside(part: BoundingBox, whole: BoundingBox) -> Bool {
  part.width > 0.0
    and part.height > 0.0
    and whole.x <= part.x
    and part.x + part.width <= whole.x + whole.width
    and whole.y <= part.y
    and part.y + part.height <= whole.y + whole.height
}

pub fn window_of(width: Int, height: Int) -> BoundingBox {
  BoundingBox { x: 0.0, y: 0.0, width: F64(width), height: F64(height) }
}

pub fn holding_up(width: Int, height: Int) -> BrowserTab {
  tab = open_page(on: :laptop)
  tab.resize(width, height)
  tab.press("enter")
  tab.key_down("up")
  tab
}

pub fn is_chalk(color: TestColor) -> Bool { color.r < 160 and color.g > 220 and color.b > 220 }
