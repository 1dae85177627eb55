// The clock, the figures, the splits and the weather.
import test_tabs { BrowserTab, becomes_true, css, wait }
import ../state/broadcast { Seeds }
import ./helpers { InTurn, figure, hatched, number_in, open_page, to_go }

with test_tabs

test "the clock starts with the coverage, and stops for a pause" {
  tab = open_page(on: :laptop)
  wait(5s)
  tab.click("Begin coverage")
  wait(2500ms)
  tab.click("Pause")
  wait(5s)
  expect tab.texts(css("#clock")) == ["0:02"]
  tab.click("Resume")
  wait(1s)
  expect tab.texts(css("#clock")) == ["0:03"]
}

test "the scoreboard starts empty, and then counts two kicks a second and one nap" {
  set_time_limit(120s)
  tab = hatched(:laptop)
  expect tab.texts(css("aside dd")) == ["0", "0", "–", "0", "0:00", "–", "0", "0", "0"]
  tab.key_down("up")
  wait(3s)
  tab.key_up("up")
  wait(14250ms)
  expect figure(tab, "Kicks") == "6" and figure(tab, "Naps") == "1"

  // It waits for two seconds before it yawns, and a yawn takes from 1.4 to 1.9.
  expect figure(tab, "Time asleep") == "0:10"
  expect tab.texts(css(".nests small"))[0] == "{150 - to_go(tab)} cm"
}

test "a neighbor's split is posted as it passes the mark" {
  set_time_limit(120s)
  tab = hatched(:laptop)
  while number_in(tab, ".nests li:nth-child(2) small") < 45 { wait(2s) }
  cinder = css("tbody tr:nth-child(2) td")
  var a_frame_ago = List<Text>()
  while tab.texts(cinder)[..2] == ["Cinder", "–"] {
    a_frame_ago = tab.texts(css("#clock"))
    wait(250ms)
  }

  // The mark was passed between two frames, and the clock may have turned over between them too.
  expect (a_frame_ago + tab.texts(css("#clock"))).has(tab.texts(cinder)[1])
  expect tab.texts(css(".nests small"))[..2] == ["0 cm", "50 cm"]
}

test "a split that leads by a fraction is called ahead, though the board shows the same second"
    with Seeds = InTurn { seeds: [0] } {
  set_time_limit(120s)
  tab = open_page()
  for button in ["Black Beach", "Just watch", "Begin coverage"] { tab.click(button) }
  call = "Through 50 centimeters in 0:32, ahead of every nest on the hill."
  expect becomes_true(60s, () => tab.has_text(css(".by-win:last-child"), call))
  wait(1s)
  expect tab.texts(css("tbody tr:nth-child(-n+2) td:nth-child(-n+2)"))
    == ["Our chick", "0:32", "Cinder", "0:32"]
}

test "rain passes over Fern Gully" {
  set_time_limit(120s)
  tab = open_page(on: :laptop)
  tab.click("Fern Gully")
  tab.click("Begin coverage")
  wait(20s)
  expect tab.texts(css("#weather")) == ["Raining"]
  wait(22s)
  expect tab.texts(css("#weather")) == ["Fine"]
}

// An icon has no name on the page, so it's known by how its outline begins.
fn icon_of(tab: BrowserTab, nest: Int) -> Text {
  outline = tab.attribute(css(".nests li:nth-child({nest}) path"), "d") else panic("it has one")
  if outline.starts_with("M16 7h") { return "bird" }
  if outline.starts_with("M20.985") { "moon" } else { outline }
}

test "each marker shows the moon or the bird, as its chick is" with Seeds = InTurn { seeds: [25] } {
  set_time_limit(180s)
  tab = open_page(on: :phone)
  for button in ["Fern Gully", "Begin coverage"] { tab.tap(button) }
  wait(98250ms)
  expect tab.texts(css("#clock")) == ["1:38"]
  expect tab.texts(css(".nests b")) == ["Our chick", "Cinder", "Tephra", "Bernard"]
  expect [1, 2, 3, 4].map(nest => icon_of(tab, nest)) == ["moon", "bird", "moon", "moon"]
  expect tab.texts(css(".nests small"))[3] == "62 cm"
}
