import test_tabs { BoundingBox, BrowserTab, TestColor, becomes_true, css, open_tab, wait }
import ./helpers { is_inside, on_a_phone, window_of, windows }

with test_tabs

const picture = css("#picture")
const inset = css(".inset")

// A small window with few frames keeps these tests quick. The rules run at the same rate
// regardless.
fn open_page() -> BrowserTab {
  tab = open_tab("/")
  tab.resize(920, 600)
  tab.set_frame_rate(4)
  wait(500ms)
  tab
}

fn hatched() -> BrowserTab {
  tab = open_page()
  tab.press("enter")
  wait(3s)
  tab
}

fn point_above_chick(tab: BrowserTab) {
  box = tab.bounding_box(picture)
  tab.point_at(picture, box.width / 2.0, box.height * 0.28)
}

fn number_in(tab: BrowserTab, selector: Str) -> Int {
  (digits, _) = tab.texts(css(selector))[0].cut(' ')
  digits.replace(",", "").to_int() else panic("there's no number there")
}

fn to_go(tab: BrowserTab) -> Int { number_in(tab, "#to-go") }

test "the chick digs to where the pointer was left, and stops there" {
  set_time_limit(120s)
  tab = hatched()
  expect to_go(tab) == 150
  point_above_chick(tab)
  wait(12s)
  stopped_at = to_go(tab)
  expect stopped_at < 148
  wait(4s)
  expect to_go(tab) == stopped_at
}

test "a pointer that's held down keeps the chick going, until it leaves the picture" {
  set_time_limit(120s)
  tab = hatched()
  point_above_chick(tab)
  tab.pointer_down()
  wait(8s)
  expect to_go(tab) < 140
  tab.pointer_up()
  tab.hover(css("h1"))
  stopped_at = to_go(tab)
  wait(3s)
  expect to_go(tab) == stopped_at
}

test "the chick digs only while an arrow key is held" {
  tab = hatched()
  tab.key_down("up")
  wait(3s)
  tab.key_up("up")
  stopped_at = to_go(tab)
  wait(3s)
  expect stopped_at < 148 and to_go(tab) == stopped_at
}

type MouseAct = point | press | release | leave

test "a held key keeps the chick going, whatever the mouse does" {
  set_time_limit(120s)
  tab = hatched()
  point_above_chick(tab)
  tab.key_down("up")
  for act in [MouseAct.press, :release, :leave, :point, :press, :leave, :release] {
    match act {
      :point => tab.point_at(picture, 20.0, 300.0)
      :press => tab.pointer_down()
      :release => tab.pointer_up()
      :leave => tab.point_at(css("h1"), 5.0, 5.0)
    }

    before = to_go(tab)
    wait(1s)
    expect (act, to_go(tab) < before) == (act, true)
  }
}

test "the clock starts with the coverage, and stops for a pause" {
  tab = open_page()
  wait(5s)
  tab.click("Begin coverage")
  wait(2500ms)
  tab.click("Pause")
  wait(5s)
  expect tab.texts(css("#clock")) == ["0:02"]
  tab.click("Resume")
  wait(1s)
  expect tab.texts(css("#clock")) == ["0:03"]
}

test "for someone who's just watching, the chick finds its own way" {
  tab = hatched()
  tab.click("Just watch")
  tab.key_down("down")
  wait(5s)
  expect to_go(tab) < 147
}

fn figure(tab: BrowserTab, label: Str) -> Text {
  place = tab.texts(css("aside dt")).find(label) else panic("there's no such figure")
  tab.texts(css("aside dd"))[place]
}

test "the scoreboard starts empty, and then counts two kicks a second and one nap" {
  set_time_limit(120s)
  tab = hatched()
  expect tab.texts(css("aside dd")) == ["0", "0", "–", "0", "0:00", "–", "0", "0", "0"]
  tab.key_down("up")
  wait(3s)
  tab.key_up("up")
  wait(14250ms)
  expect figure(tab, "Kicks") == "6" and figure(tab, "Naps") == "1"

  // It waits for two seconds before it yawns, and a yawn takes from 1.4 to 1.9.
  expect figure(tab, "Time asleep") == "0:10"
  expect tab.texts(css(".nests small"))[0] == "{150 - to_go(tab)} cm"
}

test "a neighbor's split is posted as it passes the mark" {
  set_time_limit(120s)
  tab = hatched()
  while number_in(tab, ".nests li:nth-child(2) small") < 45 { wait(2s) }
  cinder = css("tbody tr:nth-child(2) td")
  var a_frame_ago = List<Text>()
  while tab.texts(cinder)[..2] == ["Cinder", "–"] {
    a_frame_ago = tab.texts(css("#clock"))
    wait(250ms)
  }

  // The mark was passed between two frames, and the clock may have turned over between them too.
  expect (a_frame_ago + tab.texts(css("#clock"))).has(tab.texts(cinder)[1])
  expect tab.texts(css(".nests small"))[..2] == ["0 cm", "50 cm"]
}

test "rain passes over Fern Gully" {
  set_time_limit(120s)
  tab = open_page()
  tab.click("Fern Gully")
  tab.click("Begin coverage")
  wait(20s)
  expect tab.texts(css("#weather")) == ["Raining"]
  wait(22s)
  expect tab.texts(css("#weather")) == ["Fine"]
}

fn transcript(tab: BrowserTab) -> List<Text> {
  tab.click("Transcript")
  lines = tab.texts(css(".transcript span"))
  tab.click("Close")
  lines
}

fn wait_for_line(tab: BrowserTab, words: Str) {
  expect becomes_true(60s, () => tab.has_text(css(".captions"), words))
}

test "the commentators talk through a nap, and take up where they left off on the next visit" {
  set_time_limit(120s)
  tab = hatched()
  expect becomes_true(28s, () => tab.has_text(css(".captions"), "Forty-one seasons"))
  wait_for_line(tab, "Forty-one, then.")
  expect transcript(tab)[0].starts_with("Good morning, very quietly, from The Warm Slope.")
  expect transcript(tab).has("Forty-one seasons we’ve shared this hide, Win.")

  tab.reload()
  tab.set_frame_rate(4)
  tab.click("Begin coverage")
  wait(31s)
  expect transcript(tab).has("Tea? It’s the ginger one.")
}

test "a chapter that a new egg has cut short is told again" {
  set_time_limit(120s)
  tab = hatched()
  wait_for_line(tab, "Forty-one seasons")
  tab.click("New egg")
  tab.click("Leave")
  tab.click("Begin coverage")
  wait_for_line(tab, "Forty-one seasons")
}

test "a tab that was left open doesn't take the friendship back to where it was" {
  set_time_limit(480s)
  (forgotten, tab) = (open_page(), hatched())
  wait_for_line(tab, "Forty-one, then.")
  wait_for_line(tab, "And now I can’t drink any other kind.")
  tab.close()
  forgotten.click("Begin coverage")
  wait(50s)
  expect forgotten.stored(:local, "chapters-told") == "3"
}

fn saved_place(tab: BrowserTab) -> Int? { (try tab.stored(:local, "chapters-told")).to_int() }

test "whenever another tab gets further with the friendship, this one goes on from there" {
  set_time_limit(120s)
  tab = hatched()

  // This is before a chapter, or in the middle of one.
  wait_for_line(tab, each("Good morning", "Forty-one seasons"))
  tab.store(:local, "chapters-told", "6")
  always(() => (saved_place(tab) else 0) >= 6, () => wait_for_line(tab, "Some of our best work"))
  expect saved_place(tab) == 7
}

test "a yawn is replayed while the clock runs on" {
  set_time_limit(120s)
  tab = hatched()
  expect becomes_true(60s, () => tab.count(css(".inset")) == 1)
  expect tab.texts(css(".inset span")) == ["Widest yawn", "0:06"]
  tab.key_down("up")
  wait(3s)
  expect to_go(tab) < 148 and tab.count(css(".inset")) == 1
}

test "the highlights roll, match the scoreboard, can be seen again, and lead on to a fresh egg" {
  set_time_limit(300s)
  tab = open_page()
  tab.click("Black Beach")
  tab.click("Just watch")
  tab.click("Begin coverage")
  while not tab.is_visible("Skip to the result") { wait(5s) }
  expect tab.texts(css(".replay span")) == ["The hatch", "0:02"]
  tab.click("Pause")
  tab.click("Skip to the result")
  finish = tab.texts(css("tbody tr:first-child td"))[3]
  expect tab.is_visible("Out and away in {finish}") and tab.is_visible("Pause")
  expect tab.texts(css(".results small")).has("{figure(tab, "Best kick")} grains")
  expect tab.texts(css(".results small")).has(figure(tab, "Widest yawn"))

  tab.click("The shake")
  expect tab.texts(css(".replay span")) == ["The shake", finish]
  tab.click("Next")
  wait(1s)
  tab.click("On to Fern Gully")
  expect tab.is_visible("Begin coverage") and figure(tab, "Kicks") == "0"
}

test "leaving a climb has to be confirmed" {
  tab = hatched()
  tab.click("New egg")
  tab.click("Stay")
  expect not tab.is_visible("Begin coverage")
  tab.click("New egg")
  tab.click("Leave")
  expect tab.is_visible("Begin coverage")
}

test "a reload starts a new egg" {
  tab = hatched()
  tab.key_down("up")
  wait(2s)
  expect number_in(tab, ".nests small") > 0
  tab.reload()
  expect tab.is_visible("Begin coverage") and number_in(tab, ".nests small") == 0
}

test "a key that's still down when a dialog opens doesn't lead the chick on forever" {
  tab = hatched()
  tab.key_down("up")
  wait(1s)
  tab.click("Transcript")
  tab.key_up("up")
  tab.click("Close")
  stopped_at = to_go(tab)
  wait(3s)
  expect stopped_at < 150 and to_go(tab) == stopped_at
}

test "on a phone, the page fits and one tap leads the chick" {
  tab = on_a_phone()
  tab.tap("Begin coverage")
  wait(3s)
  tab.finger_down(picture, 172.0, 90.0)
  tab.finger_up()
  wait(4s)
  expect to_go(tab) < 147
  expect not tab.overflows_horizontally(css("html"))
}

test "a press too many at the end of the highlights doesn't lose the climb" {
  set_time_limit(300s)
  tab = on_a_phone()
  for button in ["Black Beach", "Just watch", "Begin coverage"] { tab.tap(button) }
  while not tab.is_visible("Next") { wait(5s) }
  tab.focus("Next")
  while tab.is_visible("Next") { tab.press("enter") }
  tab.press("enter")
  expect tab.is_visible("The shake")

  // However a highlight ends, a finger may be on its way to any place, and a key may come later.
  for way_out in [some("Next"), "Skip to the result", none] {
    tab.tap("The shake")
    if way_out is some(button) { tab.tap(button) }
    while tab.is_visible("Next") { wait(250ms) }
    (stage, leave) = (tab.bounding_box(css(".stage")), tab.bounding_box("On to Fern Gully"))
    wait(250ms)
    tab.finger_down(css(".stage"), leave.x - stage.x + 20.0, leave.y - stage.y + 20.0)
    tab.finger_up()
    expect tab.is_visible("The shake")
    wait(3s)
    for key in ["enter", "space"] { tab.press(key) }
    expect tab.is_visible("The shake")
  }

  // The keyboard can still go on.
  for button in ["The shake", "Next"] { tab.press_in(button, "enter") }
  wait(1s)
  expect tab.is_focused(css(".results h2"))
  for _ in 0..=tab.count(css(".results li")) { tab.press("tab") }
  tab.press("enter")
  expect tab.is_visible("Begin coverage")
}

test "the picture shows the real ground: a lit pocket, dark ash, and a seam at 30 cm" {
  set_time_limit(120s)
  tab = hatched()
  tab.key_down("up")
  while to_go(tab) > 138 { wait(250ms) }
  tab.key_up("up")
  wait(2s)

  // The picture is 122 cells high, at three to a centimeter, and is aimed 17 above the chick.
  box = tab.bounding_box(picture)
  [pocket, ash, seam] = [(-16.0, 8.0), (0.0, -30.0), (0.0, 57.0)].map(((right, up)) => {
    cell = box.height / 122.0
    tab.color_at(picture, box.width / 2.0 + right * cell, box.height / 2.0 + (17.0 - up) * cell)
  }) else panic("there are three places")

  expect pocket.r > 220 and ash.r < 180
  expect seam.r - seam.b > 60 and ash.r - ash.b < 60
}

test "nothing that's pressed at random upsets the page" {
  set_time_limit(120s)
  tab = hatched()
  tab.run_random_steps(25)
  expect tab.count(picture) == 1
}

fn holding_up(width: Int, height: Int) -> BrowserTab {
  tab = open_page()
  tab.resize(width, height)
  tab.press("enter")
  tab.key_down("up")
  tab
}

// The part of the picture that has the chick and its feet, and reaches `right` and `up` so many
// cells from its middle.
fn around_chick(tab: BrowserTab, right: F64 = 30.0, up: F64 = 30.0) -> BoundingBox {
  box = tab.bounding_box(picture)
  cell = min(box.width / 118.0, box.height / 122.0)
  BoundingBox {
    x: box.x + box.width / 2.0 - 30.0 * cell,
    y: box.y + box.height / 2.0 + (17.0 - up) * cell,
    width: (30.0 + right) * cell,
    height: (20.0 + up) * cell,
  }
}

test "on a phone, all of the live chick is in view, and so is all of a replay" {
  set_time_limit(120s)
  tab = holding_up(360, 640)
  expect becomes_true(60s, () => tab.texts(css(".inset span")).has("Best kick"))
  wait(1s)
  expect is_inside(around_chick(tab), tab.bounding_box(picture))
  expect not tab.bounding_box(inset).overlaps(around_chick(tab))
  expect is_inside(tab.bounding_box(inset), window_of(360, 640))
}

test "a stuck chick's kick and yawn are replayed clear of the chalked route" {
  set_time_limit(180s)
  tab = holding_up(1280, 800)
  var replayed = Set<Text>()
  for _ in 0..85 {
    wait(1s)
    replayed.add(tab.texts(css(".inset span")).first() else continue)
    expect not tab.bounding_box(inset).overlaps(around_chick(tab, right: 42.0, up: 64.0))
  }

  expect replayed == Set.of<Text>(["Best kick", "Widest yawn"])

  // The route is still showing, where it rises past the root's tip, 37 cells to the chick's right.
  box = tab.bounding_box(picture)
  chalk = tab.color_at(picture, box.width / 2.0 + 37.0 * box.height / 122.0, box.height / 4.0)
  expect is_chalk(chalk)
}

fn is_chalk(color: TestColor) -> Bool { color.r < 160 and color.g > 220 and color.b > 220 }

test "as Win says that she has underlined the figure, there's a chalk line under it" {
  set_time_limit(120s)
  tab = holding_up(1280, 800)
  expect becomes_true(60s, () => tab.has_text(css(".captions"), "I’ve underlined it."))

  // The digits end above the replay's 57th row of pixels.
  for x in [15.0, 25.0, 35.0] {
    expect List.filled_by(7, y => tab.color_at(css(".inset canvas"), x, F64(57 + y))).any(is_chalk)
  }
}

fn in_each_window(tab: BrowserTab, look: fn(BoundingBox)) {
  for (width, height) in windows {
    tab.resize(width, height)
    look(window_of(width, height))
  }
}

test "in any window, a dozing chick's yawn is replayed legibly, over no part of the live picture" {
  set_time_limit(180s)
  tab = hatched()
  expect becomes_true(60s, () => tab.texts(css(".inset span")).has("Widest yawn"))
  tab.click("Pause")
  wait(1s)
  in_each_window(tab, _ => {
    replay = tab.bounding_box(inset)
    for other in ["#picture", "header", ".booth", "aside"] {
      expect not replay.overlaps(tab.bounding_box(css(other)))
    }

    // At this size, Win's writing is nearly 10 pixels high.
    screen = tab.bounding_box(css(".inset canvas"))
    expect screen.width >= 180.0 and screen.height >= 136.0
    expect tab.bounding_boxes(css(".inset .bug > *")).count(part => is_inside(part, replay)) == 3
  })
}

test "in any window, the picture stays put under the pointer when a replay comes" {
  set_time_limit(180s)
  tab = hatched()
  var before = List<BoundingBox>(), during = List<BoundingBox>()
  in_each_window(tab, _ => before.push(tab.bounding_box(picture)))
  tab.resize(360, 360)
  expect tab.count(inset) == 0 and becomes_true(60s, () => tab.count(inset) == 1)
  in_each_window(tab, _ => during.push(tab.bounding_box(picture)))
  expect tab.count(inset) == 1 and during == before
}

// Whether all of `target` is in the window, and in each of the boxes that would cut it off.
fn is_in_view(tab: BrowserTab, window: BoundingBox, target: Str, frames: [Text] = []) -> Bool {
  box = tab.bounding_box(target)
  is_inside(box, window) and frames.all(frame => is_inside(box, tab.bounding_box(css(frame))))
}

fn expect_broadcast_in_view(tab: BrowserTab, window: BoundingBox) {
  expect is_in_view(tab, window, picture) and is_in_view(tab, window, css(".controls"))
  for part in [css(".captions .caption:last-child b"), css(".captions .caption:last-child span")] {
    expect is_in_view(tab, window, part, frames: [".captions", ".booth"])
  }
}

test "a phone that's held sideways shows the picture and the captions from the egg to the result" {
  set_time_limit(300s)
  (tab, window) = (open_page(), window_of(844, 390))
  tab.resize(844, 390)
  tab.click("Just watch")
  expect is_in_view(tab, window, "Begin coverage", frames: [".stage"])
  tab.click("Begin coverage")
  while not tab.is_visible("Skip to the result") {
    expect_broadcast_in_view(tab, window)
    expect tab.count(inset) == 0 or is_in_view(tab, window, inset)
    wait(1500ms)
  }

  expect_broadcast_in_view(tab, window)
  expect is_in_view(tab, window, "Skip to the result", frames: [".stage"])
  tab.click("Skip to the result")
  expect_broadcast_in_view(tab, window)
  expect is_in_view(tab, window, "On to Black Beach", frames: [".stage", ".results"])
}

fn expect_in_each_window(tab: BrowserTab, target: Str, frames: [Text] = []) {
  in_each_window(tab, window => {
    expect_broadcast_in_view(tab, window)
    expect is_in_view(tab, window, target, frames: frames)
    expect not tab.overflows_horizontally(css("html"))
  })

  tab.resize(360, 360)
}

test "in any window, the picture, the caption and the next button are in view together" {
  set_time_limit(300s)
  tab = open_page()

  // No line is much longer than this one.
  while not tab.has_text(css(".captions"), "where the feet are already out") { wait(250ms) }
  expect_in_each_window(tab, "Begin coverage", frames: [".stage"])
  tab.click("Black Beach")
  tab.click("Just watch")
  tab.click("Begin coverage")
  while tab.count(inset) == 0 { wait(1s) }
  wait(3s)
  expect_in_each_window(tab, inset)
  while not tab.is_visible("Skip to the result") { wait(5s) }
  expect_in_each_window(tab, "Skip to the result", frames: [".stage"])
  tab.click("Skip to the result")
  expect_in_each_window(tab, "On to Fern Gully", frames: [".stage", ".results"])
}

// The four heights are always given in figures. If there are shafts too, each marker is as far up
// its own as the chick is, and 25 cm moves it by more than half of its size.
fn expect_readable_nests(tab: BrowserTab) {
  figures = tab.bounding_boxes(css(".nests small"))
  expect figures.count(it => is_inside(it, tab.bounding_box(css(".nests")))) == 4
  if not tab.is_visible(css(".shaft")) and not tab.is_visible(css(".bubble")) { return }
  (shafts, markers) = (tab.bounding_boxes(css(".shaft")), tab.bounding_boxes(css(".bubble")))
  for i in 0..4 {
    (shaft, marker) = (shafts[i], markers[i])
    pixels_per_cm = shaft.height / 150.0
    expect 25.0 * pixels_per_cm > 0.6 * marker.height
    risen = F64(number_in(tab, ".nests li:nth-child({i + 1}) small"))
    expect (marker.y + marker.height / 2.0).is_near(shaft.y + (150.0 - risen) * pixels_per_cm, 1.0)
  }
}

fn wait_for_a_replay_at_50_cm(tab: BrowserTab) {
  while to_go(tab) > 100 or tab.count(inset) == 0 { wait(1s) }
  expect to_go(tab) > 80
}

test "during a replay at 1280 by 800, the nests don't mislead" {
  set_time_limit(180s)
  tab = hatched()
  tab.click("Just watch")
  wait_for_a_replay_at_50_cm(tab)
  tab.resize(1280, 800)
  expect_readable_nests(tab)
}

test "in any window, the nests can be read, and only a replay ever takes their shafts away" {
  set_time_limit(300s)
  tab = hatched()
  tab.click("Just watch")
  wait_for_a_replay_at_50_cm(tab)
  in_each_window(tab, _ => expect_readable_nests(tab))

  // Somewhere in here, the room for the shafts runs out.
  for height in 520..=1000 by 20 {
    tab.resize(1280, height)
    expect_readable_nests(tab)
  }

  expect tab.count(inset) == 1 and tab.is_visible(css(".shaft"))
  tab.resize(360, 360)
  while tab.count(inset) == 1 { wait(250ms) }
  in_each_window(tab, _ => {
    expect_readable_nests(tab)
    expect tab.is_visible(css(".shaft"))
  })
}
