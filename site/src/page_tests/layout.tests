// The layout's rules, at the usual font. The scripts in test/ try larger ones.
import json
import test_tabs { BoundingBox, BrowserTab, becomes_true, css, wait }
import ../notebook/helpers as notes { a_plod, first_chick, notebook_of }
import ../notebook/notebook { Notebook }
import ../notebook/page { Account }
import ../state/broadcast { Seeds }
import ./helpers {
  InTurn, button_for, earlier_row, four_chicks, hatched, holding_up, honors, inset, is_chalk,
  is_inside, number_in, open_page, picture, to_go, wait_for_the_highlights, watching, window_of,
  yes,
}

with test_tabs

// These go from the smallest window up, and fall on both sides of each change of layout.
const windows: List<(Int, Int)> = [
  (360, 360), (360, 512), (360, 513), (360, 640), (420, 450), (481, 360), (481, 513), (543, 360),
  (544, 360), (544, 512), (640, 360), (641, 513), (768, 1024), (844, 390), (896, 513), (897, 512),
  (897, 513), (1057, 360), (1057, 513), (1280, 800), (2560, 360), (1920, 1080),
]

fn in_each_window(tab: BrowserTab, look: fn(BoundingBox)) {
  for (width, height) in windows {
    tab.resize(width, height)
    look(window_of(width, height))
  }
}

// The part of the picture that has the chick and its feet, and reaches `right` and `up` so many
// cells from its middle.
fn around_chick(tab: BrowserTab, right: F64 = 30.0, up: F64 = 30.0) -> BoundingBox {
  box = tab.bounding_box(picture)
  cell = min(box.width / 118.0, box.height / 122.0)
  BoundingBox {
    x: box.x + box.width / 2.0 - 30.0 * cell,
    y: box.y + box.height / 2.0 + (17.0 - up) * cell,
    width: (30.0 + right) * cell,
    height: (20.0 + up) * cell,
  }
}

test "on a phone, all of the live chick is in view, and so is all of a replay" {
  set_time_limit(120s)
  tab = holding_up(360, 640)
  expect becomes_true(60s, () => tab.texts(css(".inset span")).has("Best kick"))
  wait(1s)
  expect is_inside(around_chick(tab), tab.bounding_box(picture))
  expect not tab.bounding_box(inset).overlaps(around_chick(tab))
  expect is_inside(tab.bounding_box(inset), window_of(360, 640))
}

test "a stuck chick's kick and yawn are replayed clear of the chalked route"
    with Seeds = InTurn { seeds: [359_800] } {
  set_time_limit(180s)
  tab = holding_up(1280, 800)
  var replayed = Set<Text>()
  for _ in 0..85 {
    wait(1s)
    replayed.add(tab.texts(css(".inset span")).first() else continue)
    expect not tab.bounding_box(inset).overlaps(around_chick(tab, right: 42.0, up: 64.0))
  }

  expect replayed == Set.of<Text>(["Best kick", "Widest yawn"])

  // The route is still showing, where it rises past the root's tip, 37 cells to the chick's right.
  box = tab.bounding_box(picture)
  chalk = tab.color_at(picture, box.width / 2.0 + 37.0 * box.height / 122.0, box.height / 4.0)
  expect is_chalk(chalk)
}

test "in any window, a dozing chick's yawn is replayed legibly, over no part of the live picture" {
  set_time_limit(180s)
  tab = hatched(:laptop)
  expect becomes_true(60s, () => tab.texts(css(".inset span")).has("Widest yawn"))
  tab.click("Pause")
  wait(1s)
  in_each_window(tab, _ => {
    replay = tab.bounding_box(inset)
    for other in ["#picture", "header", ".booth", "aside"] {
      expect not replay.overlaps(tab.bounding_box(css(other)))
    }

    // At this size, Win's writing is nearly 10 pixels high.
    screen = tab.bounding_box(css(".inset canvas"))
    expect screen.width >= 180.0 and screen.height >= 136.0
    expect tab.bounding_boxes(css(".inset .bug > *")).count(part => is_inside(part, replay)) == 3
  })
}

test "in any window, the picture stays put under the pointer when a replay comes" {
  set_time_limit(180s)
  tab = hatched(:laptop)
  var before = List<BoundingBox>(), during = List<BoundingBox>()
  in_each_window(tab, _ => before.push(tab.bounding_box(picture)))
  tab.resize(360, 360)
  expect tab.count(inset) == 0 and becomes_true(60s, () => tab.count(inset) == 1)
  in_each_window(tab, _ => during.push(tab.bounding_box(picture)))
  expect tab.count(inset) == 1 and during == before
}

// Whether all of `target` is in the window, and in each of the boxes that would cut it off.
fn is_in_view(tab: BrowserTab, window: BoundingBox, target: Str, frames: [Text] = []) -> Bool {
  box = tab.bounding_box(target)
  is_inside(box, window) and frames.all(frame => is_inside(box, tab.bounding_box(css(frame))))
}

fn expect_broadcast_in_view(tab: BrowserTab, window: BoundingBox) {
  expect is_in_view(tab, window, picture) and is_in_view(tab, window, css(".controls"))
  for part in [css(".captions .caption:last-child b"), css(".captions .caption:last-child span")] {
    expect is_in_view(tab, window, part, frames: [".captions", ".booth"])
  }
}

test "a phone that's held sideways shows the picture and the captions from the egg to the result" {
  set_time_limit(300s)
  (tab, window) = (open_page(on: :laptop), window_of(844, 390))
  tab.resize(844, 390)
  tab.click("Just watch")
  expect is_in_view(tab, window, "Begin coverage", frames: [".stage"])
  tab.click("Begin coverage")
  while not tab.is_visible("Skip to the result") {
    expect_broadcast_in_view(tab, window)
    expect tab.count(inset) == 0 or is_in_view(tab, window, inset)
    wait(1500ms)
  }

  expect_broadcast_in_view(tab, window)
  expect is_in_view(tab, window, "Skip to the result", frames: [".stage"])
  tab.click("Skip to the result")
  expect_broadcast_in_view(tab, window)
  expect is_in_view(tab, window, "On to Black Beach", frames: [".stage", ".results"])
}

fn expect_in_each_window(tab: BrowserTab, target: Str, frames: [Text] = []) {
  in_each_window(tab, window => {
    expect_broadcast_in_view(tab, window)
    expect is_in_view(tab, window, target, frames: frames)
    expect not tab.overflows_horizontally(css("html"))
  })

  tab.resize(360, 360)
}

test "in any window, the picture, the caption and the next button are in view together" {
  set_time_limit(300s)
  tab = open_page(on: :laptop)

  // No line is much longer than this one.
  while not tab.has_text(css(".captions"), "where the feet are already out") { wait(250ms) }
  expect_in_each_window(tab, "Begin coverage", frames: [".stage"])
  tab.click("Black Beach")
  tab.click("Just watch")
  tab.click("Begin coverage")
  while tab.count(inset) == 0 { wait(1s) }
  wait(3s)
  expect_in_each_window(tab, inset)
  wait_for_the_highlights(tab)
  expect_in_each_window(tab, "Skip to the result", frames: [".stage"])
  tab.click("Skip to the result")
  expect_in_each_window(tab, "On to Fern Gully", frames: [".stage", ".results"])
}

// The four heights are always given in figures. If there are shafts too, each marker is as far up
// its own as the chick is, and 25 cm moves it by more than half of its size.
fn expect_readable_nests(tab: BrowserTab) {
  figures = tab.bounding_boxes(css(".nests small"))
  expect figures.count(it => is_inside(it, tab.bounding_box(css(".nests")))) == 4
  if not tab.is_visible(css(".shaft")) and not tab.is_visible(css(".bubble")) { return }
  (shafts, markers) = (tab.bounding_boxes(css(".shaft")), tab.bounding_boxes(css(".bubble")))
  for i in 0..4 {
    (shaft, marker) = (shafts[i], markers[i])
    pixels_per_cm = shaft.height / 150.0
    expect 25.0 * pixels_per_cm > 0.6 * marker.height
    risen = F64(number_in(tab, ".nests li:nth-child({i + 1}) small"))
    expect (marker.y + marker.height / 2.0).is_near(shaft.y + (150.0 - risen) * pixels_per_cm, 1.0)
  }
}

fn wait_for_a_replay_at_50_cm(tab: BrowserTab) {
  while to_go(tab) > 100 or tab.count(inset) == 0 { wait(1s) }
  expect to_go(tab) > 80
}

test "during a replay at 1280 by 800, the nests don't mislead" {
  set_time_limit(180s)
  tab = hatched(:laptop)
  tab.click("Just watch")
  wait_for_a_replay_at_50_cm(tab)
  tab.resize(1280, 800)
  expect_readable_nests(tab)
}

test "in any window, the nests can be read, and only a replay ever takes their shafts away" {
  set_time_limit(300s)
  tab = hatched(:laptop)
  tab.click("Just watch")
  wait_for_a_replay_at_50_cm(tab)
  in_each_window(tab, _ => expect_readable_nests(tab))

  // Somewhere in here, the room for the shafts runs out.
  for height in 520..=1000 by 20 {
    tab.resize(1280, height)
    expect_readable_nests(tab)
  }

  expect tab.count(inset) == 1 and tab.is_visible(css(".shaft"))
  tab.resize(360, 360)
  while tab.count(inset) == 1 { wait(250ms) }
  in_each_window(tab, _ => {
    expect_readable_nests(tab)
    expect tab.is_visible(css(".shaft"))
  })
}

test "in any window, every button above the picture is in view, even with the longer Resume" {
  set_time_limit(180s)
  tab = open_page()
  for button in ["Begin coverage", "Pause"] { tab.click(button) }
  for (width, height) in windows {
    tab.resize(width, height)
    controls = tab.bounding_boxes(css(".controls > *"))
    expect controls.count(box => is_inside(box, tab.bounding_box(css(".studio > header")))) == 5
    expect is_inside(tab.bounding_box(css(".studio > header")), window_of(width, height))
    expect not tab.overflows_horizontally(css(".controls > label"))
    expect controls.all(box => controls.count(other => other.overlaps(box)) == 1)
  }
}

test "in any window, a notice leaves the buttons and the current caption clear" {
  set_time_limit(180s)
  tab = open_page()
  tab.store(:local, "notebook", "junk")
  wait(1s)
  for (width, height) in windows {
    tab.resize(width, height)
    notice = tab.bounding_box(css(".toast"))
    expect is_inside(notice, window_of(width, height))
    for part in [".controls", ".captions .caption:last-child span"] {
      expect (width, height, notice.overlaps(tab.bounding_box(css(part)))) == (width, height, false)
    }
  }
}

test "in any window, a welcome that recalls a long name is all in view"
    with Seeds = InTurn { seeds: [1] } {
  set_time_limit(180s)
  saved = json.encode(notebook_of([a_plod(:warm_slope)])).replace(`"number":1`, `"number":985`)
  tab = open_page(book: json.decode<Notebook>(saved))
  line = css(".captions .caption:last-child span")
  expect tab.texts(line)[0].ends_with("The Warm Slope, scene of Marmalade XXVIII’s 300 kicks.")
  tab.click("Begin coverage")
  tab.click("Pause")
  for (width, height) in windows {
    tab.resize(width, height)
    expect tab.has_text(line, "Marmalade")
    for frame in [tab.bounding_box(css(".captions")), window_of(width, height)] {
      expect is_inside(tab.bounding_box(line), frame)
    }

    expect not tab.overflows_horizontally(css("aside"))
  }
}

test "during a replay at 1280 by 800, an earlier chick's row pushes no figure out of sight"
    with Seeds = InTurn { seeds: [1] } {
  set_time_limit(180s)
  tab = watching(book: notebook_of([first_chick()]))
  while tab.count(css(".inset")) == 0 { wait(1s) }
  tab.resize(1280, 800)
  expect earlier_row(tab) == ["Pickle", "0:53", "1:42", "2:34"]
  expect is_inside(tab.bounding_box(css(".energy")), tab.bounding_box(css("aside")))
  heights = tab.bounding_boxes(css(".nests small"))
  expect heights.count(box => is_inside(box, tab.bounding_box(css(".nests")))) == 4
}

test "in any window, the result of a chick that broke every record leads to its page"
    with Seeds = InTurn { seeds: [1] } {
  set_time_limit(400s)
  tab = watching(book: notebook_of(List.filled(12, a_plod(:warm_slope))))
  wait_for_the_highlights(tab)
  tab.click("Skip to the result")
  expect honors(tab) == [
    "Marmalade came second of the four nests.",
    "Record Quickest climb: 2:34, beating Pickle’s 10:00",
    "Record Best kick: 461 grains, beating Pickle’s 100 grains",
    "Record Widest yawn: 79°, beating Pickle’s 40°",
    "Record Longest nap: 14 seconds, beating Pickle’s 1 second",
  ]

  for (width, height) in windows {
    tab.resize(width, height)
    for part in [css(".placing"), "On to Black Beach", "Open its page"] {
      expect is_inside(tab.bounding_box(part), tab.bounding_box(css(".results")))
    }

    expect is_inside(tab.bounding_box(css(".results")), tab.bounding_box(css(".stage")))
    tab.click("Open its page")
    heading = css("article:first-of-type hgroup")
    expect tab.is_focused(css("#chick-13")) and tab.has_text(heading, "Marmalade")
    for part in [heading, css("article:first-of-type dl > div:nth-child(6)")] {
      expect is_inside(tab.bounding_box(part), tab.bounding_box(css(".leaves")))
    }

    tab.click("Close")
  }

  // The button above the picture still opens it at the records.
  tab.click("Notebook")
  expect is_inside(tab.bounding_box(css(".records")), tab.bounding_box(css(".leaves")))
}

test "in any window, the notebook fits, and only scrolls up and down" {
  set_time_limit(180s)
  marathon = Account { ..a_plod(:warm_slope), seconds: 60_000, longest_nap: 36_000, place: 2 }
  tab = open_page(book: notebook_of(List.filled(2, Account { ..marathon, is_place_shared: true })))
  tab.click("Notebook")
  for (width, height) in windows {
    tab.resize(width, height)
    for part in ["Close", css(".leaves")] {
      expect is_inside(tab.bounding_box(part), window_of(width, height))
    }

    expect tab.bounding_box(css(".leaves")).height > 250.0
    for part in [".leaves", ".ground:first-child", "article:last-child dl"] {
      expect not tab.overflows_horizontally(css(part))
    }
  }
}

test "in any window, the button is clear of the rest of its page, and the question is in view" {
  set_time_limit(300s)
  long_named = four_chicks.replace(`"number":4`, `"number":985`)
  tab = open_page(book: json.decode<Notebook>(long_named))
  tab.click("Notebook")
  for (width, height) in windows {
    tab.resize(width, height)
    button = tab.bounding_box(css("#chick-985 button"))
    expect is_inside(button, tab.bounding_box(css("#chick-985"))) and button.width < 100.0
    rest = tab.bounding_boxes(css("#chick-985 > :not(button)"))
    expect rest.size == 4 and not rest.any(box => box.overlaps(button))
    tab.click(button_for("Marmalade XXVIII"))
    for part in [css(".confirm *", text: "Tear out Marmalade XXVIII’s page?"), yes, "Keep"] {
      expect is_inside(tab.bounding_box(part), tab.bounding_box(css(".confirm")))
    }

    expect is_inside(tab.bounding_box(css(".confirm")), window_of(width, height))
    tab.click("Keep")
  }
}
