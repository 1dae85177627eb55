// Leading the chick on a touch screen.
import test_tabs { BrowserTab, TestColor, css, wait }
import ../rules/chance
import ../state/broadcast { Seeds }
import ./helpers { InTurn, hatched, open_page, picture, risen_cm, to_go, wait_for_the_highlights }

with test_tabs, Seeds = InTurn { seeds: [7] }

test "on a phone, the page fits and one tap leads the chick" {
  tab = hatched(:phone)
  tab.finger_down(picture, 172.0, 90.0)
  tab.finger_up()
  wait(4s)
  expect to_go(tab) < 147
  expect not tab.overflows_horizontally(css("html"))
}

// The height, the kicks, the grains moved and the other figures, once a second.
fn course(tab: BrowserTab, seconds: Int) -> List<Text> {
  List.filled_by(seconds, _ => {
    wait(1s)
    tab.texts(css("#to-go, aside dd")).join(", ")
  })
}

fn course_after(steps: fn(BrowserTab), seconds: Int) -> List<Text> {
  tab = hatched(:phone)
  steps(tab)
  figures = course(tab, seconds)
  tab.close()
  figures
}

// The picture is 344 by 452, and the chick is at about (172, 276).
fn hold_above(tab: BrowserTab) { tab.finger_down(picture, 172.0, 90.0) }

test "a held finger leads the chick just as far when a second brushes the picture" {
  set_time_limit(240s)
  alone = course_after(hold_above, 20)
  is_canceled = each(false, true)
  brushed = course_after(tab => {
    hold_above(tab)
    tab.finger_down(picture, 120.0, 276.0, finger: 2)
    tab.finger_move(picture, 100.0, 300.0, finger: 2)

    // A test's own way of canceling a touch would cancel both.
    if is_canceled { tab.fire_event(picture, "pointercancel") } else { tab.finger_up(finger: 2) }
  }, 20)

  expect brushed == alone and alone[19] != alone[18]
}

fn hold_and_lift_and_tap(tab: BrowserTab, has_second: Bool) -> List<Text> {
  hold_above(tab)
  if has_second { tab.finger_down(picture, 40.0, 276.0, finger: 2) }
  wait(1s)
  tab.finger_up()
  if has_second { tab.finger_move(picture, 20.0, 300.0, finger: 2) }
  to_the_spot = course(tab, 20)
  if has_second { tab.finger_up(finger: 2) }
  tab.finger_down(picture, 330.0, 276.0)
  tab.finger_up()
  to_the_spot + course(tab, 4)
}

test "a finger that's left down doesn't take over, and the next tap steers" {
  set_time_limit(240s)
  [alone, with_second] = [false, true].map(has_second => {
    tab = hatched(:phone)
    figures = hold_and_lift_and_tap(tab, has_second)
    tab.close()
    figures
  }) else panic("there are two")

  expect with_second == alone

  // It has gone up and dozed, and then the tap has woken it to kick some more.
  kicks = alone.map(figures => figures.split_text(", ").list()[1])
  expect not alone[19].starts_with("150") and kicks[15] == kicks[19] and kicks[19] != kicks[23]
}

// The first finger holds, slides and is lifted, while `others` do as they please. They may be on
// the picture or beside it, and those that are down when the first is lifted are left to wander.
fn course_among(others: Int, seed: Int) -> List<Text> {
  var dice = chance.Dice { seed }, down = Set<Int>(), figures = List<Text>()
  tab = hatched(:phone)
  hold_above(tab)
  for second in 0..14 {
    if second == 4 { tab.finger_move(picture, 260.0, 120.0) }
    if second == 9 { tab.finger_up() }
    for finger in 2..2 + others {
      (x, y) = (F64(dice.between(10, 330)), F64(dice.between(60, 130)))
      if not down.has(finger) {
        if second >= 9 { continue }
        tab.finger_down(
          if dice.between(0, 3) == 0 { css(".booth") } else { picture },
          x,
          y,
          finger: finger,
        )
        down.add(finger)
      } else if dice.between(0, 2) == 0 {
        tab.finger_up(finger: finger)
        _ = down.swap_remove(finger)
      } else {
        tab.finger_move(picture, x, 3.0 * y, finger: finger)
      }
    }

    figures += course(tab, 1)
  }

  tab.close()
  figures
}

test "whatever other fingers do, the chick goes just where the first alone would lead it" {
  set_time_limit(400s)
  alone = course_among(0, 0)
  for seed in 0..4 { expect course_among(1 + seed % 3, seed) == alone }
}

test "once the first finger's touch is canceled the chick stops, and the next touch steers" {
  set_time_limit(120s)
  tab = hatched(:phone)
  hold_above(tab)
  tab.finger_down(picture, 40.0, 276.0, finger: 2)
  wait(2s)
  tab.cancel_touch()
  wait(1s)
  stopped_at = tab.texts(css("#to-go"))
  wait(2s)
  expect tab.texts(css("#to-go")) == stopped_at
  hold_above(tab)
  wait(3s)
  expect tab.texts(css("#to-go")) != stopped_at
}

fn over_the_egg(tab: BrowserTab) -> List<TestColor> {
  wait(500ms)
  List.filled_by(24 * 12, i => tab.color_at(picture, F64(148 + i % 24 * 2), F64(40 + i / 24 * 2)))
}

test "the last tap of one climb leaves no mark over the next egg"
    with Seeds = InTurn { seeds: [1] } {
  set_time_limit(300s)
  tab = open_page(on: :phone)
  tab.tap("Fern Gully")
  untouched = over_the_egg(tab)
  for button in ["Black Beach", "Just watch", "Begin coverage"] { tab.tap(button) }
  while risen_cm(tab) < 144 { wait(1s) }
  tab.tap("Just watch")
  tab.tap(picture)
  wait_for_the_highlights(tab)
  tab.tap("Skip to the result")
  wait(1s)
  tab.tap("On to Fern Gully")
  expect over_the_egg(tab) == untouched
}
