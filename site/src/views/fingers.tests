// Steering on a touch screen, with more than one finger.
import test_tabs { BrowserTab, css, wait }
import ../broadcast { Seeds }
import ../helpers as phones { on_a_phone }
import ./helpers { InTurn }

with test_tabs, Seeds = InTurn { seeds: [7] }

const picture = css("#picture")

// The picture is 344 by 452, and the chick is at about (172, 276).
fn hatched() -> BrowserTab {
  tab = on_a_phone()
  tab.tap("Begin coverage")
  wait(3s)
  tab
}

// The height, the kicks, the grains moved and the other figures, once a second.
fn course(tab: BrowserTab, seconds: Int) -> List<Text> {
  List.filled_by(seconds, _ => {
    wait(1s)
    tab.texts(css("#to-go, aside dd")).join(", ")
  })
}

fn course_after(steps: fn(BrowserTab), seconds: Int) -> List<Text> {
  tab = hatched()
  steps(tab)
  figures = course(tab, seconds)
  tab.close()
  figures
}

fn hold_above(tab: BrowserTab) { tab.finger_down(picture, 172.0, 90.0) }

test "a held finger leads the chick just as far when a second brushes the picture" {
  set_time_limit(240s)
  alone = course_after(hold_above, 20)
  is_canceled = each(false, true)
  brushed = course_after(tab => {
    hold_above(tab)
    tab.finger_down(picture, 120.0, 276.0, finger: 2)
    tab.finger_move(picture, 100.0, 300.0, finger: 2)

    // A test's own way of canceling a touch would cancel both.
    if is_canceled { tab.fire_event(picture, "pointercancel") } else { tab.finger_up(finger: 2) }
  }, 20)

  expect brushed == alone and alone[19] != alone[18]
}

fn hold_and_lift_and_tap(tab: BrowserTab, has_second: Bool) -> List<Text> {
  hold_above(tab)
  if has_second { tab.finger_down(picture, 40.0, 276.0, finger: 2) }
  wait(1s)
  tab.finger_up()
  if has_second { tab.finger_move(picture, 20.0, 300.0, finger: 2) }
  to_the_spot = course(tab, 20)
  if has_second { tab.finger_up(finger: 2) }
  tab.finger_down(picture, 330.0, 276.0)
  tab.finger_up()
  to_the_spot + course(tab, 4)
}

test "a finger that's left down doesn't take over, and the next tap steers" {
  set_time_limit(240s)
  [alone, with_second] = [false, true].map(has_second => {
    tab = hatched()
    figures = hold_and_lift_and_tap(tab, has_second)
    tab.close()
    figures
  }) else panic("there are two")

  expect with_second == alone

  // It has gone up and dozed, and then the tap has woken it to kick some more.
  kicks = alone.map(figures => figures.split_text(", ").list()[1])
  expect not alone[19].starts_with("150") and kicks[15] == kicks[19] and kicks[19] != kicks[23]
}
