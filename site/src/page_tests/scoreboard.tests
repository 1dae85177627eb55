// The clock, the figures, the splits and the weather.
import test_tabs { becomes_true, css, wait }
import ../broadcast { Seeds }
import ../views/helpers { InTurn, opened }

with test_tabs, Seeds = InTurn { seeds: [7] }

test "a split that leads by a fraction is called ahead, though the board shows the same second"
    with Seeds = InTurn { seeds: [0] } {
  set_time_limit(120s)
  tab = opened()
  for button in ["Black Beach", "Just watch", "Begin coverage"] { tab.click(button) }
  call = "Through 50 centimeters in 0:32, ahead of every nest on the hill."
  expect becomes_true(60s, () => tab.has_text(css(".by-win:last-child"), call))
  wait(1s)
  expect tab.texts(css("tbody tr:nth-child(-n+2) td:nth-child(-n+2)"))
    == ["Our chick", "0:32", "Cinder", "0:32"]
}
