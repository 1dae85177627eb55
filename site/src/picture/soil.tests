import test_tabs { BrowserTab, TestColor, wait }
import ../page_tests/helpers as pages { InTurn, open_page, picture, wait_for_the_highlights }
import ../show/coverage { Coverage }
import ../show/helpers { begun }
import ../state/broadcast { Seeds }

test "each grain is painted exactly once, and air never is" {
  var ours = Climb(:black_beach, 2)
  for _ in 0..600 { ours.advance(grid.egg.moved(0, -200)) }
  (pixels, exposed) = sort_grains(ours, Spot { x: 0, y: 0 }, grid.width, grid.height)
  var coats = List.filled_by(grid.width * grid.height, i => Int(pixels[4 * i + 3]) / 255)
  for spot in exposed { coats[spot.index()] += 1 }
  for i, count in coats {
    is_air = ours.burrow.ground.at(Spot { x: i % grid.width, y: i / grid.width }) == :air
    expect count == if is_air { 0 } else { 1 }
  }
}

fn camera_for(tab: BrowserTab, twin: Coverage) -> Camera {
  box = tab.bounding_box(picture)
  twin.shot.camera(at(box.width.round(), box.height.round()))
}

fn color_of(tab: BrowserTab, lens: Camera, spot: Spot) -> TestColor {
  pixel = (point_of(spot) - lens.top_left()) * lens.scale
  tab.color_at(picture, pixel.x, pixel.y)
}

test "around the crater, each grain is painted in its own place and color"
    with test_tabs, Seeds = InTurn { seeds: [7] } {
  set_time_limit(300s)
  tab = open_page(on: :laptop)
  tab.click("Black Beach")
  tab.click("Just watch")
  tab.click("Begin coverage")
  wait_for_the_highlights(tab)
  tab.click("Skip to the result")
  wait(1s)

  var twin = begun(:black_beach, 7), grains = 0
  while twin.segment != :results { twin.advance(0.25, :by_instinct) }
  (ours, lens) = (twin.tape.live, camera_for(tab, twin))
  for i in 0..60 * 30 {
    spot = Spot { x: ours.burrow.chick.x - 30 + i % 60, y: 92 + i / 60 }
    if ours.burrow.ground.at(spot) == :air { continue }

    // A grain at the edge is a dot, which laps over the cells next to it. Those may
    // be any of the beach's grays, but not the color of the sky or of the wall behind.
    dots = grid.steps
      .map(((right, down)) => spot.moved(right, down))
      .filter(it => ours.burrow.ground.is_exposed(it))
    seen = color_of(tab, lens, spot)
    if dots.is_empty() {
      expect "rgb({seen.r},{seen.g},{seen.b})" == color_at(ours, spot)
    } else {
      expect seen.r <= 0x83 and seen.g <= 0x7d and seen.b > seen.g
    }

    grains += 1
  }

  expect grains > 900
}

test "in a very tall window, the ground is painted all the way down"
    with test_tabs, Seeds = InTurn { seeds: [7] } {
  set_time_limit(120s)
  tab = open_page(on: :laptop)
  tab.click("Begin coverage")
  wait(15s)
  tab.resize(360, 2560)
  wait(500ms)
  var twin = begun(:warm_slope, 7), hollows = 0
  twin.advance(15.0, :coaxed(none))
  (burrow, lens) = (twin.tape.live.burrow, camera_for(tab, twin))
  lumps = burrow.course.obstacles.flat_map(obstacle => obstacle.lumps)

  // This far from the pocket, the wall behind the ground is darker than any grain.
  for y in 110..grid.height - 1 {
    spot = Spot { x: 200, y }

    // A root or a stone is drawn over the ash beside it, with a dark outline.
    if lumps.any(lump => spot.is_within(lump.radius + 5, lump.center)) { continue }
    seen = color_of(tab, lens, spot)
    is_dark = seen.r + seen.g + seen.b < 70
    if burrow.ground.at(spot).can_move() { expect (y, is_dark) == (y, false) }
    if grid.steps.all(((right, down)) => burrow.ground.at(spot.moved(right, down)) == :air) {
      expect (y, is_dark) == (y, true)
      hollows += 1
    }
  }

  expect hollows > 0
}
