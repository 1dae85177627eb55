// There's always a way up. A claim can't run a climb, so these functions play the part of a patient
// viewer, and their claims say what comes of it. The page never calls them.
import ./climb { Climb }
import ./climb_log { ticks_per_second }
import ./course { breakthrough_row, daylight_row, is_way_up }
import ./grid { Spot }
import ./guide { Guide }
import ./steering
import ./venue { Venue }

// However tired the chick is, or long it has slept, it takes a step within six seconds.
fn wait_for_step(edit climb: Climb, lure: Spot?) {
  proved require climb.burrow.chick.y > daylight_row and not climb.is_out()
  claim climb.burrow.chick == (old climb.step_for(lure) else old climb.burrow.chick)
  claim climb.is_out() == (climb.burrow.chick.y <= daylight_row)
  claim identical(climb.burrow.course, old climb.burrow.course)

  start = climb.burrow.chick
  for waited in 0..6 * ticks_per_second {
    invariant climb.burrow.chick == start and not climb.is_out()
    invariant climb.step_for(lure) == old climb.step_for(lure)
    invariant climb.step_for(lure) is none
      or climb.longest_wait(climb.tick) <= 6 * ticks_per_second - waited

    climb.advance(lure)
    if climb.burrow.chick != start { return }
  }
}

// The chick does the last 7 cm by itself, whatever it's offered.
pub fn see_out(edit climb: Climb, lure: Spot?) {
  proved require climb.is_buried_or_out()
  proved require climb.is_out() or climb.burrow.chick.y <= breakthrough_row
  claim climb.is_out()

  for risen in 0..breakthrough_row - daylight_row {
    invariant climb.is_out() or daylight_row < climb.burrow.chick.y <= breakthrough_row - risen

    if climb.is_out() { return }
    proof climb.goes_straight_up(lure)
    wait_for_step(edit climb, lure)
  }
}

// Pointing along any way up gets the chick out, and a Burrow always has one.
pub fn lead_out(edit climb: Climb, way: [Spot]) {
  proved require climb.is_buried_or_out()
  proved require is_way_up(climb.burrow.course.obstacles, way, climb.burrow.chick)
  claim climb.is_out()

  for at in reverse 0..way.size - 1 {
    invariant climb.burrow.chick == way[at] and climb.is_buried_or_out()

    (chick, next) = (climb.burrow.chick, way[at])
    if climb.is_out() or chick.y <= breakthrough_row { break }
    if next == chick { continue }
    proof climb.can_be_asked_for(next)
    wait_for_step(edit climb, steering.lure_toward(chick, next))
  }

  see_out(edit climb, none)
}

// On any ground, and after any coaxing at all, the guide's route gets the chick out.
pub fn rescued_after(venue: Venue, seed: Int, lures: [Spot?]) -> Climb {
  claim result.is_out()

  var climb = Climb(venue, seed)
  for lure in lures {
    invariant climb.is_buried_or_out()

    climb.advance(lure)
  }

  if climb.is_out() { return climb }
  (chick, ways) = (climb.burrow.chick, Guide(climb.burrow.course))
  proof ways.finds_any_chick(climb.burrow)
  lead_out(edit climb, ways.route(chick, grid.height).reversed() + [chick])
  climb
}
