// A loose grain falls until it rests. As in way_up.stet, this function is here for its claims.
import ./climb { Climb }
import ./course { breakthrough_row }
import ./grid { Spot }

// Left alone, the chick stays where it is unless it's in the last 7 cm, or hopping to its perch.
spec fn will_keep_still(climb: Climb) -> Bool {
  chick = climb.burrow.chick
  if climb.is_out() { climb.activity == :out(chick) } else { chick.y > breakthrough_row }
}

// Given long enough, the ground comes to rest, with no loose grain over air except on the pocket.
pub fn hold_still(edit climb: Climb, ticks: Size) {
  proved require will_keep_still(climb)
  claim if ticks > old climb.burrow.unrest() { climb.is_at_rest() }
  claim every spot: Spot {
    soil = climb.burrow.ground
    if climb.is_at_rest() and soil.at(spot).is_loose and soil.at(spot.moved(0, 1)) == :air {
      spot.moved(0, 1).distance_squared(climb.burrow.chick) <= 18 * 18
    }
  }

  for waited in 0..ticks {
    invariant will_keep_still(climb)
    invariant climb.is_at_rest() or climb.burrow.unrest() + waited <= old climb.burrow.unrest()

    climb.advance(none)
  }
}
