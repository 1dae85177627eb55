// The way around an obstacle, which Win chalks up when the chick gets stuck.
import ../rules/climb { Climb }
import ../rules/climb_log { Event }
import ../rules/course { breakthrough_row }
import ../rules/grid { Spot }
import ../rules/guide { Guide, leads_up }

pub data Hint { route: List<Spot>, tick: Int }

const hint_rows = 64

// For as long as the chick is stuck, Win has a route from where it is to 21 cm higher, or to
// daylight.
pub spec fn is_shown_the_way(ours: Climb, hint: Hint?) -> Bool {
  (chick, obstacles) = (ours.burrow.chick, ours.burrow.course.obstacles)
  if ours.is_stuck and not ours.is_out() {
    hint is some(shown)
      and leads_up(shown.route, obstacles, chick, chick.y - 21 * grid.cells_per_cm)
  }
}

// There's no time limit on following the chalk. Below the last 7 cm, a route that leads higher than
// the chick is either left as it was, or drawn afresh from where the chick has got to.
pub spec fn keeps_the_chalk(before: Hint?, ours: Climb, after: Hint?) -> Bool {
  (chick, obstacles) = (ours.burrow.chick, ours.burrow.course.obstacles)
  is_buried = chick.y > breakthrough_row and not ours.is_out()
  if is_buried and before is some(was) and (any spot in was.route { spot.y < chick.y }) {
    after is some(now)
      and (now == was or leads_up(now.route, obstacles, chick, chick.y - 21 * grid.cells_per_cm))
  }
}

// This is called after each tick, with the events that it brought.
pub fn revise_hint(edit hint: Hint?, ways: Guide, ours: Climb, fresh: [Event]) {
  proved require ours.is_buried_or_out() and identical(ways.laid_out, ours.burrow.course)
  claim keeps_the_chalk(old hint, ours, hint)
  claim if is_shown_the_way(ours, old hint) or fresh.any(event => event.what == :got_stuck) {
    is_shown_the_way(ours, hint)
  }

  if fresh.any(event => event.what == :got_stuck) {
    prove if not ours.is_out() { ways.knows(ours.burrow.chick) } by {
      ways.finds_any_chick(ours.burrow)
    }

    hint = Hint { route: ways.route(ours.burrow.chick, hint_rows), tick: ours.tick }
  } else if hint is some(shown) and not ours.is_stuck {
    row = ours.burrow.chick.y
    if row <= breakthrough_row or shown.route.all(spot => row <= spot.y) { hint = none }
  }
}
