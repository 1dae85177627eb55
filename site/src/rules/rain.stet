// Passing showers. Each drop seeps down until it's used up, and leaves a thread of damp ash.
import ./burrow { Burrow }
import ./chance
import ./climb_log { ticks_per_second }
import ./grid { Spot }
import ./ground { Ground, holds_the_same }
import ./trickle { hangs }
import ./venue { Venue }

const shower_ticks = 22 * ticks_per_second
const ticks_between_showers = 60 * ticks_per_second

pub data Drip { spot: Spot, rows_left: Int }

pub type Rain { pub readonly drips: List<Drip> = [] }

pub fn Rain.new() -> Rain { Rain {} }

// A wetter ground gets its first shower sooner.
pub fn is_falling(venue: Venue, tick: Int) -> Bool {
  since_first = tick - (115 - 32 * venue.showers) * ticks_per_second
  0 <= since_first < venue.showers * ticks_between_showers
    and since_first % ticks_between_showers < shower_ticks
}

pub fn Rain.sprinkle(edit self, seed: Int, tick: Int) {
  if tick % 6 != 0 { return }
  spot = Spot { x: chance.below(grid.width, seed, tick), y: grid.surface_row + 3 }
  @drips.push(Drip { spot, rows_left: 20 + chance.below(440, tick, seed) })
}

pub fn Rain.seep(edit self, edit burrow: Burrow) {
  claim holds_the_same(old burrow.ground, burrow.ground)
  claim every spot: Spot { not hangs(burrow, spot) or hangs(old burrow, spot) }
  claim burrow.unrest() == old burrow.unrest()

  for edit drip in @drips {
    if not is_airborne(burrow.ground, drip.spot) { burrow.apply(:dampen, drip.spot) }

    // The turn depends only on the place, so drips that meet go on together, as rivulets do.
    turn = [-1, 0, 0, 0, 1][chance.below(5, drip.spot.x, drip.spot.y)]
    drip = Drip { spot: drip.spot.moved(turn, 1), rows_left: drip.rows_left - 1 }
  }

  @drips.retain(drip => drip.rows_left > 0 and burrow.ground.at(drip.spot).can_move())
}

// Damp ash stays where it is, so a drip has to let a grain land before it wets it.
fn is_airborne(soil: Ground, spot: Spot) -> Bool {
  var under = spot
  while soil.at(under).is_loose { under.y += 1 }
  soil.at(under) == :air
}
