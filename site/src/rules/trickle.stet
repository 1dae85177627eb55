// Loose grains fall, and a seam that has been scratched comes loose from end to end. Only the cells
// near a change are looked at, so ground that's at rest costs nothing.
import ./burrow { Burrow, Toss }
import ./chance
import ./grid { Spot }
import ./ground { holds_the_same }

pub type Trickle { falling: List<Spot> = [], cracking: List<Spot> = [] }

pub fn Trickle.new() -> Trickle { Trickle {} }

pub fn Trickle.is_at_rest(self) -> Bool { @falling.is_empty() and @cracking.is_empty() }

// Whether there's a loose grain here with nothing under it, not even the chick's pocket.
pub spec fn hangs(burrow: Burrow, spot: Spot) -> Bool {
  burrow.ground.at(spot).is_loose and burrow.is_vacant(spot.moved(0, 1))
}

// A trickle that has every such grain on its list can't come to rest while one is left.
pub spec fn Trickle.overlooks_nothing(self, burrow: Burrow) -> Bool {
  every spot: Spot { not hangs(burrow, spot) or @falling.has(spot) }
}

// Loosens the grains that the chick has just moved. Returns true if that opened a new seam.
pub fn Trickle.disturb(edit self, edit burrow: Burrow, tosses: [Toss]) -> Bool {
  claim holds_the_same(old burrow.ground, burrow.ground)

  was_cracking = not @cracking.is_empty()
  for toss in tosses {
    if burrow.ground.at(toss.to) == :seam { @crack_around(toss.from) }
    burrow.apply(:loosen, toss.to)
    @falling.push(toss.to)
    @wake_above(toss.from)
  }

  not was_cracking and not @cracking.is_empty()
}

// Sets loose all the ash within `radius` of the chick.
pub fn Trickle.cave_in(edit self, edit burrow: Burrow, radius: Int) {
  claim holds_the_same(old burrow.ground, burrow.ground)

  for down in reverse -radius..=radius {
    for right in -radius..=radius {
      spot = burrow.chick.moved(right, down)
      if not spot.is_within(radius, burrow.chick) { continue }
      burrow.apply(:crumble, spot)
      @falling.push(spot)
    }
  }
}

pub fn Trickle.advance(edit self, edit burrow: Burrow, tick: Int) {
  claim holds_the_same(old burrow.ground, burrow.ground)

  for spot in replace(edit @cracking, []) {
    if burrow.ground.at(spot) != :seam { continue }
    burrow.apply(:loosen, spot)
    @falling.push(spot)
    @crack_around(spot)
  }

  // A grain may be on the list more than once, but it falls only one cell in a tick.
  var landed = Set<Int>()
  for spot in replace(edit @falling, []) {
    if not burrow.ground.at(spot).is_loose or landed.has(spot.index()) { continue }
    below = way_down(burrow, spot, tick) else continue
    _ = burrow.shift(spot, below)
    landed.add(below.index())
    @falling.push(below)
    @wake_above(spot)
  }
}

// Ash heaps up steeply. Fine sand will roll a cell further to find a drop, so it lies flatter.
fn way_down(burrow: Burrow, spot: Spot, tick: Int) -> Spot? {
  if burrow.is_vacant(spot.moved(0, 1)) { return spot.moved(0, 1) }
  reach = if burrow.ground.at(spot) == :sand { 2 } else { 1 }
  first_side = chance.below(2, spot.index(), tick) * 2 - 1
  for side in [first_side, -first_side] {
    for across in 1..=reach {
      if not burrow.is_vacant(spot.moved(side * across, 0)) { break }
      if burrow.is_vacant(spot.moved(side * across, 1)) { return spot.moved(side * across, 1) }
    }
  }

  none
}

fn Trickle.crack_around(edit self, spot: Spot) {
  for (right, down) in grid.steps { @cracking.push(spot.moved(right, down)) }
}

fn Trickle.wake_above(edit self, gap: Spot) {
  for down in -1..=0 {
    for right in [0, -1, 1, -2, 2] { @falling.push(gap.moved(right, down)) }
  }
}
