// Loose grains fall, and a seam that has been scratched comes loose as far as any root or stone
// that dams it. Only the cells near a change are looked at, so ground that's at rest costs nothing.
import ./burrow { Burrow, Toss, covers }
import ./chance
import ./course { chick_radius, daylight_row }
import ./grid { Spot }
import ./ground { holds_the_same, unrest_of }

// The pocket moves a cell at a time, and sand will roll two more to find the room that it leaves.
const pocket_reach = chick_radius + 3

pub type Trickle { falling: List<Spot> = [], cracking: List<Spot> = [] }

pub fn Trickle.new() -> Trickle { Trickle {} }

pub fn Trickle.is_at_rest(self) -> Bool { @falling.is_empty() and @cracking.is_empty() }

// Whether there's a loose grain here with nothing under it, not even the chick's pocket.
pub spec fn hangs(burrow: Burrow, spot: Spot) -> Bool {
  burrow.ground.at(spot).is_loose and burrow.is_vacant(spot.moved(0, 1))
}

// A trickle that has every such grain on its list can't come to rest while one is left.
pub spec fn Trickle.overlooks_nothing(self, burrow: Burrow) -> Bool {
  every spot: Spot { not hangs(burrow, spot) or @falling.has(spot) }
}

pub proof fn nothing_hangs_at_rest(trickle: Trickle, burrow: Burrow, spot: Spot) {
  require trickle.overlooks_nothing(burrow) and trickle.is_at_rest()
  claim if burrow.ground.at(spot).is_loose and burrow.ground.at(spot.moved(0, 1)) == :air {
    spot.moved(0, 1).distance_squared(burrow.chick) <= 18 * 18
  }
}

// The places where a step can leave a grain hanging.
spec fn is_stirred(spot: Spot, chick: Spot, tosses: [Toss]) -> Bool {
  is_by_pocket(spot, chick)
    or any toss in tosses { spot == toss.to or is_at_or_over(spot, toss.from) }
}

spec fn is_by_pocket(spot: Spot, chick: Spot) -> Bool {
  -pocket_reach <= spot.x - chick.x <= pocket_reach
    and -pocket_reach <= spot.y - chick.y <= pocket_reach
}

spec fn is_at_or_over(spot: Spot, gap: Spot) -> Bool {
  spot.x == gap.x and gap.y - 1 <= spot.y <= gap.y
}

// Loosens the grains that the chick has just moved. If it has scratched a seam, this returns where.
pub fn Trickle.disturb(edit self, edit burrow: Burrow, tosses: [Toss]) -> Spot? {
  claim holds_the_same(old burrow.ground, burrow.ground)
  claim every spot: Spot {
    if hangs(burrow, spot) and not @falling.has(spot) {
      hangs(old burrow, spot)
        and not old @falling.has(spot)
        and not is_stirred(spot, old burrow.chick, tosses)
    }
  }

  var scratched: Spot? = none
  for done, toss in tosses {
    invariant burrow.chick == old burrow.chick
    invariant every spot: Spot {
      not hangs(burrow, spot) or hangs(old burrow, spot) or @falling.has(spot)
    }

    invariant every spot: Spot {
      if old @falling.has(spot) { @falling.has(spot) }
    }

    invariant every i in 0..done {
      every spot: Spot {
        if spot == tosses[i].to or is_at_or_over(spot, tosses[i].from) { @falling.has(spot) }
      }
    }

    if burrow.ground.at(toss.to) == :seam {
      scratched = toss.from
      @crack_around(toss.from)
    }

    burrow.apply(:loosen, toss.to)
    @falling.push(toss.to)
    @wake_above(toss.from)
  }

  @wake_around_pocket(burrow)
  scratched
}

// Sets loose all the ash within `radius` of the chick.
pub fn Trickle.cave_in(edit self, edit burrow: Burrow, radius: Int) {
  claim holds_the_same(old burrow.ground, burrow.ground)
  claim if (old self).overlooks_nothing(old burrow) { @overlooks_nothing(burrow) }

  for down in reverse -radius..=radius {
    for right in -radius..=radius {
      spot = burrow.chick.moved(right, down)
      if not spot.is_within(radius, burrow.chick) { continue }
      burrow.apply(:crumble, spot)
      @falling.push(spot)
    }
  }
}

pub fn Trickle.set_loose(edit self, edit burrow: Burrow, spots: [Spot]) {
  claim holds_the_same(old burrow.ground, burrow.ground)
  claim if (old self).overlooks_nothing(old burrow) { @overlooks_nothing(burrow) }

  for spot in spots {
    burrow.apply(:loosen, spot)
    @falling.push(spot)
  }
}

pub fn Trickle.advance(edit self, edit burrow: Burrow, tick: Int) {
  claim holds_the_same(old burrow.ground, burrow.ground)
  claim if (old self).overlooks_nothing(old burrow) { @overlooks_nothing(burrow) }
  claim @is_at_rest() or burrow.unrest() < old burrow.unrest()
  claim if old @is_at_rest() { @is_at_rest() }

  for spot in replace(edit @cracking, []) {
    invariant burrow.unrest() <= old burrow.unrest()
    invariant @cracking.is_empty() or burrow.unrest() < old burrow.unrest()
    invariant if old @is_at_rest() { @is_at_rest() }
    invariant if (old self).overlooks_nothing(old burrow) { @overlooks_nothing(burrow) }

    if burrow.ground.at(spot) != :seam { continue }
    burrow.apply(:loosen, spot)
    @falling.push(spot)
    @crack_around(spot)
  }

  // A grain may be on the list more than once, but it falls only one cell in a tick.
  var landed = Set<Int>()
  due = replace(edit @falling, [])
  for done, spot in due {
    invariant burrow.unrest() <= old burrow.unrest()
    invariant @is_at_rest() or burrow.unrest() < old burrow.unrest()
    invariant if old @is_at_rest() { @is_at_rest() }
    invariant every other: Spot {
      if other.is_on_grid() and landed.has(other.index()) { @falling.has(other) }
    }

    invariant if (old self).overlooks_nothing(old burrow) {
      every other: Spot {
        not hangs(burrow, other) or @falling.has(other) or due[done..].has(other)
      }
    }

    if not burrow.ground.at(spot).is_loose or landed.has(spot.index()) { continue }
    below = way_down(burrow, spot, tick) else continue
    _ = burrow.shift(spot, below)
    landed.add(below.index())
    @falling.push(below)
    @wake_above(spot)
  }
}

// Ash heaps up steeply. Fine sand will roll a cell further to find a drop, so it lies flatter.
fn way_down(burrow: Burrow, spot: Spot, tick: Int) -> Spot? {
  claim if result is some(to) { burrow.is_vacant(to) } else { not hangs(burrow, spot) }
  claim if result is some(to) {
    unrest_of(:sand, to.x, to.y, burrow.chick.x) < unrest_of(:sand, spot.x, spot.y, burrow.chick.x)
  }

  if burrow.is_vacant(spot.moved(0, 1)) { return spot.moved(0, 1) }
  reach = if burrow.ground.at(spot) == :sand { 2 } else { 1 }
  first_side = chance.below(2, spot.index(), tick) * 2 - 1
  for side in [first_side, -first_side] {
    for across in 1..=reach {
      if not burrow.is_vacant(spot.moved(side * across, 0)) { break }
      if burrow.is_vacant(spot.moved(side * across, 1)) { return spot.moved(side * across, 1) }
    }
  }

  roll_off_chick(burrow, spot)
}

// In the open air there's no pocket to hold a grain up, so it rolls off the chick's back.
fn roll_off_chick(burrow: Burrow, spot: Spot) -> Spot? {
  if burrow.chick.y > daylight_row or not covers(burrow.chick, spot.moved(0, 1)) { return none }
  outward = spot.moved(if spot.x < burrow.chick.x { -1 } else { 1 }, 0)
  if burrow.is_vacant(outward) { outward } else { none }
}

fn Trickle.crack_around(edit self, spot: Spot) {
  for (right, down) in grid.steps { @cracking.push(spot.moved(right, down)) }
}

fn Trickle.wake_above(edit self, gap: Spot) {
  claim every spot: Spot {
    if old @falling.has(spot) or is_at_or_over(spot, gap) { @falling.has(spot) }
  }

  for down in -1..=0 {
    for right in [0, -1, 1, -2, 2] { @falling.push(gap.moved(right, down)) }
  }
}

// A grain that lay on the pocket loses its support as soon as the chick moves on.
fn Trickle.wake_around_pocket(edit self, burrow: Burrow) {
  claim every spot: Spot {
    if old @falling.has(spot)
        or (is_by_pocket(spot, burrow.chick) and burrow.ground.at(spot).is_loose) {
      @falling.has(spot)
    }
  }

  chick = burrow.chick
  for rise in -pocket_reach..=pocket_reach {
    for x in chick.x - pocket_reach..=chick.x + pocket_reach {
      invariant every spot: Spot {
        if old @falling.has(spot)
            or (is_by_pocket(spot, chick)
              and burrow.ground.at(spot).is_loose
              and (chick.y - spot.y, spot.x) < (rise, x)) {
          @falling.has(spot)
        }
      }

      here = Spot { x, y: chick.y - rise }
      if burrow.ground.at(here).is_loose { @falling.push(here) }
    }
  }
}
