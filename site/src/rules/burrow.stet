// The chick in its ground. Everything that moves a grain or the chick goes through this file, so
// the rules on Burrow hold whatever the rest of the page gets up to.
import ./course { Course, chick_radius, has_room, is_way_up }
import ./grid { Spot }
import ./ground { Change, Grain, Ground, holds_the_same }

// A grain that the chick has moved.
pub data Toss { from: Spot, to: Spot }

// Each cell that has changed is one that a grain was tossed from, or to.
pub spec fn accounts_for(tosses: [Toss], before: Ground, after: Ground) -> Bool {
  every spot: Spot {
    after.at(spot) == before.at(spot) or any toss in tosses {
      spot == if after.at(spot) == :air { toss.from } else { toss.to }
    }
  }
}

pub type Burrow {
  pub readonly ground: Ground,
  pub readonly course: Course,
  pub readonly chick: Spot,
  pub readonly way_up: ProofOnly<List<Spot>>,
}
  // The pocket never crushes the chick.
  claim every spot: Spot { not covers(@chick, spot) or @ground.at(spot) == :air }
  // There's always a way up, and `wriggle` never refuses a step of it.
  claim is_way_up(@course.obstacles, @way_up, @chick)

pub fn covers(chick: Spot, spot: Spot) -> Bool {
  // The chick needs 6 cm all around, which is 18 cells.
  claim result == (spot.distance_squared(chick) <= 18 * 18)

  spot.is_within(chick_radius, chick)
}

// The ground is laid around the egg, so whatever `grains` has there is left out.
pub fn Burrow.new(take course: Course, take grains: List<Grain>, take shades: List<u8>) -> Burrow {
  require grains.size == grid.width * grid.height and shades.size == grains.size
  claim if every grain in grains { not grain.is_loose } {
    every spot: Spot { not result.ground.at(spot).is_loose }
  }

  for spot in cells_under(grid.egg) { grains[spot.index()] = :air }
  Burrow {
    ground: Ground(grains, shades),
    chick: grid.egg,
    way_up: proof_only(course.lane),
    course,
  }
}

fn cells_under(chick: Spot) -> List<Spot> {
  claim every spot: Spot { result.has(spot) == covers(chick, spot) }

  var cells = List<Spot>()
  for y in chick.y - chick_radius..=chick.y + chick_radius {
    for x in chick.x - chick_radius..=chick.x + chick_radius {
      invariant every spot: Spot {
        cells.has(spot) == (covers(chick, spot) and (spot.y, spot.x) < (y, x))
      }

      if covers(chick, Spot { x, y }) { cells.push(Spot { x, y }) }
    }
  }

  cells
}

// Moves the chick by one cell, and returns the grains that it moved to do so. Each grain in its way
// goes to the opposite cell, which it has just left, so there's always room for all of them.
pub fn Burrow.wriggle(edit self, to: Spot) -> List<Toss>? {
  claim (result is not none) == (old @chick.touches(to) and has_room(@course.obstacles, to))
  claim @chick == if result is none { old @chick } else { to }
  claim identical(@course, old @course)
  claim holds_the_same(old @ground, @ground)
  claim accounts_for(result else [], old @ground, @ground)

  if not @chick.touches(to) or not has_room(@course.obstacles, to) { return none }
  tosses = trade_places(edit @ground, @chick, to)
  @chick = to
  @way_up = proof_only(@way_up + [to])
  tosses
}

fn trade_places(edit ground: Ground, from: Spot, to: Spot) -> List<Toss> {
  proved require course.is_in_bounds(from) and course.is_in_bounds(to)
  proved require every spot: Spot { not covers(from, spot) or ground.at(spot) == :air }
  claim every spot: Spot { not covers(to, spot) or ground.at(spot) == :air }
  claim holds_the_same(old ground, ground)
  claim accounts_for(result, old ground, ground)

  spec before = ground
  var tosses = List<Toss>()
  cells = cells_under(to)
  for done, ahead in cells {
    invariant every i in 0..done { ground.at(cells[i]) == :air }
    invariant every spot: Spot {
      if covers(to, spot) and before.at(spot) == :air { ground.at(spot) == :air }
    }

    // A grain that's still in the way still has somewhere to go.
    invariant every a: Spot {
      every b: Spot {
        if are_opposite(a, b, from, to) and covers(to, a) and before.at(b) == :air {
          ground.at(a) == :air or ground.at(b) == :air
        }
      }
    }

    if ground.at(ahead) == :air { continue }
    behind = Spot { x: from.x + to.x - ahead.x, y: from.y + to.y - ahead.y }
    proof opposites_trade_pockets(ahead, behind, from, to)
    ground.swap(ahead, behind)
    tosses.push(Toss { from: ahead, to: behind })
  }

  tosses
}

spec fn are_opposite(a: Spot, b: Spot, from: Spot, to: Spot) -> Bool {
  a.x + b.x == from.x + to.x and a.y + b.y == from.y + to.y
}

proof fn opposites_trade_pockets(a: Spot, b: Spot, from: Spot, to: Spot) {
  require are_opposite(a, b, from, to)
  claim covers(from, b) == covers(to, a) and covers(to, b) == covers(from, a)

  // A half turn about the step's midpoint swaps the two pockets, and keeps every distance.
  prove b.distance_squared(from) == a.distance_squared(to)

  // The same goes for the other pocket.
  prove b.distance_squared(to) == a.distance_squared(from)
}

pub spec fn Burrow.unrest(self) -> Int { @ground.unrest(@chick.x) }

pub fn Burrow.is_vacant(self, spot: Spot) -> Bool {
  @ground.at(spot) == :air and not covers(@chick, spot)
}

// Moves a grain into some air, unless the chick is there.
pub fn Burrow.shift(edit self, from: Spot, to: Spot) -> Bool {
  claim holds_the_same(old @ground, @ground)
  claim @chick == old @chick and identical(@course, old @course)

  if not @ground.at(from).can_move() or not @is_vacant(to) { return false }
  @ground.swap(from, to)
  true
}

pub fn Burrow.apply(edit self, change: Change, spot: Spot) {
  claim holds_the_same(old @ground, @ground)
  claim @chick == old @chick and identical(@course, old @course)

  @ground.apply(change, spot)
}
