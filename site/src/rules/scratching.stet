// The pocket is a little larger than the chick. At each step the chick scratches at the ceiling and
// treads the grains in behind it, so that this spare air comes along too.
import ./burrow { Burrow, Toss, accounts_for }
import ./chance
import ./course { chick_radius, has_room }
import ./grid { Spot }
import ./ground { holds_the_same }

// How far from the chick's middle its claws can get.
const reach = chick_radius + 7

// The cells that the claws can get to, as offsets from the chick's middle.
const rim = rim_offsets()

fn rim_offsets() -> List<Spot> {
  middle = Spot { x: 0, y: 0 }
  var offsets = List<Spot>()
  for y in -reach..=reach {
    for x in -reach..=reach { offsets.push(Spot { x, y }) }
  }

  offsets.filter(it => it.is_within(reach, middle) and not it.is_within(chick_radius, middle))
}

// Takes one step, and returns every grain that was moved. That's none if the step was refused.
pub fn dig(edit burrow: Burrow, to: Spot) -> List<Toss> {
  claim holds_the_same(old burrow.ground, burrow.ground)
  claim accounts_for(result, old burrow.ground, burrow.ground)
  claim burrow.chick.touches(old burrow.chick)
  spec fits = old burrow.chick.touches(to) and has_room(old burrow.course.obstacles, to)
  claim burrow.chick == if fits { to } else { old burrow.chick }
  claim identical(burrow.course, old burrow.course)

  step = to.moved(-burrow.chick.x, -burrow.chick.y)
  var tosses = burrow.wriggle(to) else return []
  for toss in scratches(burrow, step, tosses) {
    if burrow.shift(toss.from, toss.to) { tosses.push(toss) }
  }

  tosses
}

// Pairs the grains that are most in the way with the air that's least use. It leaves alone those
// that this step has already `trodden`, so that none is counted twice.
fn scratches(burrow: Burrow, step: Spot, trodden: [Toss]) -> List<Toss> {
  underfoot = Set.of(trodden.map(toss => toss.to.index()))
  var ceiling = List<(Int, Spot)>(), floor = List<(Int, Spot)>()
  for offset in rim {
    spot = burrow.chick.moved(offset.x, offset.y)
    grain = burrow.ground.at(spot)
    rank = remoteness(offset, step.x) + chance.below(50, spot.x / 2, spot.y / 2)
    is_behind = offset.x * step.x + offset.y * step.y <= 0
    if grain == :air and (is_behind or offset.y > 0) { floor.push((rank, spot)) }
    if grain.can_move() and not underfoot.has(spot.index()) { ceiling.push((rank, spot)) }
  }

  ceiling.sort_by(it => it.0)
  floor.sort_by(it => -it.0)
  var tosses = List<Toss>()
  for i in 0..min(ceiling.size, floor.size) {
    if ceiling[i].0 >= min(floor[i].0, widest_pocket * widest_pocket) { break }
    tosses.push(Toss { from: ceiling[i].1, to: floor[i].1 })
  }

  tosses
}

// The chick gathers air from the hollows that it passes, until its pocket has this radius.
const widest_pocket = chick_radius + 4

// The square of the distance from the middle of the pocket that the chick would like, which is
// above it and to the side that it's going.
fn remoteness(offset: Spot, lean: Int) -> Int { offset.distance_squared(Spot { x: lean, y: -3 }) }
