import ./burrow { Burrow }
import ./chance
import ./climb { Climb }
import ./course { Course, Kind, Lump, Obstacle }
import ./grid { Spot }
import ./ground { Grain, Ground }
import ./guide { Guide }
import ./steering

const cells = grid.width * grid.height

fn spot_at(index: Int) -> Spot { Spot { x: index % grid.width, y: index / grid.width } }

fn grains_of(grain_at: fn(Spot) -> Grain) -> List<Grain> {
  List.filled_by(cells, i => grain_at(spot_at(i)))
}

// Each grain's shade is the column that it started in.
fn shades() -> List<u8> { List.filled_by(cells, i => u8.wrap(i % grid.width)) }

pub fn ground_of(grain_at: fn(Spot) -> Grain) -> Ground { Ground(grains_of(grain_at), shades()) }

pub fn burrow_of(obstacles: [Obstacle], grain_at: fn(Spot) -> Grain) -> Burrow {
  Burrow(Course([], obstacles), grains_of(grain_at), shades())
}

pub fn pumice_at(x: Int, y: Int, radius: Int) -> Obstacle {
  Obstacle { kind: :pumice, lumps: [Lump { center: Spot { x, y }, radius }] }
}

pub fn kind_at(laid_out: Course, chick: Spot) -> Kind? {
  laid_out.obstacles[try laid_out.obstacle_at(chick)].kind
}

pub fn is_uncrushed(burrow: Burrow) -> Bool {
  for down in -18..=18 {
    for right in -18..=18 {
      is_inside = right * right + down * down <= 18 * 18
      if is_inside and burrow.ground.at(burrow.chick.moved(right, down)) != :air { return false }
    }
  }

  true
}

// Every grain in the top `rows` that has air right under it.
fn over_air(ground: Ground, rows: Int) -> List<Spot> {
  var found = List<Spot>()
  for y in 0..rows {
    for x in 0..grid.width {
      spot = Spot { x, y }
      if ground.at(spot.moved(0, 1)) == :air and ground.at(spot) != :air { found.push(spot) }
    }
  }

  found
}

pub fn loose_over_air(ground: Ground) -> List<Spot> {
  over_air(ground, grid.height).filter(spot => ground.at(spot).is_loose)
}

// No ground is laid as high as this, so even a packed grain up here is the roof of nothing.
pub fn in_the_sky(ground: Ground) -> List<Spot> { over_air(ground, grid.surface_row - 3) }

// The packed grains in the top 10 cm that no chain of touching grains joins to the deep ground.
pub fn adrift(ground: Ground) -> List<Spot> {
  deep = grid.surface_row + 50
  var is_joined = List.filled(deep * grid.width, false)
  var edge = List.filled_by(grid.width, x => Spot { x, y: deep })
  while edge.pop() is some(spot) {
    for (right, down) in grid.steps {
      next = spot.moved(right, down)
      if not next.is_on_grid() or next.y >= deep or ground.at(next) == :air { continue }
      if not replace(edit is_joined[next.index()], true) { edge.push(next) }
    }
  }

  top = List.filled_by((grid.surface_row + 30) * grid.width, spot_at)
  top.filter(it => ground.at(it) is :ash | :damp and not is_joined[it.index()])
}

pub type Errands = List<u16> where it.size <= 6

// A viewer points at each place for up to 30 seconds, and then holds still for up to 10.
pub fn lures_for(errands: [u16]) -> List<Spot?> {
  errands.flat_map(errand => {
    List.filled(chance.below(900, errand, 3), some(place_of(errand)))
      + List<Spot?>.filled(chance.below(300, errand, 4), none)
  })
}

// Once the lures have run out, the chick follows the guide.
pub fn coaxed_or_guided(ours: Climb, lures: [Spot?], ways: Guide) -> Spot? {
  if ours.tick < lures.size { return lures[ours.tick] }
  steering.lure_toward(ours.burrow.chick, try ways.next_step(ours.burrow.chick))
}

// Generated numbers are mostly small, so this scatters them all over the ground.
pub fn place_of(errand: u16) -> Spot {
  Spot { x: chance.below(grid.width, errand, 1), y: chance.below(grid.egg.y, errand, 2) }
}
