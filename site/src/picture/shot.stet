// One camera's view of a climb, with all that moves smoothly from frame to frame.
import ../rules/climb { Climb }
import ../rules/grid
import ./camera { Camera }
import ./geometry { Point, at, easing, mix, point_of }
import ./puppet { Puppet }

// How many cells a lens takes in, and how far above the chick it's aimed.
pub table Lens | across: F64 | down: F64 | headroom: F64 {
  wide         | 118.0       | 122.0     | 17.0
  medium       | 64.0        | 88.0      | 0.0
  close        | 82.0        | 62.0      | 6.0
}

fn Lens.field(self) -> Point { at(@across, @down) }

pub type Shot {
  pub readonly puppet: Puppet,
  pub readonly part_of_tick: F64 = 0.0,
  pub readonly gloom: F64 = 0.0,
  subject: Point,
  field: Point,
}

pub fn Shot.new(climb: Climb, lens: Lens) -> Shot {
  gloom = if climb.is_raining() { 1.0 } else { 0.0 }
  Shot { puppet: Puppet(climb), gloom, subject: subject_of(climb, lens), field: lens.field() }
}

pub fn Shot.follow(edit self, climb: Climb, lens: Lens, part_of_tick: F64, seconds: F64) {
  @part_of_tick = part_of_tick
  @puppet.follow(climb, part_of_tick, seconds)
  @subject = @subject.mix(subject_of(climb, lens), easing(1.8, seconds))
  @field = @field.mix(lens.field(), easing(1.4, seconds))
  @gloom = mix(@gloom, if climb.is_raining() { 1.0 } else { 0.0 }, easing(1.0, seconds))
}

fn subject_of(climb: Climb, lens: Lens) -> Point {
  chick = point_of(climb.burrow.chick)
  if climb.is_out() {
    return at(chick.x, F64(grid.surface_row) - 17.0 - 0.14 * lens.down)
  }

  chick - at(0.0, lens.headroom)
}

pub fn Shot.camera(self, size: Point) -> Camera { Camera(@subject, size, @field) }
