// The rules move the chick a whole cell at a time. A puppet follows a climb, and smooths that into
// something alive. Nothing here has any effect on the climb.
import browser
import math { pi }
import ../rules/climb { Climb, hatching_ticks, kick_ticks }
import ../rules/climb_log { ticks_per_second }
import ../rules/course { daylight_row }
import ./brush { Pen }
import ./geometry { Point, at, easing, mix, point_of, progress }
import ./pose { Pose }

pub const shell_bursts = F64(hatching_ticks) * 0.6

// The seconds after surfacing at which the chick starts to shake itself, stops, and takes off. It
// has to be in the air before Sione says that it flies.
const shake_begins = 2.3
const shake_ends = 4.3
const takes_off = 4.7

const reclining = -1.38

pub type Puppet {
  pub readonly place: Point,
  pub readonly pose: Pose = pose.resting(reclining, 0.0),
  pub readonly aim: F64 = reclining,
  pub readonly seconds: F64 = 0.0,

  // This is 1 to face right and -1 to face left, and passes between them as the chick rolls over.
  facing: F64 = 1.0,
}

pub fn Puppet.new(climb: Climb) -> Puppet {
  var puppet = Puppet { place: point_of(climb.burrow.chick) }
  puppet.follow(climb, 0.0, 2.0)
  puppet
}

pub fn Puppet.follow(edit self, climb: Climb, part_of_tick: F64, seconds: F64) {
  @seconds += seconds
  @turn(climb, seconds)
  ticks = F64(climb.activity_ticks()) + part_of_tick
  flown = if climb.is_out() {
    (ticks / F64(ticks_per_second) - takes_off).clamp(0.0, 9.0)
  } else {
    0.0
  }

  flight = at(@facing * (14.0 + 7.0 * flown), -15.0) * flown
  @place = @place.mix(point_of(climb.burrow.chick) + flight, easing(9.0, seconds))
  @pose += (@wanted_pose(climb, ticks) - @pose) * easing(32.0, seconds)
}

fn Puppet.turn(edit self, climb: Climb, seconds: F64) {
  heading = point_of(climb.heading)
  aim = if climb.activity is :kicking(_) { aim_for(heading) } else { reclining }
  @aim = mix(@aim, aim, easing(5.0, seconds))
  @facing = mix(@facing, if climb.faces_left { -1.0 } else { 1.0 }, easing(14.0, seconds))
}

// A kick rakes downward, so going sideways it has to be aimed a little high.
fn aim_for(heading: Point) -> F64 {
  angle = heading.y.atan2(heading.x.abs())
  angle - 0.35 * angle.cos()
}

fn Puppet.wanted_pose(self, climb: Climb, ticks: F64) -> Pose {
  wanted = match climb.activity {
    :hatching | :resting => pose.resting(@aim, @seconds)
    :kicking(kick) => {
      // There's little left to tread on in the last few rows, so the wings help.
      exposure = progress(F64(climb.burrow.chick.y - daylight_row), 16.0, 10.0)
      pose.kicking(@aim, kick.foot, ticks / F64(kick_ticks)).fluttering(exposure, @seconds)
    }
    :yawning(yawn) => pose.yawning(@aim, yawn, ticks / F64(yawn.ticks))
    :dozing => pose.dozing(@aim, @seconds)
    :out(_) => leaving(ticks / F64(ticks_per_second))
  }

  is_blinking = @seconds.floor_mod(3.7) > 3.56
  if is_blinking { Pose { ..wanted, eye_open: 0.0 } } else { wanted }
}

fn leaving(seconds: F64) -> Pose {
  if seconds < 1.6 or seconds > takes_off { return pose.flying(seconds) }
  vigor = (pi * progress(seconds, shake_begins, shake_ends)).sin()
  pose.standing(vigor * (seconds * 30.0).sin(), 1.4 * vigor)
}

// Where a point of the pose is in the ground.
pub fn Puppet.locate(self, point: Point) -> Point { @place + at(point.x * @facing, point.y) }

pub fn Puppet.in_place(self, pen: Pen, draw: fn()) {
  brush.placed(pen, @place, 0.0, () => {
    // A chick that's rolling over is never flat.
    pen.scale(max(@facing.abs(), 0.55).copysign(@facing), 1)
    draw()
  })
}
