// How the chick holds itself. Everything here is measured from the middle of its pocket, for a
// chick that faces right. Poses are vectors, so any two can be blended.
import math { pi, tau }
import ../rules/climb_log { Foot, Yawn }
import ./geometry { Point, at, mix, progress, smooth, toward }

// The middle toe leaves the `ankle` at the angle `pitch`. The others fan out from it by `spread`,
// and each joint of a toe bends by `curl`.
pub data Leg { ankle: Point, pitch: F64, spread: F64, curl: F64 }
pub Leg is vector

pub data Pose {
  body: Point,
  recline: F64,
  hip: Point,
  head: Point,
  head_tilt: F64,
  left: Leg,
  right: Leg,
  eye_open: F64 = 1.0,
  gape: F64 = 0.0,
  wing_lift: F64 = 0.0,
  wing_span: F64 = 0.0,
  fluff: F64 = 0.0,
}

pub Pose is vector

pub fn Pose.leg(self, foot: Foot) -> Leg {
  if foot == :left { @left } else { @right }
}

// A leg's position, with its angles measured from the way that the chick is going.
data Reach { length: F64, swing: F64, pitch: F64, spread: F64, curl: F64 }
Reach is vector

// One foot's whole cycle, which lasts for its own kick and then the other foot's. It's cocked,
// thrust out with the toes spread, raked across the ceiling, clenched to tread, and drawn in again.
const kick_cycle: List<(F64, Reach)> = [
  (0.0, Reach { length: 14.0, swing: -0.15, pitch: -0.3, spread: 0.35, curl: 0.16 }),
  (0.16, Reach { length: 20.5, swing: -0.25, pitch: -0.35, spread: 0.68, curl: -0.05 }),
  (0.38, Reach { length: 18.5, swing: 0.3, pitch: 0.3, spread: 0.55, curl: 0.24 }),
  (0.58, Reach { length: 13.5, swing: 0.7, pitch: 0.7, spread: 0.36, curl: 0.45 }),
  (0.8, Reach { length: 12.5, swing: 0.45, pitch: 0.25, spread: 0.34, curl: 0.3 }),
  (1.0, Reach { length: 14.0, swing: -0.15, pitch: -0.3, spread: 0.35, curl: 0.16 }),
]

fn reach_at(part_of_cycle: F64) -> Reach {
  next = kick_cycle.find_where(key => key.0 > part_of_cycle) else (kick_cycle.size - 1)
  ((from_time, from), (to_time, to)) = (kick_cycle[next - 1], kick_cycle[next])
  from + (to - from) * smooth(progress(part_of_cycle, from_time, to_time))
}

// The chick goes feet first. It lies on its back to dig upward, leans back as if in a deck chair to
// dig sideways, and stands to dig down.
fn feet_first(aim: F64, left: Reach, right: Reach) -> Pose {
  (lying, standing) = (progress(aim, 0.0, -pi / 2.0), progress(aim, 0.0, pi / 2.0))
  body = at(-5.5, 6.0) + at(5.5, 2.2) * lying + at(3.5, -11.0) * standing
  Pose {
    body,
    recline: -1.6 - 0.9 * lying + 1.5 * standing,
    hip: body + toward(aim + 0.25 * lying, 6.0),
    head: body + toward(-1.95 - 0.62 * lying + 1.0 * standing, 11.4),
    head_tilt: -0.2 - 0.45 * lying + 0.3 * standing,
    left: leg_from(body, aim, left),
    right: leg_from(body, aim, right),
  }
}

fn leg_from(body: Point, aim: F64, reach: Reach) -> Leg {
  ankle = body + toward(aim + reach.swing, reach.length)
  Leg { ankle, pitch: aim + reach.pitch, spread: reach.spread, curl: reach.curl }
}

pub fn kicking(aim: F64, foot: Foot, part: F64) -> Pose {
  (busy, other) = (reach_at(part / 2.0), reach_at(0.5 + part / 2.0))
  var pose = if foot == :left { feet_first(aim, busy, other) } else { feet_first(aim, other, busy) }
  strain = (part * pi).sin()
  pose.body -= toward(aim, 0.7 * strain)
  pose.head += toward(aim, 0.8 * strain)
  Pose { ..pose, eye_open: 1.0 - 0.3 * strain, wing_lift: 0.2 * strain }
}

// Even at rest, it can't leave its toes alone.
pub fn resting(aim: F64, seconds: F64) -> Pose {
  feet_first(aim, idle_reach(0.42, seconds * 1.7), idle_reach(-0.22, seconds * 1.3 + 2.0))
}

fn idle_reach(swing: F64, beat: F64) -> Reach {
  flex = beat.sin()
  Reach {
    length: 16.0 + 0.7 * flex,
    swing,
    pitch: 1.3 * swing - 0.15 + 0.1 * beat.cos(),
    spread: 0.5 + 0.1 * flex,
    curl: 0.12 - 0.1 * flex,
  }
}

// A yawn goes all the way to the toes. Halfway through, the beak is open by just the yawn's angle.
pub fn yawning(aim: F64, yawn: Yawn, part: F64) -> Pose {
  depth = smooth(progress(part, 0.0, 0.4)) * smooth(progress(part, 1.0, 0.72))
  tremble = 0.04 * depth * (part * 60.0).sin()
  stretch = Reach { length: 3.5, swing: 0.0, pitch: tremble, spread: 0.26, curl: -0.22 } * depth
  pose = feet_first(aim, idle_reach(0.5, 0.0) + stretch, idle_reach(-0.1, 0.0) + stretch)
  Pose {
    ..pose,
    head_tilt: pose.head_tilt - 0.3 * depth,
    gape: F64(yawn.degrees).to_radians() * depth,
    eye_open: 1.0 - smooth(progress(part, 0.0, 0.25)),
    wing_lift: 0.5 * depth,
    fluff: 0.5 * depth,
  }
}

// It breathes slowly, and every few seconds one foot digs a little in its dreams.
pub fn dozing(aim: F64, seconds: F64) -> Pose {
  breath = (seconds * tau / 3.4).sin()
  twitch = max((seconds * 1.1).sin() - 0.9, 0.0) * 10.0 * (seconds * 22.0).sin()
  left = Reach { length: 13.5, swing: 0.5, pitch: 0.45, spread: 0.36, curl: 0.33 - 0.2 * twitch }
  right = Reach { length: 16.0 + 0.4 * breath, swing: 0.0, pitch: -0.1, spread: 0.4, curl: 0.28 }
  pose = feet_first(aim, left, right)
  Pose {
    ..pose,
    head: pose.head + at(0.3, 1.5 - 0.3 * breath),
    head_tilt: 0.1,
    eye_open: 0.0,
    fluff: 0.35 + 0.3 * breath,
  }
}

// `shake` runs from -1 to 1 as it throws itself from side to side.
pub fn standing(shake: F64, fluff: F64) -> Pose {
  Pose {
    body: at(1.6 * shake, 0.0),
    recline: -0.15 + 0.45 * shake,
    hip: at(0.0, 6.0),
    head: at(6.5 - 3.5 * shake, -9.5),
    head_tilt: -0.15 - 0.6 * shake,
    left: Leg { ankle: at(-2.0, 18.0), pitch: 0.0, spread: 0.2, curl: 0.0 },
    right: Leg { ankle: at(4.5, 17.3), pitch: -0.03, spread: 0.17, curl: 0.0 },
    wing_lift: 0.7 * fluff,
    fluff,
  }
}

// The feet come too, trailing behind.
pub fn flying(seconds: F64) -> Pose {
  beat = (seconds * tau * 3.2).sin()
  Pose {
    ..standing(0.0, 0.0),
    body: at(0.0, beat),
    head: at(9.5, -6.0),
    left: Leg { ankle: at(-7.0, 16.0 - beat), pitch: 1.9, spread: 0.42, curl: 0.18 },
    right: Leg { ankle: at(0.0, 17.5 - beat), pitch: 1.3, spread: 0.42, curl: 0.18 },
    wing_lift: 0.6 + 1.3 * beat,
    wing_span: 1.0,
  }
}

pub fn Pose.fluttering(self, amount: F64, seconds: F64) -> Pose {
  Pose {
    ..self,
    wing_span: 0.7 * amount,
    wing_lift: @wing_lift + 0.7 * amount * flying(seconds).wing_lift,
  }
}

test "a yawn is drawn as wide as it's measured" {
  widest = yawning(-1.0, Yawn { degrees: 60, ticks: 50 }, 0.5)
  expect widest.gape.to_degrees().is_near(60.0, 0.001) and widest.eye_open == 0.0
}

test "the foot that's credited with a kick is the one that reaches the ceiling" {
  foot = each(Foot.all)
  pose = kicking(-pi / 2.0, foot, 0.32)
  expect pose.leg(foot).ankle.y == min(pose.left.ankle.y, pose.right.ankle.y)
}
