// The feet, for which the bird is named. Each has three long toes in front and one behind. A toe
// has knuckles, a pad under each joint, a row of scales along its top and a long, curved claw.
import math { pi }
import ./brush { Pen }
import ./geometry { Point, mix, toward }
import ./pose { Leg }

// The far leg is in the body's shadow.
pub table Side | edge: Str | skin: Str | pad: Str  | shine: Str | claw: Str {
  near         | "#6b2f10" | "#f2902b" | "#e0712c" | "#ffc562"  | "#33201a"
  far          | "#5a280e" | "#cf7322" | "#b95a22" | "#e9a04a"  | "#33201a"
}

// `fan` is how far out the toe lies when the foot is spread. As in a real bird, each toe has one
// more bone than the last, counting from the hind toe to the outer one.
table Toe | fan: F64 | length: F64 | bones: Int {
  hind    | 0.0      | 5.5         | 1
  inner   | -1.0     | 8.8         | 2
  middle  | 0.0      | 11.0        | 3
  outer   | 1.0      | 9.4         | 4
}

const thigh_length = 7.0
const shank_length = 8.2
const outline = 0.55

// Draws the bare part of the leg, from the hock down. The outline goes under all the rest, so the
// toes join the shank without a seam.
pub fn draw(pen: Pen, hip: Point, leg: Leg, side: Side) {
  shank = [hock_of(hip, leg), leg.ankle]
  toes = Toe.all.map(toe => joints_of(toe, leg))
  for i, joints in toes { draw_claw(pen, joints, sole_side(Toe.all[i]), side) }
  brush.line(pen, shank, 2.7 + outline, side.edge)
  draw_flesh(pen, leg, toes, outline, side.edge, side.edge)
  brush.line(pen, shank, 2.7, side.skin)
  draw_flesh(pen, leg, toes, 0.0, side.skin, side.pad)
  draw_scales(pen, shank[0], shank[1], 2.7, side)
  for joints in toes {
    for i in 1..joints.size {
      draw_scales(pen, joints[i - 1], joints[i], girth(joints, i), side)
    }
  }
}

// The joint that looks like a backward knee.
pub fn hock_of(hip: Point, leg: Leg) -> Point {
  span = (leg.ankle - hip).length().clamp(2.0, thigh_length + shank_length)
  cosine =
    (span.powi(2) + thigh_length.powi(2) - shank_length.powi(2)) / (2.0 * span * thigh_length)
  hip + toward(geometry.angle_of(leg.ankle - hip) + cosine.clamp(-1.0, 1.0).acos(), thigh_length)
}

// The tips of the three front toes.
pub fn toe_tips(leg: Leg) -> List<Point> {
  [Toe.inner, :middle, :outer].map(toe => joints_of(toe, leg)[toe.bones])
}

// The hind toe closes against the others, as a thumb does.
fn sole_side(toe: Toe) -> F64 {
  if toe == :hind { -1.0 } else { 1.0 }
}

fn joints_of(toe: Toe, leg: Leg) -> List<Point> {
  var angle = leg.pitch
    + if toe == :hind { pi - 1.1 * leg.spread - leg.curl } else { toe.fan * leg.spread }
  var joints: List<Point> = [leg.ankle]
  for bone in 0..toe.bones {
    joints.push(joints[bone] + toward(angle, toe.length / F64(toe.bones)))
    angle += 3.0 * leg.curl / F64(toe.bones)
  }

  joints
}

// How thick the bone that ends at this joint is.
fn girth(joints: [Point], joint: Int) -> F64 { mix(2.4, 1.55, F64(joint) / F64(joints.size - 1)) }

fn draw_flesh(pen: Pen, leg: Leg, toes: [List<Point>], extra: F64, skin: Str, pad: Str) {
  for toe, joints in toes {
    for i in 1..joints.size {
      bone = joints[i] - joints[i - 1]
      angle = geometry.angle_of(bone)
      under = joints[i] - bone * 0.3 + toward(angle + pi / 2.0, 0.55 * sole_side(Toe.all[toe]))
      brush.oval(pen, under, 1.25 + extra / 2.0, 0.8 + extra / 2.0, angle, pad)
    }

    for i in 1..joints.size {
      brush.line(pen, joints[i - 1..i + 1], girth(joints, i) + extra, skin)
    }
  }

  brush.dot(pen, leg.ankle, 1.95 + extra / 2.0, skin)
}

fn draw_scales(pen: Pen, from: Point, to: Point, width: F64, side: Side) {
  along = (to - from).normalize_or_zero()
  across = along.perpendicular() * (width / 2.0)
  brush.line(pen, [from.mix(to, 0.3) - across * 0.4, to - across * 0.4], width / 4.0, side.shine)
  count = ((to - from).length() / 1.15).to_int_clamped(1, 12)
  for i in 1..=count {
    middle = from.mix(to, F64(i) / F64(count))
    pull = middle + along * 0.5 - across * 0.3
    brush.curve(pen, middle - across, pull, middle + across * 0.4, 0.14, "rgb(120 50 14 / 0.6)")
  }
}

fn draw_claw(pen: Pen, joints: [Point], sole: F64, side: Side) {
  tip = joints[joints.size - 1]
  angle = geometry.angle_of(tip - joints[joints.size - 2])
  point = tip + toward(angle + 0.36 * sole, 4.0)
  brush.blade(pen, tip, point, 1.25, 0.85 * sole, side.claw)
  brush.blade(pen, tip, tip.mix(point, 0.85), 0.45, 0.9 * sole, "#c9b29c")
}
