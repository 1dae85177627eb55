// Paints the chick in a pose.
import math { pi, tau }
import ../rules/chance
import ./brush { Pen }
import ./feet { Side }
import ./geometry { Point, at, toward }
import ./pose { Leg, Pose }

const body_radius = 8.8
const head_radius = 5.7

const shadow = "#40261a"
const plumage = "#7b4d2e"
const buff = "#b9854f"

pub fn draw(pen: Pen, pose: Pose) {
  if pose.wing_span > 0.1 {
    draw_wing(pen, Pose { ..pose, wing_lift: pose.wing_lift + 0.5 })
  }

  draw_leg(pen, pose, pose.right, :far)
  draw_body(pen, pose)
  draw_leg(pen, pose, pose.left, :near)
  draw_wing(pen, pose)
  brush.placed(pen, pose.head, pose.head_tilt, () => draw_head(pen, pose))
}

// Where the two halves of the beak meet.
pub fn beak_hinge(pose: Pose) -> Point { pose.head + toward(pose.head_tilt, head_radius - 1.2) }

fn draw_leg(pen: Pen, pose: Pose, leg: Leg, side: Side) {
  feet.draw(pen, pose.hip, leg, side)
  hock = feet.hock_of(pose.hip, leg)
  color = if side == :near { "#946137" } else { "#573521" }
  for i in reverse 0..3 {
    draw_down(pen, pose.hip.mix(hock, 0.1 + 0.33 * F64(i)), 3.2 - 0.75 * F64(i), 0.7, color)
  }
}

// A ball of down, whose tufts stand out from it by `tuft`.
fn draw_down(pen: Pen, center: Point, radius: F64, tuft: F64, color: Str) {
  count = 2 * (radius * 4.5).to_int_clamped(4, 60)
  corners = List.filled_by(count, i => {
    length = if i % 2 == 0 { 0.0 } else { tuft * (0.5 + 0.7 * chance.fraction(i, count)) }
    center + toward(tau * (F64(i) - 0.8 * length) / F64(count), radius + length)
  })

  brush.shape(pen, corners, color)
  brush.stroke(pen, 0.3, color)
}

fn draw_body(pen: Pen, pose: Pose) {
  (radius, tuft) = (body_radius + 0.6 * pose.fluff, 0.8 + 1.5 * pose.fluff)
  brush.placed(pen, pose.body, pose.recline, () => {
    for i in -1..=1 {
      brush.blade(pen, at(-7.0, 0.0), toward(pi + 0.1 + 0.16 * F64(i), 12.4), 2.0, 0.4, shadow)
    }

    draw_down(pen, at(0.0, 0.0), radius + 0.35, tuft, shadow)
    draw_down(pen, at(0.0, 0.0), radius, tuft, plumage)
    draw_down(pen, at(2.0, 2.0), radius - 3.2, tuft, "#9c693c")
    draw_down(pen, at(3.6, 2.4), radius - 5.2, tuft, buff)
    for i in 0..26 {
      root = toward(F64(i) * 2.4, 1.55 * F64(i).sqrt())
      brush.blade(pen, root, root + at(-1.7, 0.5), 0.25, 0.3, "rgb(60 34 20 / 0.35)")
    }
  })
}

// A megapode hatches with its flight feathers already grown, and barred with buff.
fn draw_wing(pen: Pen, pose: Pose) {
  shoulder = pose.body + toward(pose.recline - 0.75, 4.2)
  brush.placed(pen, shoulder, pose.recline + pi - 0.25 + pose.wing_lift, () => {
    for i in reverse 0..6 {
      length = (11.0 + 13.0 * pose.wing_span) * (1.0 - 0.07 * F64(i))
      tip = toward(0.12 - F64(i) * (0.1 + 0.08 * pose.wing_span), length)
      width = 2.4 + 2.0 * pose.wing_span
      brush.blade(pen, at(0.0, 0.0), tip, width + 0.5, -0.8, shadow)
      brush.blade(pen, at(0.0, 0.0), tip * 0.96, width, -0.8, "#603a23")
      for part in [0.55, 0.68, 0.8] { brush.oval(pen, tip * part, 0.25, width / 4.0, 0.0, buff) }
    }

    draw_down(pen, at(1.4, -0.3), 2.9, 0.7, "#6d4328")
  })
}

fn draw_head(pen: Pen, pose: Pose) {
  tuft = 0.5 + 1.1 * pose.fluff
  for i in -1..=1 {
    brush.blade(pen, at(-0.5, -4.5), toward(-1.8 + 0.24 * F64(i), 8.6 + tuft), 0.9, -0.6, shadow)
  }

  draw_down(pen, at(0.0, 0.0), head_radius + 0.3, tuft, shadow)
  draw_down(pen, at(0.0, 0.0), head_radius, tuft, "#875633")
  draw_down(pen, at(1.5, 1.0), 3.7, 0.5, "#d3a366")
  brush.oval(pen, at(0.6, 2.3), 1.5, 1.0, 0.0, "rgb(230 110 80 / 0.5)")
  draw_beak(pen, pose.gape)
  draw_eye(pen, at(1.6, -0.8), pose.eye_open)
}

fn draw_beak(pen: Pen, gape: F64) {
  hinge = at(head_radius - 1.2, 0.0)
  brush.shape(
    pen,
    [hinge, hinge + toward(-gape / 2.0, 4.6), hinge + toward(gape / 2.0, 4.3)],
    "#c2505a",
  )
  brush.placed(pen, hinge, gape / 2.0, () => {
    brush.blade(pen, at(0.0, 0.6), at(5.0, 0.0), 1.2, -0.3, "#e0a545")
  })

  brush.placed(pen, hinge, -gape / 2.0, () => {
    brush.blade(pen, at(0.0, -0.7), at(5.6, 0.15), 1.6, 0.5, "#573822")
    brush.oval(pen, at(1.5, -0.95), 0.4, 0.18, 0.1, "#231410")
  })
}

fn draw_eye(pen: Pen, center: Point, open: F64) {
  if open < 0.3 {
    corner = at(1.5, 0.0)
    return brush.curve(
      pen,
      center - corner,
      center + at(0.0, 1.5),
      center + corner,
      0.45,
      "#24140e",
    )
  }

  brush.oval(pen, center, 1.95, 2.05 * open, 0.0, "#f3d9a6")
  brush.oval(pen, center, 1.6, 1.7 * open, 0.0, "#1c100c")
  brush.dot(pen, center + at(0.55, -0.6 * open), 0.52, "#fff")
  brush.dot(pen, center + at(-0.5, 0.6 * open), 0.22, "#d9c3b0")
}
