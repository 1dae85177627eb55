// Paints all that's above the ground: the morning, the volcano, the palms and the commentators'
// hide.
import browser
import math { pi }
import ../rules/chance
import ../rules/grid
import ../rules/venue { Venue }
import ./brush { Pen }
import ./geometry { Point, at, toward }

const horizon = F64(grid.surface_row)
const sky_width = F64(grid.width)

// `top` is the highest row in shot, and `gloom` runs from 0 in sunshine to 1 in a shower.
pub fn draw(pen: Pen, venue: Venue, top: F64, seconds: F64, gloom: F64) {
  morning = pen.create_linear_gradient(0, 0, 0, horizon)
  morning.add_color_stop(0, "#6fb4dc")
  morning.add_color_stop(0.65, "#c4e3e6")
  morning.add_color_stop(1, "#ffe7bd")
  pen.fill_style = morning
  fill_down_to(pen, top, horizon + 3.0)
  for radius in [8.0, 12.0, 18.0, 27.0] {
    brush.dot(pen, at(196.0, 58.0), radius, "rgb(255 250 220 / {60.0 / (radius * radius)})")
  }

  draw_volcano(pen, seconds)
  draw_distance(pen, venue)
  for x in [22.0, 58.0, 236.0, 281.0] { draw_palm(pen, x, seconds) }
  draw_hide(pen, at(150.0, horizon - 1.0))
  for i in 0..venue.roots * 2 {
    draw_fronds(pen, at(chance.fraction(i, 5) * sky_width, horizon + 2.0), 11.0, 0.36, seconds)
  }

  if gloom > 0.01 { draw_shower(pen, top, seconds, gloom) }
}

fn fill_down_to(pen: Pen, top: F64, bottom: F64) {
  start = min(top, 0.0) - 1.0
  pen.fill_rect(-1, start, sky_width + 2.0, bottom - start)
}

fn draw_volcano(pen: Pen, seconds: F64) {
  for i in 0..9 {
    age = (F64(i) / 9.0 + seconds / 50.0).floor_mod(1.0)
    puff = at(104.0 + 46.0 * age * age + 2.0 * F64(i * 5).sin(), 57.0 - 38.0 * age)
    brush.dot(pen, puff, 3.0 + 9.0 * age, "rgb(255 255 255 / {0.5 * (1.0 - age)})")
  }

  pen.fill_style = "#9aa6bd"
  pen.fill(Path2D("M10 103 Q75 88 96 56 L102 58 L107 56.5 L112 57 Q135 88 210 103Z"))
  pen.fill_style = "#8794b0"
  pen.fill(Path2D("M10 103 Q75 88 96 56 L102 58 L98 70 L102 68 Q98 90 80 103Z"))
}

fn draw_distance(pen: Pen, venue: Venue) {
  if venue == :black_beach {
    brush.line(pen, [at(0.0, horizon - 5.0), at(sky_width, horizon - 5.0)], 10.0, "#4fa3b8")
    for i in 0..24 {
      crest = at(chance.fraction(i, 1) * sky_width, horizon - 3.0 - 6.0 * chance.fraction(i, 2))
      brush.line(pen, [crest, crest + at(5.0, 0.0)], 0.3, "#dff4f4")
    }
  } else {
    for i in 0..44 {
      color = if i % 3 == 0 { "#6b9c7d" } else { "#7fad88" }
      brush.dot(pen, at(F64(i) * 7.0, horizon - 3.0), 4.0 + 5.0 * chance.fraction(i, 3), color)
    }
  }

  // This is the far side of the hole that the chick will leave, with the sun on it.
  bank = pen.create_linear_gradient(0, horizon, 0, horizon + 40.0)
  bank.add_color_stop(0, "#c9b09a")
  bank.add_color_stop(0.5, "rgb(232 196 150 / 0.7)")
  bank.add_color_stop(1, "rgb(232 196 150 / 0)")
  pen.fill_style = bank
  pen.fill_rect(-1, horizon - 2.0, sky_width + 2.0, 42)
}

fn draw_palm(pen: Pen, x: F64, seconds: F64) {
  crown = at(x + 9.0 * x.sin(), horizon - 40.0 + 7.0 * x.cos())
  brush.curve(pen, at(x, horizon), at(x, horizon - 24.0), crown, 2.0, "#8a7358")
  draw_fronds(pen, crown, 17.0, 0.66, seconds)
}

fn draw_fronds(pen: Pen, base: Point, length: F64, spacing: F64, seconds: F64) {
  for i in -3..=3 {
    angle = -pi / 2.0 + F64(i) * spacing + 0.05 * (seconds + base.x).sin()
    color = if i % 2 == 0 { "#3f7f55" } else { "#559a60" }
    brush.blade(
      pen,
      base,
      base + toward(angle, length),
      length / 8.0,
      F64(i) * length / 10.0,
      color,
    )
  }
}

// They've been in there since before dawn.
fn draw_hide(pen: Pen, base: Point) {
  brush.placed(pen, base, 0.0, () => {
    brush.line(pen, [at(-7.0, 0.0), at(-6.0, -8.0), at(6.0, -8.0), at(7.0, 0.0)], 0.8, "#77634c")
    brush.shape(pen, [at(-8.0, -6.0), at(8.0, -6.0), at(8.0, -17.0), at(-8.0, -17.0)], "#a08a63")
    brush.shape(pen, [at(-6.0, -10.0), at(6.0, -10.0), at(6.0, -15.5), at(-6.0, -15.5)], "#40342e")
    brush.dot(pen, at(-2.6, -12.6), 1.9, "#e6e2e6")
    brush.dot(pen, at(-2.4, -11.7), 1.6, "#eec3a4")
    brush.dot(pen, at(2.4, -11.9), 1.9, "#b07a52")
    brush.line(pen, [at(0.9, -10.0), at(3.9, -10.0), at(4.2, -7.0)], 1.0, "#d9604c")
    brush.shape(pen, [at(-11.0, -16.5), at(11.0, -16.5), at(0.0, -23.0)], "#7d6a45")
  })
}

fn draw_shower(pen: Pen, top: F64, seconds: F64, gloom: F64) {
  pen.fill_style = "rgb(70 86 108 / {0.5 * gloom})"
  fill_down_to(pen, top, horizon + 7.0)
  for i in 0..160 {
    fallen = (chance.fraction(i, 8) + seconds * 1.1).floor_mod(1.0) * horizon
    drop = at(chance.fraction(i, 9) * (sky_width + 20.0) - fallen / 5.0, fallen)
    brush.line(pen, [drop, drop + at(-0.8, 4.0)], 0.22, "rgb(230 242 255 / {0.7 * gloom})")
  }
}
