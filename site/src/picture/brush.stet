// The few strokes that everything is painted with.
import browser
import math { tau }
import ../rules/grid
import ./geometry { Point }

pub type Pen = CanvasRenderingContext2D

pub fn dot(pen: Pen, center: Point, radius: F64, color: Str) {
  oval(pen, center, radius, radius, 0.0, color)
}

pub fn oval(pen: Pen, center: Point, across: F64, down: F64, tilt: F64, color: Str) {
  pen.fill_style = color
  pen.begin_path()
  pen.ellipse(center.x, center.y, max(across, 0.0), max(down, 0.0), tilt, 0, tau)
  pen.fill()
}

pub fn line(pen: Pen, points: [Point], width: F64, color: Str) {
  trace_path(pen, points)
  stroke(pen, width, color)
}

pub fn shape(pen: Pen, corners: [Point], color: Str) {
  pen.fill_style = color
  trace_path(pen, corners)
  pen.fill()
}

pub fn trace_path(pen: Pen, points: [Point]) {
  pen.begin_path()
  for point in points { pen.line_to(point.x, point.y) }
}

pub fn curve(pen: Pen, from: Point, pull: Point, to: Point, width: F64, color: Str) {
  pen.begin_path()
  pen.move_to(from.x, from.y)
  pen.quadratic_curve_to(pull.x, pull.y, to.x, to.y)
  stroke(pen, width, color)
}

// A shape that's `width` wide at its base and bends to a point, such as a claw, a feather or a
// leaf.
pub fn blade(pen: Pen, base: Point, tip: Point, width: F64, bend: F64, color: Str) {
  side = (tip - base).normalize_or_zero().perpendicular()
  middle = base.mix(tip, 0.55) - side * bend
  (left, right) = (base + side * (width / 2.0), base - side * (width / 2.0))
  (outer, inner) = (middle + side * (width * 0.7), middle - side * (width * 0.7))
  pen.fill_style = color
  pen.begin_path()
  pen.move_to(left.x, left.y)
  pen.quadratic_curve_to(outer.x, outer.y, tip.x, tip.y)
  pen.quadratic_curve_to(inner.x, inner.y, right.x, right.y)
  pen.fill()
}

pub fn stroke(pen: Pen, width: F64, color: Str) {
  pen.line_width = width
  pen.line_cap = :round
  pen.line_join = :round
  pen.stroke_style = color
  pen.stroke()
}

// Draws with the origin moved to `origin`, and the axes turned by `angle`.
pub fn placed(pen: Pen, origin: Point, angle: F64, draw: fn()) {
  pen.save()
  pen.translate(origin.x, origin.y)
  pen.rotate(angle)
  draw()
  pen.restore()
}

// Draws anywhere on the grid except within `radius` of `center`.
pub fn outside(pen: Pen, center: Point, radius: F64, draw: fn()) {
  pen.save()
  pen.begin_path()
  pen.arc(center.x, center.y, radius, 0, tau)
  pen.rect(0, 0, grid.width, grid.height)
  pen.clip(:evenodd)
  draw()
  pen.restore()
}

// Browsers round a very small font's size, so text is set large and then shrunk to `size`.
pub fn write(pen: Pen, text: Str, center: Point, size: F64, font: Str, color: Str) {
  placed(pen, center, 0.0, () => {
    pen.scale(size / 40.0, size / 40.0)
    pen.font = font
    pen.text_align = :center
    pen.text_baseline = :middle
    pen.fill_style = color
    pen.fill_text(text, 0, 0)
  })
}

pub const plain_font = "700 40px system-ui, sans-serif"
pub const hand_font = "italic 700 40px 'Chalkboard SE', 'Segoe Print', Georgia, serif"
