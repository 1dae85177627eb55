// Points, angles and easing. Lengths are in cells, and an angle turns clockwise from the right.
import vectors
import ../rules/grid { Spot }

pub type Point = vectors.Vec2<F64>

pub fn at(x: F64, y: F64) -> Point { vectors.vec2(x, y) }

pub fn point_of(spot: Spot) -> Point { at(F64(spot.x), F64(spot.y)) }

pub fn spot_of(point: Point) -> Spot { Spot { x: grid.rounded(point.x), y: grid.rounded(point.y) } }

pub fn toward(angle: F64, length: F64) -> Point { at(angle.cos(), angle.sin()) * length }

pub fn angle_of(direction: Point) -> F64 { direction.y.atan2(direction.x) }

pub fn mix(from: F64, to: F64, part: F64) -> F64 { from + (to - from) * part }

// How far `value` has gone from `from` to `to`, between 0 and 1.
pub fn progress(value: F64, from: F64, to: F64) -> F64 {
  ((value - from) / (to - from)).clamp(0.0, 1.0)
}

pub fn smooth(part: F64) -> F64 { part * part * (3.0 - 2.0 * part) }

// The part of a gap that's closed in `seconds`, which comes out the same at any frame rate.
pub fn easing(rate: F64, seconds: F64) -> F64 { 1.0 - (-rate * seconds).exp() }
