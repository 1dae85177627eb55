// What part of the ground a canvas shows.
import ../rules/grid
import ./geometry { Point, at }

// `size` is in pixels, and `scale` is how many of those there are to a cell.
pub data Camera { center: Point, size: Point, scale: F64 }

// Shows at least the `field`, in cells, so long as that takes in nothing beside or below the grid.
pub fn Camera.new(subject: Point, size: Point, field: Point) -> Camera {
  (right, bottom) = (F64(grid.width - 1), F64(grid.height - 1))
  scale = max(min(size.x / field.x, size.y / field.y), size.x / right)
  half = size / (2.0 * scale)
  center = at(subject.x.clamp(half.x, right - half.x), min(subject.y, bottom - half.y))
  Camera { center, size, scale }
}

pub fn Camera.to_ground(self, pixel: Point) -> Point { @center + (pixel - @size / 2.0) / @scale }

pub fn Camera.top_left(self) -> Point { @to_ground(at(0.0, 0.0)) }

pub fn Camera.bottom_right(self) -> Point { @to_ground(@size) }

pub fn Camera.sees_row(self, row: Int, margin: F64) -> Bool {
  @top_left().y - margin < F64(row) < @bottom_right().y + margin
}

pub fn Camera.sees(self, point: Point, margin: F64) -> Bool {
  beyond = (point - @center).abs() - @size / (2.0 * @scale)
  max(beyond.x, beyond.y) < margin
}

test "the camera follows its subject until it meets the edge of the ground" {
  (size, field) = (at(800.0, 400.0), at(100.0, 100.0))
  expect Camera(at(150.0, 300.0), size, field).to_ground(at(440.0, 0.0)) == at(160.0, 250.0)
  expect Camera(at(30.0, 300.0), size, field).top_left().x == 0.0
  expect Camera(at(150.0, 600.0), size, field).bottom_right().y == 619.0
}
