// The cutaway is a grid of cells, each of which holds one grain or some air.

pub const width = 300
pub const height = 620
pub const cells_per_cm = 3

// The row where the sky meets the ground, give or take a few bumps.
pub const surface_row = 100

// A number of cells. The range is far wider than the grid, and just keeps the sums from
// overflowing.
pub type Cells = Int where -10_000 <= it <= 10_000

// A cell's place. Rows are counted down from the top of the sky.
pub data Spot { x: Cells, y: Cells }

pub const egg = Spot { x: width / 2, y: surface_row + 150 * cells_per_cm }

// The eight ways to step from a cell, with the upward ones first.
pub const steps: List<(Int, Int)> = [
  (0, -1), (-1, -1), (1, -1), (-1, 0), (1, 0), (-1, 1), (1, 1), (0, 1),
]

pub fn Spot.moved(self, right: Int, down: Int) -> Spot { Spot { x: @x + right, y: @y + down } }

pub fn Spot.is_on_grid(self) -> Bool { 0 <= @x < width and 0 <= @y < height }

// Where this cell is in a list that holds the grid row by row.
pub fn Spot.index(self) -> Int { @y * width + @x }

pub fn Spot.touches(self, other: Spot) -> Bool {
  -1 <= @x - other.x <= 1 and -1 <= @y - other.y <= 1
}

pub fn Spot.distance_squared(self, other: Spot) -> Int {
  (@x - other.x) * (@x - other.x) + (@y - other.y) * (@y - other.y)
}

pub fn Spot.is_within(self, radius: Int, other: Spot) -> Bool {
  // Nearly every spot is ruled out by its row or its column, which is quicker to test.
  -radius <= @y - other.y <= radius
    and -radius <= @x - other.x <= radius
    and @distance_squared(other) <= radius * radius
}

pub fn rounded(cells: F64) -> Cells { cells.round().to_int_clamped(-10_000, 10_000) }
