// A chick that digs along under the surface wears its roof through, and can cut scraps off it.
import ./grid { Spot }
import ./ground { Ground }

// No ground is laid above the first of these rows, and the daylight fades out at the second.
const top_row = grid.surface_row - 3
pub const firm_row = grid.surface_row + 40

// The packed grains above the firm row that aren't joined to it, side to side, by others.
pub fn find(soil: Ground) -> List<Spot> {
  is_held = held_cells(soil)
  var found = List<Spot>()
  for y in reverse top_row..firm_row {
    for x in 0..grid.width {
      spot = Spot { x, y }
      if not is_held[spot.index()] and is_packed(soil, spot) { found.push(spot) }
    }
  }

  found
}

fn held_cells(soil: Ground) -> List<Bool> {
  var is_held = List.filled(firm_row * grid.width, false)
  var edge = List.filled_by(grid.width, x => Spot { x, y: firm_row })
  while edge.pop() is some(from) {
    for (right, down) in [(0, -1), (-1, 0), (1, 0), (0, 1)] {
      spot = from.moved(right, down)
      if spot.y >= firm_row or not spot.is_on_grid() or is_held[spot.index()] { continue }
      if not is_packed(soil, spot) { continue }
      is_held[spot.index()] = true
      edge.push(spot)
    }
  }

  is_held
}

fn is_packed(soil: Ground, spot: Spot) -> Bool {
  grain = soil.at(spot)
  grain != :air and not grain.is_loose
}
