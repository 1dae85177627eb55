// Finds the shortest way up from anywhere, to chalk as a hint or for the chick to follow by itself.
import ./course { Course, chick_radius, daylight_row, is_in_bounds }
import ./grid { Spot }

const unreached = 65_535
const blocked = 65_534

// For each cell, how many steps it is from daylight.
pub type Guide { steps_left: List<u16> }

pub fn Guide.new(laid_out: Course) -> Guide {
  var steps_left = List.filled(grid.width * grid.height, u16(unreached))
  for obstacle in laid_out.obstacles {
    for lump in obstacle.lumps {
      block(edit steps_left, lump.center, chick_radius + lump.radius)
    }
  }

  var edge = List.filled_by(grid.width, x => Spot { x, y: daylight_row - 1 }), steps = 0
  while not edge.is_empty() {
    edge = spread(edit steps_left, edge, u16(steps))
    steps += 1
  }

  Guide { steps_left }
}

fn block(edit steps_left: List<u16>, center: Spot, radius: Int) {
  for down in -radius..=radius {
    for right in -radius..=radius {
      spot = center.moved(right, down)
      if spot.is_on_grid() and spot.is_within(radius, center) { steps_left[spot.index()] = blocked }
    }
  }
}

// Numbers the open cells that are next to `edge`, and returns them.
fn spread(edit steps_left: List<u16>, edge: [Spot], steps: u16) -> List<Spot> {
  var reached = List<Spot>()
  for from in edge {
    for (right, down) in grid.steps {
      spot = from.moved(right, down)
      if spot.y < daylight_row or not is_in_bounds(spot) { continue }
      if steps_left[spot.index()] != unreached { continue }
      steps_left[spot.index()] = steps
      reached.push(spot)
    }
  }

  reached
}

// This is none once the chick has reached daylight.
pub fn Guide.next_step(self, chick: Spot) -> Spot? {
  here = @steps_left[chick.index()]
  if here >= blocked { return none }
  around = grid.steps.map(((right, down)) => chick.moved(right, down))
  around.first_where(step => @steps_left[step.index()] < here)
}

// The way from the chick to a place that's `rows` higher, or to daylight if that comes first.
pub fn Guide.route(self, chick: Spot, rows: Int) -> List<Spot> {
  var route = List<Spot>(), here = chick
  while chick.y - here.y < rows {
    here = @next_step(here) else break
    route.push(here)
  }

  route
}
