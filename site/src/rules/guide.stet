// Finds the shortest way up from anywhere, to chalk as a hint or for the chick to follow by itself.
import ./burrow { Burrow }
import ./course { Course, Obstacle, chick_radius, daylight_row, has_room, is_in_bounds, is_way_up }
import ./grid { Spot }

part proofs/numbering

const unreached = 65_535
const blocked = 65_534

// For each cell, how many steps it is from daylight.
pub type Guide { steps_left: List<u16>, pub readonly laid_out: ProofOnly<Course> }
  claim marks_obstacles(@steps_left, @laid_out.obstacles)
  claim counts_down(@steps_left) and is_complete_but_for(@steps_left, [])

pub fn Guide.new(laid_out: Course) -> Guide {
  claim identical(result.laid_out, laid_out)

  var steps_left = blocked_by(laid_out.obstacles)
  var edge = List.filled_by(grid.width, x => Spot { x, y: daylight_row - 1 }), steps = 0
  prove every spot: Spot {
    if spot.y == daylight_row - 1 and spot.is_on_grid() { edge[spot.x] == spot }
  }

  while not edge.is_empty() {
    invariant counts_down(steps_left) and is_complete_but_for(steps_left, edge)
    invariant every spot in edge {
      spot.y == daylight_row - 1 or number_at(steps_left, spot) < steps
    }

    edge = spread(edit steps_left, edge, u16(steps))
    steps += 1
  }

  Guide { steps_left, laid_out: proof_only(laid_out) }
}

fn blocked_by(obstacles: [Obstacle]) -> List<u16> {
  claim result.size == grid.width * grid.height
  claim every spot: Spot {
    if spot.is_on_grid() {
      number_at(result, spot)
        == if obstacles.any(it => it.blocks(spot)) { blocked } else { unreached }
    }
  }

  var steps_left = List.filled(grid.width * grid.height, u16(unreached))
  for obstacle in obstacles { block_obstacle(edit steps_left, obstacle) }
  steps_left
}

fn block_obstacle(edit steps_left: List<u16>, obstacle: Obstacle) {
  proved require steps_left.size == grid.width * grid.height
  claim steps_left.size == old steps_left.size
  claim every spot: Spot {
    number_at(steps_left, spot)
      == if obstacle.blocks(spot) { blocked } else { number_at(old steps_left, spot) }
  }

  for lump in obstacle.lumps {
    block(edit steps_left, lump.center, chick_radius + lump.radius)
  }
}

fn block(edit steps_left: List<u16>, center: Spot, radius: Int) {
  proved require steps_left.size == grid.width * grid.height
  claim steps_left.size == old steps_left.size
  claim every spot: Spot {
    number_at(steps_left, spot)
      == if spot.is_within(radius, center) { blocked } else { number_at(old steps_left, spot) }
  }

  for down in -radius..=radius {
    for right in -radius..=radius {
      invariant every it: Spot {
        is_done =
          it.is_within(radius, center) and (it.y - center.y, it.x - center.x) < (down, right)
        number_at(steps_left, it) == if is_done { blocked } else { number_at(old steps_left, it) }
      }

      spot = center.moved(right, down)
      if spot.is_on_grid() and spot.is_within(radius, center) { steps_left[spot.index()] = blocked }
    }
  }
}

// Numbers the open cells that are next to `edge`, and returns them.
fn spread(edit steps_left: List<u16>, edge: [Spot], steps: u16) -> List<Spot> {
  require steps < blocked
  proved require steps_left.size == grid.width * grid.height
  claim has_spread(old steps_left, steps_left, edge, result, steps)
  claim every from in edge { is_surrounded(steps_left, from) }

  var reached = List<Spot>()
  for done, from in edge {
    for tried, (right, down) in grid.steps {
      invariant has_spread(old steps_left, steps_left, edge, reached, steps)
      invariant every i in 0..done { is_surrounded(steps_left, edge[i]) }
      invariant every it: Spot {
        every i in 0..tried {
          if it.x == from.x + grid.steps[i].0 and it.y == from.y + grid.steps[i].1 {
            not is_waiting(steps_left, it)
          }
        }
      }

      spot = from.moved(right, down)
      if spot.y < daylight_row or not is_in_bounds(spot) { continue }
      if steps_left[spot.index()] != unreached { continue }
      steps_left[spot.index()] = steps
      reached.push(spot)
    }
  }

  reached
}

// This is none once the chick has reached daylight.
pub fn Guide.next_step(self, chick: Spot) -> Spot? {
  claim if @knows(chick) and chick.y > daylight_row { result is not none }
  claim if @knows(chick) and result is some(step) {
    chick.touches(step) and number_at(@steps_left, step) < number_at(@steps_left, chick)
  }

  here = @steps_left[chick.index()]
  if here >= blocked { return none }
  around = grid.steps.map(((right, down)) => chick.moved(right, down))
  around.first_where(step => @steps_left[step.index()] < here)
}

// The chick fits all along `route`, which goes a cell at a time to `row` or to daylight.
pub spec fn leads_up(route: [Spot], obstacles: [Obstacle], chick: Spot, row: Int) -> Bool {
  is_walk(route, obstacles, chick) and (route.last() else chick).y <= max(row, daylight_row)
}

spec fn is_walk(route: [Spot], obstacles: [Obstacle], chick: Spot) -> Bool {
  every i in 0..route.size {
    has_room(obstacles, route[i]) and route[i].touches(if i == 0 { chick } else { route[i - 1] })
  }
}

// The way from the chick to a place that's `rows` higher, or to daylight if that comes first.
pub fn Guide.route(self, chick: Spot, rows: Int) -> List<Spot> {
  claim if @knows(chick) { leads_up(result, @laid_out.obstacles, chick, chick.y - rows) }

  var route = List<Spot>(), here = chick
  while chick.y - here.y < rows {
    invariant here == (route.last() else chick)
    invariant if @knows(chick) { @knows(here) and is_walk(route, @laid_out.obstacles, chick) }

    here = @next_step(here) else break
    route.push(here)
  }

  route
}
