// Which way the chick steps when it's being coaxed toward a lure.
import ./course { Course, has_room }
import ./grid { Spot }

// The chick has arrived once its feet can touch the lure.
const near_enough = 16

// A lure that asks for a step is held this many cells away, which is well out of their reach.
const lure_distance = 36

pub fn has_arrived(chick: Spot, lure: Spot) -> Bool { chick.is_within(near_enough, lure) }

// A lure that asks for exactly the step from `chick` to `next`.
pub fn lure_toward(chick: Spot, next: Spot) -> Spot {
  chick.moved(lure_distance * (next.x - chick.x), lure_distance * (next.y - chick.y))
}

// The step that the chick would take if nothing were in its way. It mixes straight and diagonal
// steps, so that its path runs at whatever angle the lure does.
pub fn wished_step(chick: Spot, lure: Spot, steps_taken: Int) -> Spot {
  (right, down) = (lure.x - chick.x, lure.y - chick.y)
  threshold = max(right.abs(), down.abs()) * (steps_taken.floor_mod(8) * 5 % 8) / 8
  chick.moved(part_of_step(right, threshold), part_of_step(down, threshold))
}

fn part_of_step(distance: Int, threshold: Int) -> Int {
  if distance.abs() > threshold { distance.clamp(-1, 1) } else { 0 }
}

// Where the chick pushes. At the edge of the ground, it can only push along it.
pub fn pushed_step(chick: Spot, lure: Spot, steps_taken: Int) -> Spot {
  wish = wished_step(chick, lure, steps_taken)
  if course.is_in_bounds(wish) { return wish }
  (right, down) = (lure.x - chick.x, lure.y - chick.y)
  course.nearest_in_bounds(chick.moved(right.clamp(-1, 1), down.clamp(-1, 1)))
}

// If its wish is blocked, the chick slides along the obstacle for as long as that brings it nearer.
pub fn next_step(laid_out: Course, chick: Spot, lure: Spot, steps_taken: Int) -> Spot? {
  claim if result is some(step) {
    step != chick and chick.touches(step) and has_room(laid_out.obstacles, step)
  }

  if has_arrived(chick, lure) { return none }
  wish = wished_step(chick, lure, steps_taken)
  if has_room(laid_out.obstacles, wish) { return wish }
  grid.steps
    .map(((right, down)) => chick.moved(right, down))
    .filter(step => step.distance_squared(lure) < chick.distance_squared(lure))
    .filter(step => has_room(laid_out.obstacles, step))
    .min_by(step => step.distance_squared(lure))
}

// A way up would be no use if the chick couldn't be coaxed along it.
pub proof fn any_step_can_be_asked_for(
  laid_out: Course,
  chick: Spot,
  next: Spot,
  steps_taken: Int,
) {
  require chick != next and chick.touches(next) and has_room(laid_out.obstacles, next)
  claim next_step(laid_out, chick, lure_toward(chick, next), steps_taken) == next
}
