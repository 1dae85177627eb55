import ../rules/chance
import ../rules/course
import ./helpers { expect_a_true_sketch }

type Walk { trail: Trail = Trail(), chick: Spot = grid.egg, been: Set<Spot> = Set.of([grid.egg]) }

fn Walk.go(edit self, right: Int, down: Int, steps: Int) {
  for _ in 0..steps {
    @chick = course.nearest_in_bounds(@chick.moved(right, down))
    @been.add(@chick)
    @trail.follow(@chick)
  }
}

// This leaves a cell of the 3 cm for the width of the pencil.
fn Walk.expect_to_be_shown(self) { expect_a_true_sketch(strokes(@trail.marks), @been, 8) }

test "a chick that hasn't stirred is a dot on the egg" {
  var walk = Walk {}
  walk.go(0, 0, 100)
  expect strokes(walk.trail.marks) == [[grid.egg]]
}

test "a detour there and back is one unbroken line" {
  var walk = Walk {}
  walk.go(-1, 0, 90)
  walk.go(1, 0, 90)
  walk.go(each(-1, 0, 1), -1, 450)
  expect strokes(walk.trail.marks).size == 1
  walk.expect_to_be_shown()
}

test "however a chick wanders, the strokes show where it went and nowhere else" (
  seed: u16,
  turns: u8,
) {
  var walk = Walk {}
  for turn in 0..turns {
    (right, down) = grid.steps[chance.below(8, seed, turn)]
    walk.go(right, down, chance.below(30, turn, seed))
  }

  walk.expect_to_be_shown()
}

test "old ground takes no more marks, and no line cuts across to the next new ground" {
  var walk = Walk {}, sizes = List<Int>()
  for _ in 0..200 {
    for (right, down) in [(0, -1), (-1, 0), (0, 1), (1, 0)] { walk.go(right, down, 100) }
    sizes.push(walk.trail.marks.size)
  }

  expect sizes[10] == sizes[199]
  walk.go(0, -1, 100)
  walk.go(-1, 0, 100)
  walk.go(0, -1, 100)
  walk.expect_to_be_shown()
}
