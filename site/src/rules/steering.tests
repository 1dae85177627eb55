import ./helpers { pumice_at }

fn walk(laid_out: Course, from: Spot, lure: Spot, steps: Int) -> Spot {
  var chick = from
  for taken in 0..steps { chick = next_step(laid_out, chick, lure, taken) else break }
  chick
}

test "the chick follows the lure's own angle" {
  end = walk(Course([], []), grid.egg, grid.egg.moved(1000, -4000), 80)
  expect end.y == grid.egg.y - 80 and 19 <= end.x - grid.egg.x <= 21
}

test "the chick stops with its feet on the lure" {
  expect walk(Course([], []), grid.egg, grid.egg.moved(0, -50), 99) == grid.egg.moved(0, -34)
}

test "the chick slides past pumice that it grazes, and stops under pumice that it meets squarely" {
  laid_out = Course([], [pumice_at(70, 300, 10)])
  expect walk(laid_out, Spot { x: 94, y: 350 }, Spot { x: 94, y: 200 }, 200).y < 220
  expect walk(laid_out, Spot { x: 70, y: 350 }, Spot { x: 70, y: 200 }, 200).y >= 328
}
