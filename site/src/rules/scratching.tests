import ./helpers { burrow_of }

fn air_around(burrow: Burrow) -> Int {
  rim.count(offset => burrow.ground.at(burrow.chick.moved(offset.x, offset.y)) == :air)
}

test "the whole pocket travels with the chick" {
  var burrow = burrow_of([], spot => if spot.is_within(20, grid.egg) { :air } else { :ash })
  spare_air = air_around(burrow)
  (right, down) = each((0, -1), (1, -1), (-1, 0))
  for _ in 0..80 { _ = dig(edit burrow, burrow.chick.moved(right, down)) }
  expect burrow.chick == grid.egg.moved(80 * right, 80 * down)
  expect air_around(burrow) == spare_air
}

test "on the way up, grains go from the ceiling to the floor" {
  var burrow = burrow_of([], _ => :ash)
  tosses = dig(edit burrow, grid.egg.moved(0, -1))
  expect tosses.size == 37 and tosses.all(toss => toss.to.y > toss.from.y)
}
