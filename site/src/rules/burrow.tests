import ./helpers { burrow_of, is_uncrushed, pumice_at }

test "a step up moves a row of the ceiling to the floor" {
  var burrow = burrow_of([], _ => :ash)
  tosses = burrow.wriggle(grid.egg.moved(0, -1)) else panic("nothing is in the way")
  expect tosses.size == 2 * chick_radius + 1
  expect burrow.ground.at(grid.egg.moved(0, -chick_radius - 1)) == :air
  expect burrow.ground.at(grid.egg.moved(0, chick_radius)) == :ash
}

test "the chick can't jump, dig below its egg or pass through pumice" {
  var burrow = burrow_of([pumice_at(grid.egg.x + chick_radius + 6, grid.egg.y, 5)], _ => :ash)
  (right, down) = each((0, -2), (0, 1), (1, 0))
  expect burrow.wriggle(grid.egg.moved(right, down)) is none
  expect burrow.chick == grid.egg
}

test "a grain can't be dropped on the chick" {
  var burrow = burrow_of([], _ => :sand)
  top = grid.egg.moved(0, -chick_radius)
  expect not burrow.shift(top.moved(0, -1), top)
}

test "any walk keeps every grain, and the chick's room" (walk: List<u8>) {
  var burrow = burrow_of([], spot => if spot.y % 7 < 3 { :ash } else { :sand })
  amounts = (burrow.ground.amount_of(:ash), burrow.ground.amount_of(:sand))
  for choice in walk {
    (right, down) = grid.steps[choice % 8]
    _ = burrow.wriggle(burrow.chick.moved(right, down))
    expect is_uncrushed(burrow)
  }

  expect (burrow.ground.amount_of(:ash), burrow.ground.amount_of(:sand)) == amounts
}
