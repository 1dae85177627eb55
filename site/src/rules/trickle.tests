import ./ground { Grain }
import ./helpers { burrow_of, is_uncrushed }
import ./scratching

// A seam that lies on the egg, with a shaft under its far end that has room for 20 grains.
fn hourglass(spot: Spot) -> Grain {
  rise = grid.egg.y - spot.y
  if 18 < rise < 40 { :seam } else if spot.x == 20 and -2 < rise <= 18 { :air } else { :ash }
}

fn sand_in_shaft(burrow: Burrow) -> Int {
  shaft = List.filled_by(20, i => Spot { x: 20, y: grid.egg.y - 18 + i })
  shaft.count(spot => burrow.ground.at(spot) == :sand)
}

test "a seam holds until it's scratched, and then runs until the shaft is full" {
  var burrow = burrow_of([], hourglass), trickle = Trickle()
  sand = burrow.ground.amount_of(:sand)
  trickle.advance(edit burrow, 0)
  expect sand_in_shaft(burrow) == 0

  tosses = burrow.wriggle(grid.egg.moved(0, -1)) else panic("nothing is in the way")
  expect trickle.disturb(edit burrow, tosses) == grid.egg.moved(0, -19)
  for tick in 0..400 { trickle.advance(edit burrow, tick) }
  expect sand_in_shaft(burrow) == 20
  expect trickle.is_at_rest()
  expect burrow.ground.amount_of(:sand) == sand
}

test "scratching plain ash opens no seam" {
  var burrow = burrow_of([], _ => :ash), trickle = Trickle()
  tosses = burrow.wriggle(grid.egg.moved(0, -1)) else panic("nothing is in the way")
  expect trickle.disturb(edit burrow, tosses) is none
}

test "a chick can climb through nothing but running sand" {
  var burrow = burrow_of([], spot => if spot.is_within(22, grid.egg) { :air } else { :sand })
  var trickle = Trickle()
  for tick in 0..60 {
    tosses = scratching.dig(edit burrow, burrow.chick.moved(0, -1))
    _ = trickle.disturb(edit burrow, tosses)
    trickle.advance(edit burrow, tick)
    expect is_uncrushed(burrow)
  }

  expect burrow.chick == grid.egg.moved(0, -60)
}
