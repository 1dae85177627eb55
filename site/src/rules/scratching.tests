import ./course { Lump, Obstacle }
import ./helpers { burrow_of }

fn air_around(burrow: Burrow) -> Int {
  rim.count(offset => burrow.ground.at(burrow.chick.moved(offset.x, offset.y)) == :air)
}

test "the whole pocket travels with the chick" {
  var burrow = burrow_of([], spot => if spot.is_within(20, grid.egg) { :air } else { :ash })
  spare_air = air_around(burrow)
  (right, down) = each((0, -1), (1, -1), (-1, 0))
  for _ in 0..80 { _ = dig(edit burrow, burrow.chick.moved(right, down)) }
  expect burrow.chick == grid.egg.moved(80 * right, 80 * down)
  expect air_around(burrow) == spare_air
}

test "on the way up, grains go from the ceiling to the floor" {
  var burrow = burrow_of([], _ => :ash)
  tosses = dig(edit burrow, grid.egg.moved(0, -1))
  expect tosses.size == 37 and tosses.all(toss => toss.to.y > toss.from.y)
}

// The statistics count tosses, so each has to be one grain that really moved.
test "a step reports just the cells that it empties and fills" (seed: u16, walk: List<u8>) {
  var burrow =
    burrow_of([], spot => if chance.below(4, seed, spot.index()) == 0 { :air } else { :ash })
  for choice in walk {
    (right, down) = grid.steps[choice % 8]
    before = copy burrow.ground
    tosses = dig(edit burrow, burrow.chick.moved(right, down))
    around = List.filled_by(61 * 61, i => burrow.chick.moved(i % 61 - 30, i / 61 - 30))
    emptied = around.filter(it => before.at(it) != :air and burrow.ground.at(it) == :air)
    filled = around.filter(it => before.at(it) == :air and burrow.ground.at(it) != :air)
    expect tosses.map(toss => toss.from).sorted_by(spot => spot.index()) == emptied
    expect tosses.map(toss => toss.to).sorted_by(spot => spot.index()) == filled
  }
}

test "the claws may reach around a thin root, but the chick doesn't pass through it" {
  (start, twig) = (grid.egg.moved(40, 0), grid.egg.moved(40, -21))
  root = Obstacle { kind: :root, lumps: [Lump { center: twig, radius: 1 }] }
  var burrow = burrow_of([root], spot => {
    if spot.is_within(1, twig) { :solid } else if spot.y > twig.y { :air } else { :ash }
  })

  while burrow.chick != start { _ = burrow.wriggle(burrow.chick.moved(1, 0)) }
  tosses = dig(edit burrow, start.moved(0, -1))
  expect tosses.any(toss => toss.from == twig.moved(0, -2))
  expect dig(edit burrow, start.moved(0, -2)) == [] and burrow.chick == start.moved(0, -1)
}
