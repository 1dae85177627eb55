import ./helpers { is_uncrushed }
import ./scratching

fn solids(burrow: Burrow) -> List<Spot> {
  var found = List<Spot>()
  for y in 0..grid.height {
    for x in 0..grid.width {
      if burrow.ground.at(Spot { x, y }) == :solid { found.push(Spot { x, y }) }
    }
  }

  found
}

test "the lane can be dug to daylight, and that moves no root or pumice" {
  var burrow = burrow_for(each(Venue.all), each(0..4))
  before = solids(burrow)
  expect not before.is_empty()
  for spot in burrow.course.lane.reversed() { _ = scratching.dig(edit burrow, spot) }
  expect burrow.chick.y == grid.surface_row and is_uncrushed(burrow)
  expect solids(burrow) == before
}

test "any ground has all its roots, and a clear last stretch" (venue: Venue, seed: u32) {
  var dice = Dice { seed }
  obstacles = layout.course_for(venue, edit dice).obstacles
  expect obstacles.count(it => it.kind == :root and it.lumps.size > 10) == venue.roots
  expect obstacles.all(
    it => it.lumps.all(lump => lump.center.y - lump.radius > grid.surface_row + 20)
  )
}

test "the beach is sandier than the gully" {
  beach = burrow_for(:black_beach, 1).ground
  expect beach.amount_of(:sand) > 3 * burrow_for(:fern_gully, 1).ground.amount_of(:sand)
}
