// Proposes a ground's roots and pumice. Course has the last word on which of them stay.
import ./chance { Dice }
import ./course { Course, Lump, Obstacle, chick_radius }
import ./grid { Spot }
import ./venue { Venue }

const climb_rows = grid.egg.y - grid.surface_row

// The last stretch is left clear, so that the chick can hop out wherever it comes up.
const top_row = grid.surface_row + 60
const bottom_row = grid.egg.y - 45

// Roots stop this far short of the lane, so that the gap is easy to find.
const root_gap = chick_radius + 9

pub fn course_for(venue: Venue, edit dice: Dice) -> Course {
  bends = winding(edit dice)
  var proposed = List<Obstacle>()
  for i in 0..venue.roots {
    row = top_row + (bottom_row - 50 - top_row) * i / venue.roots + dice.between(0, 20)
    proposed.push(root(row, bends, edit dice))
  }

  for _ in 0..venue.stones {
    center = Spot {
      x: dice.between(10, grid.width - 10),
      y: dice.between(top_row, grid.egg.y + 30),
    }

    if not proposed.any(other => other.blocks(center)) { proposed.push(pumice(center, edit dice)) }
  }

  Course(bends, proposed)
}

// The lane's column at each row above the egg.
fn winding(edit dice: Dice) -> List<Int> {
  swing = F64(dice.between(42, 56) * (dice.between(0, 1) * 2 - 1))
  stretch = F64(dice.between(46, 60))
  List.filled_by(climb_rows + 1, risen => {
    grid.egg.x + grid.rounded(swing * (F64(risen) / stretch).sin())
  })
}

// A root comes in from the side that's further from the lane, and tapers toward it.
fn root(row: Int, bends: [Int], edit dice: Dice) -> Obstacle {
  direction = if bends[grid.egg.y - row] > grid.egg.x { 1 } else { -1 }
  (shape, slope) = (dice.between(0, 9999), F64(dice.between(-10, 22)) / 100.0)
  var centers = List<Spot>()
  for along in 0..grid.width by 3 {
    center = Spot {
      x: if direction > 0 { along } else { grid.width - along },
      y: row + grid.rounded(F64(along) * slope + 9.0 * chance.wobble(shape, F64(along) / 34.0)),
    }

    if is_near_lane(center, bends) { break }
    centers.push(center)
  }

  lumps = List.filled_by(centers.size, i => {
    Lump { center: centers[i], radius: 1 + 5 * (centers.size - 1 - i) / centers.size }
  })

  Obstacle { kind: :root, lumps }
}

fn is_near_lane(spot: Spot, bends: [Int]) -> Bool {
  for risen, x in bends {
    if spot.is_within(root_gap, Spot { x, y: grid.egg.y - risen }) { return true }
  }

  false
}

fn pumice(center: Spot, edit dice: Dice) -> Obstacle {
  radius = dice.between(5, 13)
  var lumps: List<Lump> = [Lump { center, radius }]
  for _ in 0..3 {
    bulge = center.moved(dice.between(-radius, radius) * 2 / 3, dice.between(-radius, radius) / 3)
    lumps.push(Lump { center: bulge, radius: radius * 4 / 5 })
  }

  Obstacle { kind: :pumice, lumps }
}
