import ./helpers { loose_over_air }

test "a seam that has just been opened has run its course within a minute" {
  var climb = Climb(:black_beach, each(0..4))
  while climb.log.count(:opened_seam) == 0 {
    climb.advance(climb.burrow.course.lane[climb.burrow.chick.y - 120])
  }

  chick = climb.burrow.chick
  hold_still(edit climb, 30)
  expect loose_over_air(climb.burrow.ground).any(it => not it.is_within(19, chick))
  hold_still(edit climb, 1770)
  expect loose_over_air(climb.burrow.ground).all(it => it.moved(0, 1).is_within(18, chick))
  settled = copy climb.burrow.ground
  hold_still(edit climb, 30)
  expect climb.burrow.ground == settled
}
