import ./chance { Dice }
import ./climb { Climb }
import ./helpers { pumice_at }
import ./steering
import ./venue { Venue }

test "the way out of a dead end begins by going down" {
  roof = [
    pumice_at(20, 300, 10), pumice_at(50, 300, 10), pumice_at(80, 310, 10), pumice_at(90, 345, 10),
  ]
  route = Guide(Course([], roof)).route(Spot { x: 50, y: 335 }, 1000)
  expect route[0].y == 336 and route.last()?.y == daylight_row
  expect route.all(spot => course.has_room(roof, spot))
}

test "wherever the chick has been led, it can be coaxed to the surface" {
  seed = each(0..8)
  var climb = Climb(each(Venue.all), seed), dice = Dice { seed }
  for _ in 0..6 {
    lure = climb.burrow.chick.moved(dice.between(-300, 300), dice.between(-300, 80))
    for _ in 0..450 { climb.advance(lure) }
  }

  guide = Guide(climb.burrow.course)
  for _ in 0..20_000 {
    step = guide.next_step(climb.burrow.chick) else break
    climb.advance(steering.lure_toward(climb.burrow.chick, step))
  }

  expect climb.is_out()
}
