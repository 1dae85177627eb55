import ./ground { Grain }
import ./helpers { burrow_of }

test "each ground has its own number of showers, and they all pass" {
  venue = each(Venue.all)
  ticks = List.filled_by(20_000, tick => tick)
  expect ticks.count(tick => is_falling(venue, tick) and not is_falling(venue, tick + 1))
    == venue.showers
  expect not is_falling(venue, 0) and not is_falling(venue, 1_000_000)
}

test "a drop dampens one grain in each row that it passes, and washes none away" {
  var burrow = burrow_of([], _ => :ash), rain = Rain()
  ash = burrow.ground.amount_of(:ash)
  rain.sprinkle(1, 0)
  while not rain.drips.is_empty() { rain.seep(edit burrow) }
  row = List.filled_by(grid.width, x => burrow.ground.at(Spot { x, y: grid.surface_row + 15 }))
  expect row.count(grain => grain == :damp) == 1
  expect burrow.ground.amount_of(:ash) == ash
}

test "rain doesn't fix loose ash in mid-air, but sets it once it lies on something" {
  (beneath, wanted) = each((Grain.air, Grain.trodden), (:ash, :damp))
  var burrow = burrow_of([], spot => if spot.y < 106 { :trodden } else { beneath }), rain = Rain()
  rain.sprinkle(1, 0)
  struck = rain.drips[0].spot
  rain.seep(edit burrow)
  expect burrow.ground.at(struck) == wanted
}
