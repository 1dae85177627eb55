import ./venue { Venue }

test "a chick that has slept through the rain is led out along its lane, without a nap" {
  var climb = Climb(each(Venue.all), 11)
  for _ in 0..6000 { climb.advance(none) }
  lead_out(edit climb, copy climb.burrow.course.lane)
  expect climb.is_out() and climb.risen_cm() == 150
  expect climb.record.count(:dozed_off) == 1 and climb.record.count(:tired) == 1
}
