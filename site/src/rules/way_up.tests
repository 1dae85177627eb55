import ./helpers { Errands, lures_for }

test "a chick that has slept through the rain is led out along its lane, without a nap" {
  var climb = Climb(each(Venue.all), 11)
  for _ in 0..6000 { climb.advance(none) }
  lead_out(edit climb, copy climb.burrow.course.lane)
  expect climb.is_out() and climb.risen_cm() == 150
  expect climb.log.count(:dozed_off) == 1 and climb.log.count(:tired) == 1
}

// The claims are only about calls that return, and this shows that they do.
test "on any ground, a chick that's led astray is rescued" (
  venue: Venue,
  seed: u32,
  errands: Errands,
) {
  set_time_limit(120s)
  expect rescued_after(venue, seed, lures_for(errands)).log.count(:surfaced) == 1
}
