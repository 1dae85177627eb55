test "every neighbor passes both splits and gets out, and Bernard is last" {
  var nests = nests_around(each(Venue.all), each(0..3))
  for edit nest in nests {
    for _ in 0..15 * 60 * ticks_per_second { nest.advance() }
    first = nest.climb.log.tick_of(:passed(50)) else panic("it missed the first split")
    second = nest.climb.log.tick_of(:passed(100)) else panic("it missed the second split")
    expect nest.climb.is_out() and first < second < nest.climb.time()
  }

  expect nests.max_by(nest => nest.climb.time())?.who == :bernard
}
