test "the figures add up the kicks" {
  var log = ClimbLog()
  expect log.kicks() == [] and log.grains_moved() == 0
  log.add(10, :kicked(Kick { foot: :left, grains: 100 }))
  log.add(20, :kicked(Kick { foot: :right, grains: 250 }))
  log.add(25, :opened_seam)
  log.add(30, :kicked(Kick { foot: :left, grains: 7 }))
  expect log.kicks().size == 3 and log.grains_moved() == 357
  expect log.grains_by(:left) == 107
  expect log.kicks()[1] == Kick { foot: :right, grains: 250 }
}

test "time asleep includes the nap in progress" {
  var log = ClimbLog()
  log.add(100, :dozed_off)
  log.add(160, :woke(60))
  expect log.ticks_asleep(200) == 60
  log.add(300, :dozed_off)
  expect log.ticks_asleep(307) == 67
}

expect clock(29) == "0:00" and clock(125 * 30) == "2:05" and clock(6000 * 30) == "100:00"
