test "the figures add up the kicks" {
  var record = Record()
  expect record.best_kick() is none and record.grains_moved() == 0
  record.add(10, :kicked(Kick { foot: :left, grains: 100 }))
  record.add(20, :kicked(Kick { foot: :right, grains: 250 }))
  record.add(25, :opened_seam)
  record.add(30, :kicked(Kick { foot: :left, grains: 7 }))
  expect record.kicks().size == 3 and record.grains_moved() == 357
  expect record.grains_by(:left) == 107
  expect record.best_kick() == Kick { foot: :right, grains: 250 }
}

test "time asleep includes the nap in progress" {
  var record = Record()
  record.add(100, :dozed_off)
  record.add(160, :woke(60))
  expect record.ticks_asleep(200) == 60
  record.add(300, :dozed_off)
  expect record.ticks_asleep(307) == 67
}

expect clock(29) == "0:00" and clock(125 * 30) == "2:05" and clock(6000 * 30) == "100:00"
