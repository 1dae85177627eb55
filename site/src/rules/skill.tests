import ./climb_log { Kick, Yawn }

test "each skill has its own best figure, and a 0 is no feat" {
  var log = ClimbLog()
  expect Skill.all.map(skill => skill.best_in(log)) == [none, none, none]
  log.add(10, :kicked(Kick { foot: :left, grains: 0 }))
  log.add(20, :woke(29))
  expect Skill.all.map(skill => skill.best_in(log)) == [0, none, 0]
  expect Skill.all.map(skill => skill.feat_in(log)) == [none, none, none]

  for grains in [100, 250, 7] { log.add(30, :kicked(Kick { foot: :right, grains })) }
  for degrees in [61, 50] { log.add(40, :yawned(Yawn { degrees, ticks: 45 })) }
  log.add(50, :woke(89))
  expect Skill.all.map(skill => skill.best_in(log)) == [250, 61, 2]
  expect Skill.all.map(skill => skill.feat_in(log)) == [250, 61, 2]
}
