fn looks_like(a: Climb, b: Climb) -> Bool {
  (a.tick, a.activity, a.burrow.chick) == (b.tick, b.activity, b.burrow.chick)
    and a.log == b.log
    and a.burrow.ground == b.burrow.ground
}

test "a replay has the very frames that went out live, wherever it's cut" {
  var tape = Tape(Climb(:fern_gully, 3)), seen = List<Climb>()
  (end, length) = each((0, 0), (20, 20), (179, 90), (180, 90), (181, 90), (700, 25))
  for tick in 0..=end {
    if tick > 0 { tape.advance(Spot { x: tick * 7 % grid.width, y: 300 }) }
    if tick >= end - length { seen.push(tape.live) }
  }

  var clip = tape.last(length)
  expect clip.ticks_left() == length
  for frame in seen {
    expect looks_like(clip.frame, frame)
    clip.advance()
  }

  expect looks_like(clip.frame, tape.live)
}
