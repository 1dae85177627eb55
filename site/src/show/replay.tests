import ../rules/climb { Climb }
import ../rules/reel { Reel }
import ../rules/tape { Tape }

test "at any frame rate, a yawn is held for the chalk with the beak at the angle that's written" {
  var film = Tape(Climb(:warm_slope, 1)), reel = Reel()
  while not reel.watch(film).has(:yawn) { film.advance(none) }
  var replay = Replay(reel.best(:yawn) else panic("it has just yawned"))
  frame = each(0.25, 1.0 / 60.0, 1.0 / 144.0)
  while replay.chalked() < 1.0 { replay.advance(frame) }
  degrees = film.live.log.yawns()[0].degrees
  expect replay.shot.puppet.pose.gape.to_degrees().is_near(F64(degrees), 0.5)
  expect replay.highlight.feat.measure() == "{degrees}°"
  while not replay.is_over() { replay.advance(frame) }
  expect replay.chalked() == 0.0
}
