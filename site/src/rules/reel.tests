import ./climb { Climb }
import ./grid

// The chick is coaxed for six seconds at a time, and left to nap for longer on each occasion.
fn filmed(seed: Int) -> (Tape, Reel) {
  var film = Tape(Climb(:warm_slope, seed)), reel = Reel()
  for rest in [200, 400, 300, 0] {
    for tick in 0..180 + rest {
      film.advance(if tick < 180 { grid.egg.moved(0, -400) } else { none })
      _ = reel.watch(film)
    }
  }

  (film, reel)
}

test "the best kick's clip shows that foot moving that many grains" {
  (film, reel) = filmed(each(0..4))
  best = film.live.record.best_kick() else panic("it never kicked")
  var highlight = copy reel.best(:kick) else panic("no kick was kept")
  expect highlight.feat == :kick(best)

  var grains = 0
  while highlight.clip.ticks_left() > 0 {
    is_that_kick = highlight.clip.frame.activity is :kicking(kick) and kick.foot == best.foot
    highlight.clip.advance()
    now = highlight.clip.frame
    if is_that_kick {
      grains += now.sprays.filter(it => it.tick == now.tick).sum(it => it.tosses.size)
    }
  }

  expect grains == best.grains
}

test "the reel keeps the widest yawn and the longest nap, and nothing that didn't happen" {
  (film, reel) = filmed(each(0..4))
  widest = film.live.record.yawns().map(yawn => yawn.degrees).max() else 0
  expect reel.best(:yawn)?.feat.score() == widest
  naps =
    film.live.record.events.map(event => if event.what is :woke(slept) { slept / 30 } else { 0 })
  expect reel.best(:nap)?.feat.score() == naps.max()
  expect reel.best(:shake) is none
  expect reel.highlights.count(it => it.feat is :kick(_)) == 1
}
