import ./climb { Climb }
import ./burrow { Toss }
import ./grid
import ./guide { Guide }
import ./helpers { Errands, coaxed_or_guided, lures_for }
import ./venue { Venue }

// The chick is coaxed for six seconds at a time, and left to nap for longer on each occasion.
fn filmed(seed: Int) -> (Tape, Reel) {
  var film = Tape(Climb(:warm_slope, seed)), reel = Reel()
  for rest in [200, 400, 300, 0] {
    for tick in 0..180 + rest {
      film.advance(if tick < 180 { grid.egg.moved(0, -400) } else { none })
      _ = reel.watch(film)
    }
  }

  (film, reel)
}

fn best_kick_in(film: Tape) -> Kick? { film.live.log.kicks().max_by(kick => kick.grains) }

test "the best kick's clip shows that foot moving that many grains" {
  (film, reel) = filmed(each(0..4))
  best = best_kick_in(film) else panic("it never kicked")
  var highlight = copy reel.best(:kick) else panic("no kick was kept")
  expect highlight.feat == :kick(best)

  var grains = 0
  while highlight.clip.ticks_left() > 0 {
    is_that_kick = highlight.clip.frame.activity is :kicking(kick) and kick.foot == best.foot
    highlight.clip.advance()
    now = highlight.clip.frame
    if is_that_kick {
      grains += now.sprays.filter(it => it.tick == now.tick).sum(it => it.tosses.size)
    }
  }

  expect grains == best.grains
}

test "the reel keeps the widest yawn and the longest nap, and nothing that didn't happen" {
  (film, reel) = filmed(each(0..4))
  widest = film.live.log.yawns().map(yawn => yawn.degrees).max() else 0
  expect reel.best(:yawn)?.feat.score() == widest
  naps = film.live.log.events.map(event => if event.what is :woke(slept) { slept / 30 } else { 0 })
  expect reel.best(:nap)?.feat.score() == naps.max()
  expect reel.best(:shake) is none
  expect reel.highlights.count(it => it.feat is :kick(_)) == 1
}

fn filmed_to_the_end(venue: Venue, seed: Int, errands: [u16]) -> (Tape, Reel) {
  var film = Tape(Climb(venue, seed)), reel = Reel()
  (ways, lures) = (Guide(film.live.burrow.course), lures_for(errands))
  while film.live.tick < film.live.time() + 150 {
    film.advance(coaxed_or_guided(film.live, lures, ways))
    _ = reel.watch(film)
  }

  (film, reel)
}

fn frames_of(take clip: Clip) -> List<Climb> {
  var frames: List<Climb> = [clip.frame]
  while clip.ticks_left() > 0 {
    clip.advance()
    frames.push(clip.frame)
  }

  frames
}

fn tossed_in(frame: Climb) -> List<Toss> {
  frame.sprays.filter(it => it.tick == frame.tick).flat_map(it => it.tosses)
}

// This never looks at the log.
fn expect_to_see(highlight: Highlight) {
  frames = frames_of(highlight.clip)
  (first, ending, last) = (frames[0], frames[frames.size - 2], frames[frames.size - 1])
  match highlight.feat {
    :hatch => expect first.activity == :hatching and last.activity == :resting
    :kick(kick) => {
      expect ending.activity is :kicking(seen) and seen.foot == kick.foot
      expect ending.activity_began >= first.tick
      expect frames.sum(it => if it.tick > ending.activity_began { tossed_in(it).size } else { 0 })
        == kick.grains
    }
    :yawn(yawn) => {
      expect first.activity == :yawning(yawn) and first.activity_ticks() == 0
      expect ending.activity == first.activity and last.activity != first.activity
    }
    :nap(ticks) => {
      expect first.activity == :dozing and last.activity is :kicking(_)
      expect last.tick - first.activity_began == ticks
    }
    :seam => {
      at = highlight.tick - first.tick
      expect tossed_in(frames[at]).any(toss => frames[at - 1].burrow.ground.at(toss.from) == :seam)
    }
    :shake => expect first.is_out() and first.activity_began == highlight.tick
  }
}

test "however the chick is led, each highlight can be seen in its own clip" (
  venue: Venue,
  seed: u32,
  errands: Errands,
) {
  set_time_limit(120s)
  (film, reel) = filmed_to_the_end(venue, seed, errands)
  for highlight in reel.highlights { expect_to_see(highlight) }
  expect [Category.hatch, :kick, :seam, :shake].all(it => reel.best(it) is not none)
  expect reel.best(:kick)?.feat.score() == best_kick_in(film)?.grains
  expect reel.best(:seam)?.tick == film.live.log.tick_of(:opened_seam)
}
