import ../booth/friendship
import ../booth/helpers as booth { facts_in }
import ../notebook/helpers as notes { binder_of }
import ../rules/climb_log { clock }
import ../rules/grid
import ../rules/helpers { in_the_sky, loose_over_air }
import ./helpers as show { begun }

fn Coverage.run(edit self, seconds: Int, lead: Lead) {
  for _ in 0..seconds * 4 { @advance(0.25, lead) }
}

fn Coverage.has_said(self, words: Str) -> Bool {
  @captions.said.any(line => line.text.contains(words))
}

test "a broadcast runs from the egg through each highlight to the sign-off, with true figures" {
  var coverage = begun(each(Venue.all), each(0..3)), shown = List<Category>()
  for _ in 0..600 {
    coverage.run(1, :by_instinct)
    category = category_of(coverage.replay?.highlight.feat else continue)
    if coverage.segment == :highlights and shown.last() != category { shown.push(category) }
  }

  expect coverage.segment == :results
  expect shown.size == 6 and shown.first() == :hatch and shown.last() == :shake
  log = coverage.tape.live.log
  expect coverage.has_said("In {clock(log.tick_of(:surfaced) else 0)}.")
  expect coverage.has_said("{log.kicks().size} kicks, {log.count(:dozed_off)} naps, one bird.")
  expect coverage.has_said("{log.kicks().map(kick => kick.grains).max() else 0} grains")
  for nest in coverage.nests {
    expect coverage.has_said("{nest.who.title} has surfaced, in {clock(nest.climb.time())}.")
  }
}

test "there's no time limit, and an hour's nap gets through the whole friendship" {
  var coverage = begun(:fern_gully, 1)
  coverage.run(3600, :coaxed(none))
  expect coverage.segment == :climbing and coverage.director.chapters_told > 15
  expect coverage.captions.said.size == 300
  coverage.run(600, :by_instinct)
  expect coverage.segment == :results
}

// The transcript has each chapter from `first` whole and in order, up to the one that this returns.
fn Coverage.first_unheard(self, first: Int) -> Int {
  var next = first
  for at in 0..@captions.said.size {
    if @captions.said[at..].starts_with(friendship.chapter(next)) { next += 1 }
  }

  next
}

test "whenever a viewer leaves, the chapter that comes next is the first they haven't heard out" {
  first = each(0..15)
  var coverage = Coverage(Venue.all[first % 3], first, first, binder_of([])), is_woken = false
  coverage.begin()

  // The chick naps just under the surface, and is woken in time to break into a chapter.
  while coverage.segment != :results {
    may_nap = coverage.tape.live.risen_cm() >= 142 and not is_woken
    coverage.advance(0.25, if may_nap { :coaxed(none) } else { :by_instinct })
    next = coverage.first_unheard(first)
    expect coverage.director.chapters_told == next
    if may_nap and coverage.captions.said.last() == friendship.chapter(next)[0] { is_woken = true }
  }

  expect is_woken and coverage.director.chapters_told > first
}

test "a stuck chick is shown a way that it fits through, until it has come to the end" {
  var coverage = begun(:fern_gully, each(0..4))
  coverage.run(90, :coaxed(grid.egg.moved(0, -500)))
  route: List<Spot> = coverage.hint?.route else panic("straight up is never open in the gully")
  expect route[0].touches(coverage.tape.live.burrow.chick)
  expect route.all(spot => coverage.tape.live.burrow.course.obstacle_at(spot) is none)
  stuck_at = coverage.tape.live.risen_cm()
  while coverage.tape.live.risen_cm() < stuck_at + 23 {
    expect coverage.hint?.route == route or coverage.tape.live.risen_cm() >= stuck_at + 21
    coverage.advance(0.25, :by_instinct)
  }

  expect coverage.hint is none
}

test "a chick that has napped where it got stuck still has the chalk as it sets off" {
  var coverage = begun(:fern_gully, 0)
  coverage.run(90, :coaxed(grid.egg.moved(0, -500)))
  expect coverage.tape.live.is_stuck and coverage.tape.live.activity == :dozing
  coverage.run(1, :by_instinct)
  expect not coverage.tape.live.is_stuck and coverage.hint is not none
}

test "the highlights can't be rolled before the chick is out" {
  var coverage = begun(:warm_slope, 1)
  coverage.run(10, :by_instinct)
  coverage.play([:hatch])
  coverage.next_highlight()
  expect coverage.segment == :climbing
}

test "the frame rate makes no difference to the climb" {
  var slow = begun(:black_beach, 1), quick = begun(:black_beach, 1)
  slow.run(20, :by_instinct)
  for _ in 0..20 * 128 { quick.advance(1.0 / 128.0, :by_instinct) }
  expect slow.tape.live.log == quick.tape.live.log
}

test "no ash hangs in the sky behind the result, and there's as much as at the egg" {
  (venue, seed) = each((Venue.black_beach, 2006), (:warm_slope, 31_003), (:fern_gully, 31_002))
  var coverage = begun(venue, seed)
  ash = coverage.tape.live.burrow.ground.amount_of(:ash)
  while coverage.segment != :results { coverage.run(1, :by_instinct) }
  ground = coverage.tape.live.burrow.ground
  expect in_the_sky(ground).size == 0
  expect loose_over_air(ground).size == 0 and ground.amount_of(:ash) == ash
}

fn just_watched(venue: Venue, seed: Int) -> Coverage {
  var coverage = begun(venue, seed)
  while coverage.segment != :results { coverage.run(1, :by_instinct) }
  coverage
}

fn Coverage.packed_sand(self, rows: Int) -> Int {
  ground = @tape.live.burrow.ground
  spots = List.filled_by(grid.width * rows, i => {
    Spot { x: i % grid.width, y: grid.egg.y - i / grid.width }
  })

  spots.count(spot => ground.at(spot) == :seam)
}

test "a seam that has been dammed is called and replayed, but nobody says that it all came loose" {
  (venue, seed, still_packed, opened, summary) =
    each((Venue.black_beach, 21, 1429, 4, "In 2:01."), (:fern_gully, 25, 771, 1, "In 2:49."))
  coverage = just_watched(venue, seed)

  // The first seam lies within 130 rows of the egg.
  expect coverage.packed_sand(130) == still_packed
  expect coverage.tape.live.log.count(:opened_seam) == opened and coverage.has_said(summary)
  expect coverage.has_said("Fine sand") and coverage.has_said("At 0:15")
  expect not coverage.has_said("end to end") and not coverage.has_said("whole seam")
  if venue == :black_beach { expect coverage.has_said("168 kicks, 2 naps") }
}

// The feet, figures and times that are given over one showing of a highlight.
fn Coverage.facts_over(edit self, category: Category) -> List<Text> {
  heard = @captions.said.size
  @play([category])
  while @segment == :highlights { @advance(0.25, :by_instinct) }
  @captions.said[heard..].flat_map(line => facts_in(line.text)).sorted()
}

test "however often they're watched, a left-footed kick stays left and a seam stays at 0:13" {
  var coverage = just_watched(:warm_slope, 1)
  coverage.run(180, :by_instinct)
  for _ in 0..3 {
    expect coverage.facts_over(:kick) == ["461 grains", "left foot"]
    expect coverage.facts_over(:seam) == ["0:13"]
  }
}

test "the second split is set against Cinder's second, and not its first" {
  coverage = just_watched(:warm_slope, 1)
  expect coverage.nests[0].climb.log.tick_of(:passed(100)).map(clock) == "1:24"
  expect coverage.has_said("Through 100 centimeters in 1:42. That’s 18 seconds behind Cinder.")
}
