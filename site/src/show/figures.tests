import ../booth/analysis
import ../rules/climb { Activity }
import ../rules/climb_log { Foot }
import ../rules/course { Kind }
import ../rules/grid { Spot }
import ../rules/ground { Ground }
import ../rules/guide { Guide }
import ../rules/helpers { Errands, coaxed_or_guided, kind_at, lures_for }
import ../rules/neighbors
import ../rules/reel { Reel }
import ../rules/steering
import ../rules/tape { Tape }
import ../rules/venue { Venue }

// A second scorer, who never sees the log, and counts only what the chick is seen to do.
type Scorer {
  grains_by_kick: List<Int> = [],
  feet: List<Foot> = [],
  yawns: Int = 0,
  naps: Int = 0,
  ticks_asleep: Int = 0,
  widest_yawn: Int = 0,
  times: List<Text> = [],
}

fn Scorer.watch(edit self, its: Climb) {
  has_just_begun = its.activity_ticks() == 0
  if its.sprays.last() is some(spray) and spray.tick == its.tick {
    @grains_by_kick[@grains_by_kick.size - 1] += spray.tosses.size
  }

  if its.activity is :kicking(kick) and has_just_begun {
    @grains_by_kick.push(0)
    @feet.push(kick.foot)
  }

  if its.activity is :yawning(_) and has_just_begun { @yawns += 1 }
  if its.activity is :yawning(yawn) { @widest_yawn = max(@widest_yawn, yawn.degrees) }
  if its.activity == :dozing { @ticks_asleep += 1 }
  if its.activity == :dozing and has_just_begun { @naps += 1 }
  if @times.size < 3 and its.burrow.chick.y == [400, 250, 100][@times.size] {
    @times.push(clock(its.tick))
  }
}

test "the scoreboard agrees with a scorer who only watches" {
  venue = each(Venue.all)
  var nest = Nest { who: :tephra, climb: Climb(venue, 5) }, scorer = Scorer {}
  for _ in 0..9000 {
    nest.advance()
    scorer.watch(nest.climb)
  }

  shown = Map.of(statistics(nest.climb), figure => (figure.label, figure.value))
  expect shown.get("Kicks") == "{scorer.grains_by_kick.size}"
  expect shown.get("Grains moved") == scorer.grains_by_kick.sum().with_commas()
  expect shown.get("Best kick") == "{scorer.grains_by_kick.max() else 0}"
  expect shown.get("Naps") == "{scorer.naps}"
  expect shown.get("Time asleep") == clock(scorer.ticks_asleep)
  expect shown.get("Widest yawn") == "{scorer.widest_yawn}°"
  expect shown.get("Seams opened") == "{venue.seams}"

  [ours, theirs] = standings(Climb(venue, 1), [nest]) else panic("there are two nests")
  expect ours == Standing { nest: "Our chick", first_split: "–", second_split: "–", finish: "–" }
  expect [theirs.first_split, theirs.second_split, theirs.finish] == scorer.times
}

test "a bump is put down to what the chick really ran into" {
  var ours = Climb(each(Venue.all), each(0..3))
  while kind_at(ours.burrow.course, ours.burrow.chick.moved(0, -1)) is none and not ours.is_out() {
    ours.advance(ours.burrow.chick.moved(0, -50))
  }

  met = kind_at(ours.burrow.course, ours.burrow.chick.moved(0, -1))
  ours.advance(ours.burrow.chick.moved(0, -50))
  shown = Map.of(statistics(ours), figure => (figure.label, figure.value))
  expect shown.get("Root bumps") == if met == :root { "1" } else { "0" }
  expect shown.get("Pumice bumps") == if met == :pumice { "1" } else { "0" }
}

fn figure(ours: Climb, label: Str) -> Text {
  statistics(ours).first_where(it => it.label == label)?.value else panic("there's no such figure")
}

// Runs the errands, then follows the guide out, and stays for the shake.
fn watch_climb(edit ours: Climb, errands: [u16], after_tick: fn(Climb, Spot?)) {
  (ways, lures) = (Guide(ours.burrow.course), lures_for(errands))
  while ours.tick < ours.time() + 150 {
    lure = coaxed_or_guided(ours, lures, ways)
    ours.advance(lure)
    after_tick(ours, lure)
  }
}

fn Scorer.expect_to_agree(self, ours: Climb) {
  expect figure(ours, "Kicks") == @grains_by_kick.size.with_commas()
  expect figure(ours, "Grains moved") == @grains_by_kick.sum().with_commas()
  expect figure(ours, "Best kick") == (@grains_by_kick.max().map(most => "{most}") else "–")
  expect figure(ours, "Naps") == "{@naps}"
  expect figure(ours, "Widest yawn") == if @yawns == 0 { "–" } else { "{@widest_yawn}°" }

  // The scorer has counted this tick of a nap, which has only just begun.
  is_dozing = ours.activity == :dozing
  expect figure(ours, "Time asleep") == clock(@ticks_asleep - if is_dozing { 1 } else { 0 })

  standing = standings(ours, [])[0]
  expect [standing.first_split, standing.second_split, standing.finish]
    == (@times + ["–", "–", "–"])[..3]

  // These are only heard from the commentators.
  by_the_left =
    List.filled_by(@feet.size, i => if @feet[i] == :left { @grains_by_kick[i] } else { 0 }).sum()
  expect ours.log.grains_by(:left) == by_the_left and ours.log.yawns().size == @yawns
}

test "however the chick is led or left to doze, the scorer agrees all the way up" (
  venue: Venue,
  seed: u32,
  errands: Errands,
) {
  set_time_limit(120s)
  var ours = Climb(venue, seed), scorer = Scorer {}
  watch_climb(edit ours, errands, (now, _) => {
    scorer.watch(now)

    // The board posts a kick or a yawn as it ends, and the scorer as it begins.
    if now.activity is not (:kicking(_) | :yawning(_)) { scorer.expect_to_agree(now) }
  })
}

test "the scorer agrees about a chick that has slept for an hour since it hatched" {
  var ours = Climb(:fern_gully, 1), scorer = Scorer {}
  for _ in 0..3600 * 30 {
    ours.advance(none)
    scorer.watch(ours)
  }

  scorer.expect_to_agree(ours)
  expect figure(ours, "Time asleep") == "59:53" and figure(ours, "Kicks") == "0"
}

// This judge watches what the chick pushes against. It's a new bump unless it pushed against the
// same thing within its last 20 steps.
type BumpJudge {
  chick: Spot = grid.egg,
  activity: Activity = :hatching,
  steps: Int = 0,
  last_pushed: Map<Int, Int> = Map(),
  bumps: List<Kind> = [],
}

fn BumpJudge.watch(edit self, its: Climb, lure: Spot?) {
  is_busy = @activity == :hatching or (@activity is :yawning(_) and its.activity == @activity)
  if not is_busy { @see_push(its, lure) }
  if its.burrow.chick != @chick { @steps += 1 }
  @chick = its.burrow.chick

  // As a kick ends, the chick feels ahead for the next one.
  has_kicked = @activity is :kicking(_) and its.activity_ticks() == 0
  if has_kicked and its.activity is not :yawning(_) { @see_push(its, lure) }
  @activity = its.activity
}

fn BumpJudge.see_push(edit self, its: Climb, offered: Spot?) {
  lure = offered else return
  if @chick.y <= 120 or @chick.distance_squared(lure) <= 16 * 16 { return }
  (ahead, obstacles) = (steering.pushed_step(@chick, lure, @steps), its.burrow.course.obstacles)
  which = obstacles.find_where(obstacle => obstacle.blocks(ahead)) else return
  if @steps - (@last_pushed.get(which) else -99) > 20 { @bumps.push(obstacles[which].kind) }
  @last_pushed[which] = @steps
}

fn expect_true_bumps(venue: Venue, seed: Int, errands: [u16]) {
  var ours = Climb(venue, seed), judge = BumpJudge {}
  watch_climb(edit ours, errands, (now, lure) => judge.watch(now, lure))
  expect figure(ours, "Root bumps") == "{judge.bumps.count(kind => kind == :root)}"
  expect figure(ours, "Pumice bumps") == "{judge.bumps.count(kind => kind == :pumice)}"
}

test "however the chick is led, each bump is counted" (venue: Venue, seed: u32, errands: Errands) {
  set_time_limit(120s)
  expect_true_bumps(venue, seed, errands)
}

test "a chick that slides off one thing and into another has bumped them both" {
  expect_true_bumps(:warm_slope, 4, [32, 33, 34, 35, 36, 37, 38, 39])
}

// This one maps the seams before the start, and ticks each off when the chick first scratches it.
type SeamJudge { top_rows: Map<Spot, Int> = Map(), opened: Set<Int> = Set() }

fn SeamJudge.new(soil: Ground) -> SeamJudge {
  var judge = SeamJudge {}, top_row = 0
  for y in 0..grid.height {
    sand = List.filled_by(grid.width, x => Spot { x, y }).filter(spot => soil.at(spot) == :seam)
    if sand.is_empty() { top_row = y + 1 }
    for spot in sand { judge.top_rows[spot] = top_row }
  }

  judge
}

fn SeamJudge.watch(edit self, its: Climb) {
  if its.sprays.last() is some(spray) and spray.tick == its.tick {
    for toss in spray.tosses { @opened.add(@top_rows.get(toss.from) else continue) }
  }
}

fn expect_true_seams(venue: Venue, seed: Int, errands: [u16]) {
  var ours = Climb(venue, seed), judge = SeamJudge(ours.burrow.ground)
  watch_climb(edit ours, errands, (now, _) => {
    judge.watch(now)
    expect now.log.count(:opened_seam) == judge.opened.size
  })

  // Each seam runs right across the ground, so there's no way around one.
  expect figure(ours, "Seams opened") == "{venue.seams}"
}

test "however the chick is led, each seam is counted once, as it's first scratched" (
  venue: Venue,
  seed: u32,
  errands: Errands,
) {
  set_time_limit(120s)
  expect_true_seams(venue, seed, errands)
}

test "a few grains that a root has cut off from their seam aren't another seam" {
  expect_true_seams(:fern_gully, 40, [320, 321, 322, 323])
}

fn remarks_on(ours: Climb, nests: [Nest]) -> List<Text> {
  List.filled_by(6, turn => analysis.remark(ours, nests, turn)[0].text)
}

test "a chick that's asleep is marked and called asleep, though it isn't tired" {
  var ours = Climb(:fern_gully, 25), nests = neighbors.nests_around(:fern_gully, 25)
  for _ in 0..98 * 30 {
    ours.advance(none)
    for edit nest in nests { nest.advance() }
  }

  expect not ours.is_tired() and not nests.any(nest => nest.climb.is_tired())
  expect markers(ours, nests).map(it => it.is_dozing) == [true, false, true, true]
  remarks = remarks_on(ours, nests)
  expect remarks.has("Next door, Bernard is asleep at 62 centimeters.")
  expect remarks.has("There are 138,773 grains of ash here, just as there were at the egg.")
}

// A chick that's never allowed to rest yawns as it tires, and digs on.
test "a chick that's tired isn't marked or called asleep, and its yawn is counted without a nap" {
  var ours = Climb(:warm_slope, 1)
  ways = Guide(ours.burrow.course)
  while not ours.is_tired() or ours.activity is not :kicking(_) {
    ours.advance(coaxed_or_guided(ours, [], ways))
  }

  nests: List<Nest> = [Nest { who: :tephra, climb: ours }]
  expect markers(ours, nests).map(it => it.is_dozing) == [false, false]
  remarks = remarks_on(ours, nests)
  expect remarks.has("Around the grounds, Tephra has reached {ours.risen_cm()} centimeters.")

  // Each kick takes 8 of its 1,000, and it's tired below 250.
  expect remarks.has("That’s 94 kicks and 1 yawn.") and figure(ours, "Naps") == "0"
}

test "a kick that moves nothing is on the board as a 0, but it's no highlight and sets no record" {
  var film = Tape(Climb(:warm_slope, 1)), reel = Reel()
  while film.live.log.kicks().is_empty() {
    film.advance(if film.live.activity == :resting { grid.egg.moved(0, -50) } else { none })
    _ = reel.watch(film)
  }

  expect figure(film.live, "Kicks") == "1" and figure(film.live, "Best kick") == "0"
  expect reel.best(:kick) is none and Skill.kick.feat_in(film.live.log) is none
}
