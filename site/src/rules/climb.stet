// One chick's climb, a tick at a time. What happens next depends only on the climb and on the lure,
// which is what lets a replay be the real thing.
import ./burrow { Burrow, Toss }
import ./chance
import ./climb_log { ClimbLog, Foot, Happening, Kick, Yawn }
import ./course { breakthrough_row, chick_radius }
import ./grid { Spot }
import ./ground { Grain, holds_the_same }
import ./rain { Rain }
import ./scraps
import ./scratching
import ./steering
import ./terrain
import ./trickle { Trickle }
import ./venue { Venue }

part proofs/headway
part proofs/reporting

pub const hatching_ticks = 80
pub const kick_ticks = 15
pub const toss_ticks = 18
pub const full_energy = 1000
pub const course_cm = (grid.egg.y - course.daylight_row) / grid.cells_per_cm
pub const splits_cm: List<Int> = [50, 100]

const tired_energy = 250
const ticks_before_a_yawn = 60

const crater_radius = 34

// Ash can't roll off a chick that's down a pit, so it never perches lower than this.
const lowest_perch_row = course.daylight_row - 7

pub type Activity = hatching | resting | kicking(Kick) | yawning(Yawn) | dozing | out(perch: Spot)

// The grains of one step, which are kept for a moment so that they can be drawn on their way down.
pub data Spray { tick: Int, tosses: List<Toss> }

pub type Climb {
  pub readonly venue: Venue,
  pub readonly seed: Int,
  pub readonly burrow: Burrow,
  pub readonly log: ClimbLog = ClimbLog(),
  pub readonly rain: Rain = Rain(),
  pub readonly sprays: List<Spray> = [],
  pub readonly tick: Int = 0,
  pub readonly activity: Activity = :hatching,
  pub readonly activity_began: Int = 0,
  pub readonly energy: Int = full_energy,
  pub readonly heading: Spot = Spot { x: 1, y: -2 },
  pub readonly faces_left: Bool = false,
  pub readonly is_stuck: Bool = false,
  trickle: Trickle = Trickle(),
  last_foot: Foot = :right,
  last_bumps: Map<Size, Int?> = Map(),
  last_damp: Int? = none,
  seams_opened: List<Int> = [],
  steps_taken: Int = 0,
  effort: Int = 0,
}
  // Once the ground has come to rest, no loose grain hangs over empty air.
  claim @trickle.overlooks_nothing(@burrow)
  claim @log.is_in_order(@tick)
  // A yawn is short enough to fit in a clip.
  claim every event in @log.events {
    if event.what is :yawned(yawn) { yawn.ticks <= longest_yawn }
  }
  // These two put a limit on how long a step can take.
  claim @effort >= 0 and @activity_began <= @tick
  claim if @activity is :yawning(yawn) { yawn.ticks <= longest_yawn }

pub fn Climb.new(venue: Venue, seed: Int) -> Climb {
  claim result.burrow.chick == grid.egg and not result.is_stuck
  claim result.tick == 0 and result.log.events.is_empty()

  Climb { venue, seed, burrow: terrain.burrow_for(venue, seed) }
}

pub fn Climb.risen_cm(self) -> Int {
  min((grid.egg.y - @burrow.chick.y) / grid.cells_per_cm, course_cm)
}

pub fn Climb.is_out(self) -> Bool { @activity is :out(_) }

pub fn Climb.is_tired(self) -> Bool { @energy < tired_energy }

pub fn Climb.is_raining(self) -> Bool { rain.is_falling(@venue, @tick) }

pub spec fn Climb.is_at_rest(self) -> Bool { @trickle.is_at_rest() }

pub fn Climb.activity_ticks(self) -> Int { @tick - @activity_began }

// The stopwatch stops at the surface.
pub fn Climb.time(self) -> Int {
  if @is_out() { @activity_began } else { @tick }
}

pub fn Climb.advance(edit self, lure: Spot?) {
  // No ash is ever created or lost, and nor is any sand, rock or air.
  claim holds_the_same(old @burrow.ground, @burrow.ground)
  claim identical(@burrow.course, old @burrow.course)
  claim @tick == old @tick + 1
  claim makes_headway(old self, lure, self) and ends_at_daylight(old self, self)
  claim reports_truly(old self, self) and reports_if_stuck(old self, self)
  claim stays_on_its_perch(old self, self)

  // While the chick keeps still, each tick brings the ground nearer to rest, and there it stays.
  claim if old @is_buried_or_out() and @burrow.chick == old @burrow.chick and not @is_at_rest() {
    @burrow.unrest() < old @burrow.unrest() and not old @is_at_rest()
  }

  @tick += 1
  (now, start) = (@tick, @burrow.chick)
  @sprays.retain(spray => now - spray.tick < toss_ticks)
  @behave(lure)
  if @burrow.chick != start { @drop_scraps() }
  @trickle.advance(edit @burrow, @tick)
  @run_weather()
}

fn Climb.note(edit self, what: Happening) {
  proved require if what is :yawned(yawn) { @activity == :yawning(yawn) }

  @log.add(@tick, what)
}

fn Climb.note_once(edit self, what: Happening) {
  proved require what is not :yawned(_)

  if @log.count(what) == 0 { @note(what) }
}

fn Climb.begin(edit self, activity: Activity) {
  proved require if activity is :yawning(yawn) { yawn.ticks <= longest_yawn }

  @activity = activity
  @activity_began = @tick
}

// Nothing that the chick does to packed ash reaches further than its crater.
fn Climb.drop_scraps(edit self) {
  if @burrow.chick.y - crater_radius >= scraps.firm_row { return }
  cut_off = scraps.find(@burrow.ground)
  @trickle.set_loose(edit @burrow, cut_off)
}

fn Climb.run_weather(edit self) {
  if @is_raining() != rain.is_falling(@venue, @tick - 1) {
    @note(if @is_raining() { :rain_began } else { :rain_ended })
  }

  if @is_raining() { @rain.sprinkle(@seed, @tick) }
  @rain.seep(edit @burrow)
}

fn Climb.behave(edit self, lure: Spot?) {
  claim holds_the_same(old @burrow.ground, @burrow.ground)
  claim makes_headway(old self, lure, self) and ends_at_daylight(old self, self)
  claim reports_truly(old self, self) and reports_if_stuck(old self, self)
  claim only_stirs_by_stepping(old self, self) and stays_on_its_perch(old self, self)

  match copy @activity {
    :hatching => if @activity_ticks() >= hatching_ticks {
      @note(:hatched)
      @begin(:resting)
    }
    :resting => if @follow(lure) is not none {
      @begin_kick()
    } else if @activity_ticks() >= ticks_before_a_yawn {
      @begin_yawn()
    }
    :kicking(kick) => @go_on_kicking(kick, lure)
    :yawning(yawn) => if @activity_ticks() >= yawn.ticks { @end_yawn(yawn, lure) }
    :dozing => @doze(lure)
    :out(perch) => @hop_toward(perch)
  }
}

// Turns the chick toward the lure, and returns the step that it would take.
fn Climb.follow(edit self, offered: Spot?) -> Spot? {
  claim result == old @step_for(offered)
  claim reports_truly(old self, self) and reports_if_stuck(old self, self)
  claim result is none or not @is_stuck

  chick = @burrow.chick
  lure = if chick.y <= breakthrough_row { chick.moved(0, -50) } else { try offered }
  if steering.has_arrived(chick, lure) { return none }
  @heading = lure.moved(-chick.x, -chick.y)
  if 3 * @heading.x.abs() > @heading.y.abs() { @faces_left = @heading.x < 0 }
  step = steering.next_step(@burrow.course, chick, lure, @steps_taken)
  if @burrow.course.obstacle_at(steering.pushed_step(chick, lure, @steps_taken)) is some(which) {
    if is_new_encounter(edit @last_bumps.get_or_insert(which, none), @steps_taken) {
      @note(:bumped(@burrow.course.obstacles[which].kind))
    }

    if step is none and not @is_stuck { @note(:got_stuck) }
    @is_stuck = step is none
  } else if step is not none {
    @is_stuck = false
  }

  step
}

// Scraping along one root is a single bump, and digging through one layer is a single meeting.
fn is_new_encounter(edit last_step: Int?, step: Int) -> Bool {
  last = replace(edit last_step, step) else return true
  step - last > 20
}

fn Climb.begin_kick(edit self) {
  @last_foot = if @last_foot == :left { :right } else { :left }
  @begin(:kicking(Kick { foot: @last_foot, grains: 0 }))
}

fn Climb.go_on_kicking(edit self, so_far: Kick, lure: Spot?) {
  proved require @activity == :kicking(so_far)
  claim holds_the_same(old @burrow.ground, @burrow.ground)
  claim makes_headway(old self, lure, self) and ends_at_daylight(old self, self)
  claim reports_truly(old self, self) and reports_if_stuck(old self, self)
  claim only_stirs_by_stepping(old self, self)

  var kick = so_far
  if @follow(lure) is some(step) { kick.grains += @work_toward(step) }
  @activity = :kicking(kick)
  if @burrow.chick.y <= course.daylight_row {
    @note(:kicked(kick))
    @surface()
  } else if @activity_ticks() >= kick_ticks {
    @end_kick(kick, lure)
  }
}

fn Climb.end_kick(edit self, kick: Kick, lure: Spot?) {
  @note(:kicked(kick))
  was_tired = @is_tired()
  @energy = max(@energy - 8, 0)
  if @is_tired() and not was_tired {
    @note(:tired)
    @begin_yawn()
  } else if @follow(lure) is not none {
    @begin_kick()
  } else {
    @begin(:resting)
  }
}

// A tired chick is slow, but it never stops. Now and then, a kick comes off perfectly.
fn Climb.vigor(self) -> Int {
  claim result >= least_vigor

  usual = if @is_tired() { 34 } else { 42 + @energy / 30 }
  luck = chance.below(100, @seed, @activity_began)
  if luck >= 92 { usual * luck / 40 } else { usual + luck / 6 }
}

// Takes the step once enough effort has gone into it. Returns how many grains were moved.
fn Climb.work_toward(edit self, step: Spot) -> Int {
  proved require @burrow.chick.touches(step) and course.has_room(@burrow.course.obstacles, step)
  claim holds_the_same(old @burrow.ground, @burrow.ground)
  claim reports_truly(old self, self)
  claim @burrow.chick == step
    or (identical(self, Climb { ..old self, effort: @effort })
      and old @effort + least_vigor <= @effort < hardest_step)

  ceiling = @ceiling_toward(step)
  cost = 11 * ceiling.sum(grain => grain.toughness)
  @effort += @vigor()
  if @effort < cost { return 0 }
  @effort -= cost
  @steps_taken += 1
  if ceiling.all(grain => grain.is_damp()) and is_new_encounter(edit @last_damp, @steps_taken) {
    @note(:met_damp)
  }

  tosses = scratching.dig(edit @burrow, step)
  if @trickle.disturb(edit @burrow, tosses) is some(scratched) { @note_seam(scratched) }
  if splits_cm.has(@risen_cm()) { @note_once(:passed(@risen_cm())) }
  if step.y == breakthrough_row { @break_through() }
  @sprays.push(Spray { tick: @tick, tosses })
  tosses.size
}

// Roots and stones cut a seam into pieces that run separately, but it's still one seam.
fn Climb.note_seam(edit self, scratched: Spot) {
  seam = terrain.seam_nearest(@venue, scratched)
  if @seams_opened.has(seam) { return }
  @seams_opened.push(seam)
  @note(:opened_seam)
}

// Five of the grains just beyond the pocket, in the direction of the step.
fn Climb.ceiling_toward(self, step: Spot) -> List<Grain> {
  claim result.size == 5

  (right, down) = (step.x - @burrow.chick.x, step.y - @burrow.chick.y)
  distance = if right != 0 and down != 0 { 19 } else { 26 }
  ahead = @burrow.chick.moved(right * distance, down * distance)
  [-8, -4, 0, 4, 8].map(aside => @burrow.ground.at(ahead.moved(down * aside, -right * aside)))
}

fn Climb.begin_yawn(edit self) {
  size = chance.below(32, @tick, @seed)
  @begin(:yawning(Yawn { degrees: 48 + size, ticks: 42 + size / 2 }))
}

fn Climb.end_yawn(edit self, yawn: Yawn, lure: Spot?) {
  proved require @activity == :yawning(yawn)

  @note(:yawned(yawn))
  if @follow(lure) is not none { return @begin_kick() }
  @note(:dozed_off)
  @begin(:dozing)
}

fn Climb.doze(edit self, lure: Spot?) {
  @energy = min(@energy + 5, full_energy)
  if @follow(lure) is none { return }
  @note(:woke(@activity_ticks()))
  @begin_kick()
}

// The rim falls in, which gives the chick something to tread on for its last few steps.
fn Climb.break_through(edit self) {
  @note_once(:broke_through)
  @trickle.cave_in(edit @burrow, crater_radius)
}

// The sides of the hole give way behind the chick, and leave a shallow crater.
fn Climb.surface(edit self) {
  @note(:surfaced)
  @begin(:out(perch_beside(@burrow)))
  @trickle.cave_in(edit @burrow, crater_radius)
}

// Where the chick will stand to shake itself, which is on the firm ground beside its hole. If the
// ground has sunk there it hops a little further, as far as it can get before the shake.
fn perch_beside(burrow: Burrow) -> Spot {
  inland = if burrow.chick.x < grid.egg.x { 1 } else { -1 }
  nearest = burrow.chick.x + inland * (crater_radius + 12)
  perches = List.filled_by(20, i => perch_at(burrow, nearest + inland * i))
  perches.first_where(it => it.y <= lowest_perch_row) else Spot { x: nearest, y: lowest_perch_row }
}

fn perch_at(burrow: Burrow, x: Int) -> Spot {
  var feet = Spot { x, y: 0 }
  while burrow.ground.at(feet) == :air { feet.y += 1 }
  feet.moved(0, -chick_radius - 1)
}

fn Climb.hop_toward(edit self, perch: Spot) {
  chick = @burrow.chick
  if chick == perch { return }
  if perch.x != chick.x { @faces_left = perch.x < chick.x }
  step = chick.moved((perch.x - chick.x).clamp(-1, 1), (perch.y - chick.y).clamp(-1, 1))
  tosses = @burrow.wriggle(step) else panic("there's no root or stone in the open air")
  _ = @trickle.disturb(edit @burrow, tosses)
}
