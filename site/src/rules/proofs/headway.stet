// What it means for the chick to make headway, which `Climb.advance` claims of every tick.
part of climb

const longest_yawn = 57
const least_vigor = 34
const hardest_step = 990

// The step that the chick is to take. In the last stretch that's straight up, whatever the lure.
pub spec fn Climb.step_for(self, lure: Spot?) -> Spot? {
  chick = @burrow.chick
  aim = if chick.y <= breakthrough_row { chick.moved(0, -50) } else { try lure }
  steering.next_step(@burrow.course, chick, aim, @steps_taken)
}

pub proof fn Climb.can_be_asked_for(self, next: Spot) {
  require @burrow.chick.y > breakthrough_row and @burrow.chick != next
  require @burrow.chick.touches(next) and course.has_room(@burrow.course.obstacles, next)
  claim @step_for(steering.lure_toward(@burrow.chick, next)) == next

  // Below the last stretch, the lure goes straight to the steering.
  steering.any_step_can_be_asked_for(@burrow.course, @burrow.chick, next, @steps_taken)
}

pub proof fn Climb.goes_straight_up(self, lure: Spot?) {
  require course.daylight_row < @burrow.chick.y <= breakthrough_row
  claim @step_for(lure) == @burrow.chick.moved(0, -1)

  course.last_stretch_is_clear(@burrow.course, @burrow.chick)
}

// The most ticks from `now` that the next step can take. The chick may have to finish what it's
// doing, work through the hardest ground on the weakest legs, and stop to yawn as it gets tired.
pub spec fn Climb.longest_wait(self, now: Int) -> Int {
  to_start = match @activity {
    :hatching => max(hatching_ticks - (now - @activity_began), 1) + 1
    :yawning(yawn) => max(yawn.ticks - (now - @activity_began), 1)
    :kicking(_) => 0
    else => 1
  }

  may_tire = @energy >= tired_energy or @activity == :dozing
  to_dig = max(hardest_step - @effort, 0) / least_vigor + 1
  to_start + to_dig + if may_tire { longest_yawn } else { 0 }
}

// A tick takes the step that's asked for, or brings it nearer. It never takes any other.
spec fn makes_headway(before: Climb, lure: Spot?, after: Climb) -> Bool {
  if before.is_out() { return true }
  has_stayed = after.burrow.chick == before.burrow.chick and after.steps_taken == before.steps_taken
  step = before.step_for(lure) else return has_stayed
  is_nearer = after.longest_wait(after.tick) < before.longest_wait(after.tick - 1)
  after.burrow.chick == step or (has_stayed and (is_nearer or after.is_out()))
}

// The climb ends at daylight, and in no other way, so there's no time limit.
spec fn ends_at_daylight(before: Climb, after: Climb) -> Bool {
  if before.is_buried_or_out() {
    after.is_out() == (before.is_out() or after.burrow.chick.y <= course.daylight_row)
  }
}

// The chick hasn't reached daylight, or else it has and the climb is over.
pub spec fn Climb.is_buried_or_out(self) -> Bool {
  @burrow.chick.y > course.daylight_row or @is_out()
}

// A chick that doesn't step touches no grain.
spec fn only_stirs_by_stepping(before: Climb, after: Climb) -> Bool {
  if before.is_buried_or_out() and after.burrow.chick == before.burrow.chick {
    identical(after.burrow, before.burrow) and identical(after.trickle, before.trickle)
  }
}

spec fn stays_on_its_perch(before: Climb, after: Climb) -> Bool {
  if before.activity == :out(before.burrow.chick) {
    after.activity == before.activity and after.burrow.chick == before.burrow.chick
  }
}
