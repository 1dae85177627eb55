// The chicks in the neighboring nests. Each really digs through a ground of its own, by the same
// rules as ours, so their split times aren't made up.
import ./climb { Climb, full_energy }
import ./climb_log { ticks_per_second }
import ./course
import ./grid { Spot }
import ./steering
import ./venue { Venue }

// A neighbor lies down when its energy has fallen to `naps_at`, and sleeps for `nap_seconds`.
pub table Neighbor | title: Str | naps_at: Int | nap_seconds: Int {
  cinder           | "Cinder"   | 400          | 14
  tephra           | "Tephra"   | 700          | 12
  bernard          | "Bernard"  | 650          | 40
}

pub data Nest { who: Neighbor, climb: Climb }

pub fn nests_around(venue: Venue, seed: Int) -> List<Nest> {
  Neighbor.all.map(who => Nest { who, climb: Climb(venue, seed + 101 * (Int(who) + 1)) })
}

pub fn Nest.advance(edit self) { @climb.advance(@lure()) }

// A neighbor never leaves its lane.
fn Nest.lure(self) -> Spot? {
  chick = @climb.burrow.chick
  if @climb.is_out() or is_sleepy(@climb, @who.naps_at, @who.nap_seconds) { return none }
  steering.lure_toward(chick, @climb.burrow.course.lane[chick.y - 1 - course.daylight_row])
}

// Whether a chick that's left to itself would rather sleep than dig.
pub fn is_sleepy(climb: Climb, naps_at: Int, nap_seconds: Int) -> Bool {
  if climb.activity != :dozing { return climb.energy <= naps_at }
  climb.energy < full_energy or climb.activity_ticks() < nap_seconds * ticks_per_second
}
