// Writes a climb up for the notebook, at the tick when the chick surfaces.
import ../notebook/page { Account, Cell }
import ../notebook/trail { Trail }
import ../rules/climb { Climb }
import ../rules/climb_log { Happening, ticks_per_second }
import ../rules/neighbors { Nest }
import ../rules/skill { Skill }

pub fn account_of(ours: Climb, nests: [Nest], pencil: Trail) -> Account {
  log = ours.log
  seconds = seconds_to(ours, :surfaced)
  finishes = nests.filter_map(nest => finish_by(nest, seconds))
  Account {
    venue: ours.venue,
    seed: ours.seed,
    first_split: seconds_to(ours, :passed(50)),
    second_split: seconds_to(ours, :passed(100)),
    seconds,
    place: 1 + finishes.count(theirs => theirs < seconds),
    is_place_shared: finishes.has(seconds),
    kicks: log.kicks().size,
    naps: log.count(:dozed_off),
    best_kick: Skill.kick.feat_in(log),
    widest_yawn: Skill.yawn.feat_in(log),
    longest_nap: Skill.nap.feat_in(log),
    route: (pencil.marks + [ours.burrow.chick]).map(spot => Cell(spot.index())),
  }
}

fn seconds_to(its: Climb, what: Happening) -> Size {
  (its.log.tick_of(what) else panic("a chick that's out has got that far")) / ticks_per_second
}

// A page never changes, and a neighbor may yet surface within the same second as ours. Nothing that
// we do affects it, so a copy of its nest is run on to the end of that second.
fn finish_by(nest: Nest, second: Size) -> Size? {
  var ahead = copy nest
  while ahead.climb.tick < (second + 1) * ticks_per_second - 1 { ahead.advance() }

  if ahead.climb.is_out() { seconds_to(ahead.climb, :surfaced) } else { none }
}
