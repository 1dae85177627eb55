// The highlights of a climb. The reel keeps just the best of each kind, so that it stays small
// however long the climb takes.
import ./climb { Climb, kick_ticks }
import ./climb_log { Event, Happening, Kick, Yawn, ticks_per_second }
import ./skill { Skill }
import ./tape { Clip, Tape, longest_clip }

part proofs/judging

pub table Category | title: Str       | skill: Skill? {
  hatch            | "The hatch"      | none
  kick             | Skill.kick.title | :kick
  yawn             | Skill.yawn.title | :yawn
  nap              | Skill.nap.title  | :nap
  seam             | "First seam"     | none
  shake            | "The shake"      | none
}

pub type Feat = hatch | kick(Kick) | yawn(Yawn) | nap(ticks: Int) | seam | shake

pub table category_of(feat: Feat) -> Category {
  :hatch   => :hatch
  :kick(_) => :kick
  :yawn(_) => :yawn
  :nap(_)  => :nap
  :seam    => :seam
  :shake   => :shake
}

fn Feat.score(self) -> Int {
  claim entry_for(happening_of(self)) is some(entry)
    and entry.0 == category_of(self)
    and entry.1 == result

  match self {
    :kick(kick) => kick.grains
    :yawn(yawn) => yawn.degrees
    :nap(ticks) => ticks / ticks_per_second
    else => 1
  }
}

pub fn Feat.measure(self) -> Text? { (try category_of(self).skill).measure(@score()) }

pub data Highlight { feat: Feat, tick: Int, clip: Clip }

// A seam and the shake both come after their events, so they're cut this many ticks later.
const seam_delay = 85
const shake_delay = 132

// The highlights are in the order that they happened.
pub type Reel { pub readonly highlights: List<Highlight> = [] }
  claim every highlight in @highlights { highlight.shows_its_feat() and highlight.feat.score() > 0 }
  claim every i in 1..@highlights.size { @highlights[i - 1].tick <= @highlights[i].tick }
  // There's only one of each kind.
  claim every one in @highlights {
    every other in @highlights {
      if category_of(one.feat) == category_of(other.feat) { identical(one, other) }
    }
  }

pub fn Reel.new() -> Reel { Reel {} }

pub fn Reel.best(self, category: Category) -> read Highlight? {
  @highlights.first_where(highlight => category_of(highlight.feat) == category)
}

// This is called after each tick. It returns the categories in which there's a new best.
pub fn Reel.watch(edit self, film: Tape) -> List<Category> {
  proved require @is_cut_from(film) and @has_the_best(film.live.log.events, film.live.tick - 1)
  claim @is_cut_from(film) and @has_the_best(film.live.log.events, film.live.tick)

  var improved = List<Category>()
  events = film.live.log.events
  for done, event in reverse events {
    invariant @is_cut_from(film) and @has_the_best(events, film.live.tick - 1)
    invariant every i in done..events.size { @does_justice_to(events[i], film.live.tick) }

    age = film.live.tick - event.tick
    if age > shake_delay { break }
    (feat, ticks) = feat_of(event, age) else continue
    category = category_of(feat)
    if feat.score() <= (@best(category)?.feat.score() else 0) { continue }
    @keep(Highlight { feat, tick: event.tick, clip: film.last(ticks) })
    improved.push(category)
  }

  improved
}

fn Reel.keep(edit self, take best: Highlight) {
  proved require best.shows_its_feat() and best.feat.score() > 0
  claim any kept in @highlights { identical(kept, best) }
  claim every kept in @highlights {
    identical(kept, best) or any other in old @highlights { identical(kept, other) }
  }

  claim every other in old @highlights {
    category_of(other.feat) == category_of(best.feat)
      or any kept in @highlights { identical(kept, other) }
  }

  category = category_of(best.feat)
  @highlights.retain(highlight => category_of(highlight.feat) != category)
  @highlights.push(best)
  @highlights.sort_by(highlight => highlight.tick)
}

// The feat that has just ended, `age` ticks after an event, and how many ticks it takes to show.
fn feat_of(event: Event, age: Int) -> (Feat, Int)? {
  claim if result is some((feat, _)) {
    event.what == happening_of(feat) and age == wait_for(category_of(feat))
  } else if entry_for(event.what) is some((category, _)) {
    age != wait_for(category)
  }

  claim if result is some((feat, ticks)) and feat.score() > 0 {
    age - ticks <= span_of(feat).0
      and span_of(feat).1 <= age
      and (ticks <= longest_clip or (feat is :yawn(yawn) and ticks == yawn.ticks))
  }

  match (event.what, age) {
    (:hatched, 0) => (:hatch, 60)
    (:kicked(kick), 0) => (:kick(kick), 22)
    (:yawned(yawn), 0) => (:yawn(yawn), yawn.ticks)
    (:woke(slept), 0) => (:nap(slept), min(slept, 45))
    (:opened_seam, _) if age == seam_delay => (:seam, longest_clip)
    (:surfaced, _) if age == shake_delay => (:shake, 60)
    else => none
  }
}
