// The highlights of a climb. The reel keeps just the best of each kind, so that it stays small
// however long the climb takes.
import ./record { Event, Kick, Yawn, ticks_per_second }
import ./tape { Clip, Tape, longest_clip }

pub table Category | title: Str {
  hatch            | "The hatch"
  kick             | "Best kick"
  yawn             | "Widest yawn"
  nap              | "Longest nap"
  seam             | "First seam"
  shake            | "The shake"
}

pub type Feat = hatch | kick(Kick) | yawn(Yawn) | nap(ticks: Int) | seam | shake

pub table category_of(feat: Feat) -> Category {
  :hatch   => :hatch
  :kick(_) => :kick
  :yawn(_) => :yawn
  :nap(_)  => :nap
  :seam    => :seam
  :shake   => :shake
}

fn Feat.score(self) -> Int {
  match self {
    :kick(kick) => kick.grains
    :yawn(yawn) => yawn.degrees
    :nap(ticks) => ticks / ticks_per_second
    else => 1
  }
}

pub fn Feat.measure(self) -> Text? {
  match self {
    :kick(_) => @score().with_noun("grain", "grains")
    :yawn(_) => "{@score()}°"
    :nap(_) => @score().with_noun("second", "seconds")
    else => none
  }
}

pub data Highlight { feat: Feat, tick: Int, clip: Clip }

// A seam and the shake both come after their events, so they're cut this many ticks later.
const seam_delay = 85
const shake_delay = 132

// The highlights are in the order that they happened.
pub type Reel { pub readonly highlights: List<Highlight> = [] }

pub fn Reel.new() -> Reel { Reel {} }

pub fn Reel.best(self, category: Category) -> read Highlight? {
  @highlights.first_where(highlight => category_of(highlight.feat) == category)
}

// This is called after each tick. It returns the categories in which there's a new best.
pub fn Reel.watch(edit self, film: Tape) -> List<Category> {
  var improved = List<Category>()
  for event in reverse film.live.record.events {
    age = film.live.tick - event.tick
    if age > shake_delay { break }
    (feat, ticks) = feat_of(event, age) else continue
    category = category_of(feat)
    if feat.score() <= (@best(category)?.feat.score() else 0) { continue }
    @highlights.retain(highlight => category_of(highlight.feat) != category)
    @highlights.push(Highlight { feat, tick: event.tick, clip: film.last(ticks) })
    @highlights.sort_by(highlight => highlight.tick)
    improved.push(category)
  }

  improved
}

// The feat that has just ended, `age` ticks after an event, and how many ticks it takes to show.
fn feat_of(event: Event, age: Int) -> (Feat, Int)? {
  match (event.what, age) {
    (:hatched, 0) => (:hatch, 60)
    (:kicked(kick), 0) => (:kick(kick), 22)
    (:yawned(yawn), 0) => (:yawn(yawn), yawn.ticks)
    (:woke(slept), 0) => (:nap(slept), min(slept, 45))
    (:opened_seam, _) if age == seam_delay => (:seam, longest_clip)
    (:surfaced, _) if age == shake_delay => (:shake, 60)
    else => none
  }
}
