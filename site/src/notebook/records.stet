// A ground's four records. They're worked out from its pages each time they're asked for, so
// there's no second copy to drift from those.
import ../rules/record { Record, ticks_per_second }
import ./page { Account, Page }

pub table Contest | title: Str {
  time            | "Quickest climb"
  kick            | "Best kick"
  yawn            | "Widest yawn"
  nap             | "Longest nap"
}

pub fn Contest.figure_of(self, climb: Account) -> Size? {
  match self {
    :time => climb.seconds
    :kick => climb.best_kick
    :yawn => climb.widest_yawn
    :nap => climb.longest_nap
  }
}

// A climb's best kick, yawn or nap so far. A nap of under a second is no feat.
pub fn Contest.feat_in(self, log: Record) -> Size? {
  figures = log.events.filter_map(event => match (self, event.what) {
    (:kick, :kicked(kick)) => Size(kick.grains)
    (:yawn, :yawned(yawn)) => Size(yawn.degrees)
    (:nap, :woke(slept)) => Size(slept / ticks_per_second)
    else => none
  })

  figures.filter(figure => figure > 0).max()
}

pub fn Contest.measure(self, figure: Size) -> Text {
  match self {
    :time => page.time(figure)
    :kick => figure.with_noun("grain", "grains")
    :yawn => "{figure}°"
    :nap => figure.with_noun("second", "seconds")
  }
}

fn Contest.beats(self, figure: Size, other: Size) -> Bool {
  if self == :time { figure < other } else { figure > other }
}

pub data Best { holder: Page, figure: Size }

// `pages` are all from one ground.
pub fn best_of(pages: [Page], contest: Contest) -> Best? {
  var best: Best? = none
  for page in pages {
    figure = contest.figure_of(page.climb) else continue
    if best is some(so_far) and not contest.beats(figure, so_far.figure) { continue }
    best = Best { holder: page, figure }
  }

  best
}

// A figure of ours, and the record that it has beaten.
pub data Beaten { key contest: Contest, figure: Size, record: Best }

// The first figure of a kind beats nothing, and nor does a tie.
pub fn beaten_by(figure: Size, contest: Contest, earlier: [Page]) -> Beaten? {
  record = try best_of(earlier, contest)
  if contest.beats(figure, record.figure) { Beaten { contest, figure, record } } else { none }
}
