// The three things that a chick is scored on. The scoreboard, the highlights and the notebook all
// take their titles and their wording from here.
import ./climb_log { ClimbLog, ticks_per_second }

pub table Skill | title: Str {
  kick          | "Best kick"
  yawn          | "Widest yawn"
  nap           | "Longest nap"
}

pub fn Skill.measure(self, figure: Int) -> Text {
  match self {
    :kick => figure.with_noun("grain", "grains")
    :yawn => "{figure}°"
    :nap => figure.with_noun("second", "seconds")
  }
}

// The best figure so far, which is 0 for a kick that moved nothing or a nap of under a second. The
// scoreboard shows even that, since it has counted the kick, and a dash would say there was none.
pub fn Skill.best_in(self, log: ClimbLog) -> Size? {
  figures = log.events.filter_map(event => match event.what {
    :kicked(kick) if self == :kick => Size(kick.grains)
    :yawned(yawn) if self == :yawn => Size(yawn.degrees)
    :woke(slept) if self == :nap => Size(slept / ticks_per_second)
    else => none
  })

  figures.max()
}

// A 0 is no feat, so it isn't on a chick's page and sets no record, just as it gets no highlight.
pub fn Skill.feat_in(self, log: ClimbLog) -> Size? {
  best = try @best_in(log)
  if best > 0 { best } else { none }
}
