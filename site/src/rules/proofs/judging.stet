// What the reel has to show, said without the reel's own ways of scoring and cutting.
part of reel

spec fn happening_of(feat: Feat) -> Happening {
  match feat {
    :hatch => :hatched
    :kick(kick) => :kicked(kick)
    :yawn(yawn) => :yawned(yawn)
    :nap(ticks) => :woke(ticks)
    :seam => :opened_seam
    :shake => :surfaced
  }
}

// The first and last ticks that a viewer has to see, counted from the feat's entry in the log.
// They take in the shell's bursting, all of a kick or a yawn, a nap's last second, a seam's first
// two, and the shake from its first tenth of a second on.
spec fn span_of(feat: Feat) -> (Int, Int) {
  match feat {
    :hatch => (-33, 0)
    :kick(_) => (-kick_ticks, 0)
    :yawn(yawn) => (-yawn.ticks, 0)
    :nap(_) => (-ticks_per_second, 0)
    :seam => (-1, 2 * ticks_per_second)
    :shake => (72, 129)
  }
}

spec fn Highlight.shows_its_feat(self) -> Bool {
  (span, ending) = (span_of(@feat), @clip.last_frame())
  (any event in ending.log.events { event.tick == @tick and event.what == happening_of(@feat) })
    and @clip.frame.tick <= max(@tick + span.0, 0)
    and ending.tick >= @tick + span.1
}

// The category that a happening competes in, and its mark there. Naps are timed in whole seconds.
spec fn entry_for(what: Happening) -> (Category, Int)? {
  match what {
    :hatched => (:hatch, 1)
    :kicked(kick) => (:kick, kick.grains)
    :yawned(yawn) => (:yawn, yawn.degrees)
    :woke(slept) => (:nap, slept / ticks_per_second)
    :opened_seam => (:seam, 1)
    :surfaced => (:shake, 1)
    else => none
  }
}

spec fn wait_for(category: Category) -> Int {
  match category {
    :seam => seam_delay
    :shake => shake_delay
    else => 0
  }
}

// A tie goes to the earlier feat.
spec fn Highlight.is_as_good_as(self, category: Category, mark: Int, tick: Int) -> Bool {
  entry_for(happening_of(@feat)) is some(ours)
    and ours.0 == category
    and (ours.1 > mark or (ours.1 == mark and @tick <= tick))
}

spec fn Reel.does_justice_to(self, event: Event, now: Int) -> Bool {
  if entry_for(event.what) is some((category, mark))
      and mark > 0
      and event.tick + wait_for(category) <= now {
    any highlight in @highlights { highlight.is_as_good_as(category, mark, event.tick) }
  }
}

// Each feat that's over by the tick `now` has a highlight that's at least as good.
pub spec fn Reel.has_the_best(self, events: [Event], now: Int) -> Bool {
  every event in events { @does_justice_to(event, now) }
}

pub spec fn Reel.is_cut_from(self, film: Tape) -> Bool {
  every it in @highlights {
    film.has_filmed(it.clip) and it.tick + wait_for(category_of(it.feat)) <= film.live.tick
  }
}
