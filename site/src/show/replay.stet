// Plays a highlight in slow motion, and holds it at its best moment for Win to draw on.
import ../picture/geometry { progress }
import ../picture/shot { Lens, Shot }
import ../rules/climb { kick_ticks }
import ../rules/climb_log { ticks_per_second }
import ../rules/reel { Feat, Highlight }

const chalking_seconds = 2.6
const held_seconds = 4.6

pub type Replay {
  pub readonly highlight: Highlight,
  pub readonly shot: Shot,
  pub readonly is_underlined: Bool,
  part_of_tick: F64 = 0.0,
  seconds_held: F64 = 0.0,
}

pub fn Replay.new(take highlight: Highlight, is_underlined: Bool = false) -> Replay {
  Replay { shot: Shot(highlight.clip.frame, lens_for(highlight.feat)), highlight, is_underlined }
}

fn lens_for(feat: Feat) -> Lens {
  if feat == :seam { :wide } else { :close }
}

table speed_for(feat: Feat) -> F64 {
  :kick(_) => 0.16
  :seam    => 0.7
  _        => 0.4
}

// How many ticks before the end of its clip a feat is at its best.
fn peak_of(feat: Feat) -> Int {
  match feat {
    :kick(_) => kick_ticks * 2 / 3
    :yawn(yawn) => yawn.ticks / 2
    :shake => 28
    else => 8
  }
}

fn Replay.is_held(self) -> Bool {
  @highlight.clip.ticks_left() == peak_of(@highlight.feat) and @seconds_held < held_seconds
}

pub fn Replay.is_over(self) -> Bool { @highlight.clip.ticks_left() == 0 }

// How much of the diagram has been drawn, from 0 to 1.
pub fn Replay.chalked(self) -> F64 {
  if @is_held() { progress(@seconds_held, 0.0, chalking_seconds) } else { 0.0 }
}

pub fn Replay.advance(edit self, seconds: F64) {
  if @is_held() {
    @seconds_held += seconds
    return
  }

  slowed = seconds * speed_for(@highlight.feat)
  @part_of_tick += slowed * F64(ticks_per_second)
  while @part_of_tick >= 1.0 and not @is_held() {
    @part_of_tick -= 1.0
    @highlight.clip.advance()
  }

  if @is_held() or @is_over() { @part_of_tick = 0.0 }
  @shot.follow(@highlight.clip.frame, lens_for(@highlight.feat), @part_of_tick, slowed)
}
