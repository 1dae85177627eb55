// Replays. A clip is a copy of the climb as it once was, and the lures that it was then offered.
// Playing it runs the same rules again, and the claims here say that this gives the same frames.
import ./climb { Climb }
import ./grid { Spot }

// The longest clip that can be cut. The tape keeps between one and two times this much.
pub const longest_clip = 90

// `filmed` has each state that the live climb was really in, from the clip's start to its end.
pub type Clip {
  pub readonly frame: Climb,
  pub readonly played: Size = 0,
  lures: List<Spot?> = [],
  filmed: ProofOnly<List<Climb>>,
}
  claim @filmed.size == @lures.size + 1 and @played <= @lures.size
  // A replay shows what really happened, down to the last grain.
  claim identical(@frame, @filmed[@played])
  claim every i in 0..@lures.size { leads_to(@filmed[i], @lures[i], @filmed[i + 1]) }

fn advanced(before: Climb, lure: Spot?) -> Climb {
  var next = before
  next.advance(lure)
  next
}

spec fn leads_to(before: Climb, lure: Spot?, after: Climb) -> Bool {
  identical(advanced(before, lure), after)
}

fn clip_from(start: Climb) -> Clip { Clip { frame: start, filmed: proof_only([start]) } }

pub fn Clip.ticks_left(self) -> Int { @lures.size - @played }

pub spec fn Clip.last_frame(self) -> Climb { @filmed[@lures.size] }

pub fn Clip.advance(edit self) {
  claim identical(@filmed, old @filmed)
  claim @played == min(old @played + 1, @lures.size)

  if @played == @lures.size { return }
  @frame.advance(@lures[@played])
  @played += 1
}

// `history` has every state that the live climb has been in.
pub type Tape {
  pub readonly live: Climb,
  older: Clip,
  newer: Clip,
  history: ProofOnly<List<Climb>>,
}
  claim @history.size > 0 and identical(@history[@history.size - 1], @live)
  claim is_end_of(@history, @older.filmed) and is_end_of(@history, @newer.filmed)
  claim every i in 0..@history.size { @history[i].tick == i }
  // There's always enough on the tape for the longest clip.
  claim @older.played == 0 and @newer.played == 0
  claim @older.lures.size >= min(@live.tick, longest_clip)

// Each frame of the clip is the state that this climb was in at that tick.
pub spec fn Tape.has_filmed(self, clip: Clip) -> Bool {
  every frame in clip.filmed {
    0 <= frame.tick < @history.size and identical(frame, @history[frame.tick])
  }
}

spec fn is_end_of(history: [Climb], filmed: [Climb]) -> Bool {
  filmed.size <= history.size and every i in 0..filmed.size {
    identical(filmed[i], history[history.size - filmed.size + i])
  }
}

pub fn Tape.new(start: Climb) -> Tape {
  proved require start.tick == 0
  claim identical(result.history, [start])

  Tape {
    live: start,
    older: clip_from(start),
    newer: clip_from(start),
    history: proof_only([start]),
  }
}

pub fn Tape.advance(edit self, lure: Spot?) {
  claim leads_to(old @live, lure, @live)
  claim identical(@history, old @history + [@live])

  if @newer.lures.size >= longest_clip { @older = replace(edit @newer, clip_from(@live)) }
  @live.advance(lure)
  @history = proof_only(@history + [@live])
  @older.extend(lure, @live)
  @newer.extend(lure, @live)
}

fn Clip.extend(edit self, lure: Spot?, outcome: Climb) {
  proved require leads_to(@filmed[@lures.size], lure, outcome)
  claim identical(@filmed, old @filmed + [outcome])

  @lures.push(lure)
  @filmed = proof_only(@filmed + [outcome])
}

// Cuts a clip of what has just happened.
pub fn Tape.last(self, ticks: Size) -> Clip {
  claim is_end_of(@history, result.filmed)
  claim @has_filmed(result) and identical(result.last_frame(), @live)
  claim if ticks <= longest_clip { result.frame.tick == max(@live.tick - ticks, 0) }

  var clip = @older
  while clip.ticks_left() > ticks { clip.advance() }

  clip
}
