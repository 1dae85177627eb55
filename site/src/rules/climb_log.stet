// All that has happened on a climb. Every statistic is worked out from this list each time it's
// asked for, so there's no second copy to drift from it.
import ./course

pub const ticks_per_second = 30

pub type Foot = left | right
pub data Kick { foot: Foot, grains: Int }
pub data Yawn { degrees: Int, ticks: Int }

pub type Happening =
  | hatched
  | kicked(Kick)
  | yawned(Yawn)
  | dozed_off
  | woke(slept: Int)
  | tired
  | bumped(course.Kind)
  | got_stuck
  | opened_seam
  | met_damp
  | rain_began
  | rain_ended
  | passed(cm: Int)
  | broke_through
  | surfaced

pub data Event { tick: Int, what: Happening }

pub type ClimbLog { pub readonly events: List<Event> = [] }

pub fn ClimbLog.new() -> ClimbLog { ClimbLog {} }

// This is the only way to change a log, so the past is never rewritten.
pub fn ClimbLog.add(edit self, tick: Int, what: Happening) {
  claim @events == old @events + [Event { tick, what }]

  @events.push(Event { tick, what })
}

pub spec fn ClimbLog.is_in_order(self, now: Int) -> Bool {
  every later in 0..@events.size {
    @events[later].tick <= now and every i in 0..later { @events[i].tick <= @events[later].tick }
  }
}

// Nothing has changed since `before`, except that some events have been added at the tick `now`.
pub spec fn ClimbLog.carries_on(self, before: ClimbLog, now: Int) -> Bool {
  before.events.size <= @events.size and every i in 0..@events.size {
    if i < before.events.size { @events[i] == before.events[i] } else { @events[i].tick == now }
  }
}

pub fn ClimbLog.count(self, what: Happening) -> Int { @events.count(event => event.what == what) }

pub fn ClimbLog.tick_of(self, what: Happening) -> Int? {
  @events.first_where(event => event.what == what)?.tick
}

pub fn ClimbLog.kicks(self) -> List<Kick> {
  @events.filter_map(event => if event.what is :kicked(kick) { kick } else { none })
}

pub fn ClimbLog.yawns(self) -> List<Yawn> {
  @events.filter_map(event => if event.what is :yawned(yawn) { yawn } else { none })
}

pub fn ClimbLog.grains_moved(self) -> Int { @kicks().sum(kick => kick.grains) }

pub fn ClimbLog.grains_by(self, foot: Foot) -> Int {
  @kicks().filter(kick => kick.foot == foot).sum(kick => kick.grains)
}

// This includes a nap that's still going on at the tick `now`.
pub fn ClimbLog.ticks_asleep(self, now: Int) -> Int {
  var total = 0
  for event in @events {
    if event.what == :dozed_off { total += now - event.tick }
    if event.what is :woke(_) { total -= now - event.tick }
  }

  total
}

// A number of ticks as a stopwatch shows it, such as 2:05.
pub fn clock(ticks: Int) -> Text {
  seconds = ticks / ticks_per_second
  "{seconds / 60}:{(seconds % 60).zero_pad(2)}"
}
