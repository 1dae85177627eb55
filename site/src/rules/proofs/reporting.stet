// What a tick may put in the log, and what it has to.
part of climb

spec fn reports_truly(before: Climb, after: Climb) -> Bool {
  after.log.carries_on(before.log, after.tick)
    and every i in before.log.events.size..after.log.events.size {
      is_true_to(after.log.events[i].what, before.activity, after.tick - before.activity_began)
    }
}

// A feat is only logged of a chick that has been doing that very thing, for `ticks` ticks.
spec fn is_true_to(what: Happening, doing: Activity, ticks: Int) -> Bool {
  match what {
    :hatched => doing == :hatching
    :kicked(kick) => doing is :kicking(so_far) and so_far.foot == kick.foot
    :yawned(yawn) => doing == :yawning(yawn) and ticks >= yawn.ticks
    :woke(slept) => doing == :dozing and ticks == slept
    else => true
  }
}

// A chick that's stuck has either just said so, or was stuck in the same place before.
spec fn reports_if_stuck(before: Climb, after: Climb) -> Bool {
  if after.is_stuck and not after.is_out() {
    (before.is_stuck and after.burrow.chick == before.burrow.chick)
      or any i in before.log.events.size..after.log.events.size {
        after.log.events[i].what == :got_stuck
      }
  }
}
