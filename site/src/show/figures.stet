// The scoreboard's figures, all read from the climbs' own logs or from an earlier chick's page.
import fields { Fields }
import ../notebook/page { Page, time }
import ../notebook/records
import ../rules/climb { Climb }
import ../rules/climb_log { Happening, clock }
import ../rules/neighbors { Nest }
import ../rules/skill { Skill }

pub const our_name = "Our chick"

pub data Standing { nest: Text, first_split: Text, second_split: Text, finish: Text }
pub Standing is Fields

pub data Marker { key nest: Text, risen_cm: Int, is_dozing: Bool }

pub data Figure { key label: Text, value: Text }

fn for_each_nest<T: Owned>(ours: Climb, nests: [Nest], read_off: fn(Str, Climb) -> T) -> List<T> {
  var all = nests.map(nest => read_off(nest.who.title, nest.climb))
  all.insert(0, read_off(our_name, ours))
  all
}

pub fn standings(ours: Climb, nests: [Nest]) -> List<Standing> {
  for_each_nest(ours, nests, (name, its) => Standing {
    nest: name,
    first_split: time_of(its, :passed(50)),
    second_split: time_of(its, :passed(100)),
    finish: time_of(its, :surfaced),
  })
}

// The row that goes below the four nests, if there has been an earlier chick.
pub fn quickest_of(all_earlier: [Page]) -> List<Standing> {
  quickest = records.best_of(all_earlier, :time)?.holder else return []
  [
    Standing {
      nest: quickest.name(),
      first_split: time(quickest.climb.first_split),
      second_split: time(quickest.climb.second_split),
      finish: time(quickest.climb.seconds),
    },
  ]
}

fn time_of(its: Climb, what: Happening) -> Text { its.log.tick_of(what).map(clock) else "–" }

pub fn markers(ours: Climb, nests: [Nest]) -> List<Marker> {
  for_each_nest(ours, nests, (name, its) => {
    Marker { nest: name, risen_cm: its.risen_cm(), is_dozing: its.activity == :dozing }
  })
}

pub fn statistics(ours: Climb) -> List<Figure> {
  log = ours.log
  (kick, yawn) = (Skill.kick.best_in(log), Skill.yawn.best_in(log))
  [
    Figure { label: "Kicks", value: log.kicks().size.with_commas() },
    Figure { label: "Grains moved", value: log.grains_moved().with_commas() },
    Figure { label: Skill.kick.title, value: kick.map(grains => "{grains}") else "–" },
    Figure { label: "Naps", value: "{log.count(:dozed_off)}" },
    Figure { label: "Time asleep", value: clock(log.ticks_asleep(ours.tick)) },
    Figure {
      label: Skill.yawn.title,
      value: yawn.map(degrees => Skill.yawn.measure(degrees)) else "–",
    },
    Figure { label: "Seams opened", value: "{log.count(:opened_seam)}" },
    Figure { label: "Root bumps", value: "{log.count(:bumped(:root))}" },
    Figure { label: "Pumice bumps", value: "{log.count(:bumped(:pumice))}" },
  ]
}
