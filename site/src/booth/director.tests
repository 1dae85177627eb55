import ../notebook/stubs { Stubs }
import ../rules/chance
import ../rules/climb { full_energy }
import ../rules/climb_log { clock }
import ../rules/grid { Spot }
import ../rules/guide { Guide }
import ../rules/helpers { Errands, coaxed_or_guided, lures_for }
import ../rules/neighbors
import ../rules/venue { Venue }
import ./helpers as booth { highlight_of, words_of }
import ./reviews

fn dozing() -> Climb {
  var ours = Climb(:warm_slope, 0)
  for _ in 0..900 { ours.advance(none) }
  ours
}

fn no_history() -> History { History { all_earlier: [], torn: Stubs() } }

fn opening_of(cue: Cue?) -> Text {
  if cue is some(:say(lines)) { lines[0].text } else { "" }
}

test "the bigger news comes first, and stale news is let go" {
  var director = Director(0)
  director.hear(:ours(:opened_seam), 600)
  director.hear(:ours(:dozed_off), 890)
  director.hear(:ours(:rain_began), 880)
  expect opening_of(director.next(dozing(), [], 0.5, no_history())).starts_with("Rain on the roof")
  expect opening_of(director.next(dozing(), [], 0.5, no_history())) == "Nap number 1 is under way."
  expect director.next(dozing(), [], 0.5, no_history()) is none
}

test "nobody says that a chick is stuck once it's free" {
  var director = Director(0)
  director.hear(:ours(:got_stuck), 899)
  expect director.next(dozing(), [], 0.5, no_history()) is none
}

test "nobody says that a chick is tired once it has slept that off" {
  var ours = Climb(:warm_slope, 0), director = Director(0)
  ways = Guide(ours.burrow.course)
  while ours.log.count(:tired) == 0 { ours.advance(coaxed_or_guided(ours, [], ways)) }
  director.hear(:ours(:tired), ours.tick)
  while ours.energy < full_energy { ours.advance(none) }
  ours.advance(coaxed_or_guided(ours, [], ways))
  expect opening_of(director.next(ours, [], 0.5, no_history())) == ""
}

// Some calls speak of how things stand, and the rest of something that has happened.
fn is_fair_to_call(what: Happening, ours: Climb) -> Bool {
  match what {
    :dozed_off => ours.activity == :dozing
    :woke(_) => ours.activity != :dozing
    :tired => ours.activity != :dozing and ours.energy < full_energy / 4
    :got_stuck => ours.is_stuck
    :rain_began => ours.is_raining()
    :rain_ended => not ours.is_raining()
    :bumped(_) | :opened_seam | :met_damp | :passed(_) => true
    :hatched | :kicked(_) | :yawned(_) | :broke_through | :surfaced => true
  }
}

fn advance_and_check_calls(edit ours: Climb, lure: Spot?) {
  ours.advance(lure)
  if ours.tick % 10 != 0 { return }
  for event in ours.log.events.filter(it => not is_fair_to_call(it.what, ours)) {
    var director = Director(0)
    director.hear(:ours(event.what), event.tick)
    expect opening_of(director.next(ours, [], 0.5, no_history())) == ""
  }
}

test "however long news has had to wait, it's only called while it's still true" (
  venue: Venue,
  seed: u16,
  errands: Errands,
) {
  set_time_limit(120s)
  var ours = Climb(venue, seed)
  ways = Guide(ours.burrow.course)

  // Errands alone would seldom tire the chick.
  for _ in 0..1500 {
    advance_and_check_calls(edit ours, coaxed_or_guided(ours, [], ways))
  }

  for _ in 0..chance.below(300, seed, 0) { advance_and_check_calls(edit ours, none) }
  for lure in lures_for(errands) { advance_and_check_calls(edit ours, lure) }
}

test "a nap is time for the next chapter of the friendship" {
  var director = Director(1)
  expect opening_of(director.next(dozing(), [], 2.0, no_history())) == "Tea? It’s the ginger one."
  expect director.chapters_told == 1
}

test "at either mark, a split is compared with the quickest neighbor's real one at that mark" {
  set_time_limit(120s)

  // Cinder is nearly always the quickest, so the others get their turn without it.
  var nests = neighbors.nests_around(:warm_slope, 0).reversed(), first: (Int, Text)? = none
  nests.truncate(each(1..=3))
  cm = each(50, 100)
  for tick in 1..=7000 {
    for edit nest in nests {
      nest.advance()
      if first is none and nest.climb.risen_cm() == cm { first = (tick, nest.who.title) }
    }
  }

  (best, leader) = first else panic("someone is past the mark by now")
  verdicts: List<(Int, Text)> = [
    (-1, ", ahead of every nest on the hill."),
    (0, ". That’s level with {leader}."),
    (30, ". That’s 1 second behind {leader}."),
    (1800, ". That’s 60 seconds behind {leader}."),
  ]

  for (later_by, verdict) in verdicts {
    said = analysis.split(cm, best + later_by, nests)[0].text
    expect said == "Through {cm} centimeters in {clock(best + later_by)}{verdict}"
  }
}

test "a nap's length is given in seconds, and each foot is credited with its own grains" {
  var ours = dozing()
  while ours.log.kicks().is_empty() { ours.advance(ours.burrow.chick.moved(0, -50)) }
  waking = calls.call(:woke(95), ours, each(0..3)) else panic("the chick is awake")
  expect waking.any(line => line.text.contains("3 seconds"))

  // The first kick is always the left foot's.
  grains = ours.log.grains_moved()
  expect grains > 0
  expect analysis.remark(ours, [], 1)[0].text == "Grains so far: left foot {grains}, right foot 0."
}

test "one centimeter isn't plural" {
  var ours = Climb(:warm_slope, 0)
  while ours.risen_cm() < 1 { ours.advance(ours.burrow.chick.moved(0, -50)) }
  next_door = analysis.remark(ours, [Nest { who: :cinder, climb: ours }], 0)
  expect next_door[0].text == "Around the grounds, Cinder has reached 1 centimeter."
  while ours.activity != :dozing { ours.advance(none) }
  nap = calls.call(:dozed_off, ours, 1) else panic("the chick is asleep")
  expect nap[0].text == "It’s gone for the nap, Win. At 1 centimeter."
}

const words_for_all: List<Text> = [
  "all", "whole", "every", "entire", "entirely", "completely", "end", "lot", "empty", "emptied",
]

const words_for_running: List<Text> = [
  "run", "runs", "running", "ran", "goes", "going", "gone", "loose", "loosened", "pours", "falls",
]

// The booth isn't told how much of a seam has run, and it may only be a few grains.
test "whatever is said of a seam, live or over its replay, is true of one that was dammed" {
  turn = each(0..12)
  live = calls.call(:opened_seam, Climb(:warm_slope, 0), turn) else panic("a seam is always news")
  exchange = each(live, reviews.review(highlight_of(:seam, 450), turn))
  expect words_of(exchange[0].text).any(word => word is "seam" | "sand")
  for line in exchange {
    words = words_of(line.text.replace("all day", ""))
    expect words.filter(word => words_for_all.has(word)) == []
    expect words.has("some") or words.filter(word => words_for_running.has(word)) == []
  }
}
