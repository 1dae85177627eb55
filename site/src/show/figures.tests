import ../rules/climb { Activity }
import ../rules/neighbors
import ../rules/venue { Venue }

// A second scorer, who never sees the record, and counts only what the chick is seen to do.
type Scorer {
  grains_by_kick: List<Int> = [],
  naps: Int = 0,
  ticks_asleep: Int = 0,
  widest_yawn: Int = 0,
  times: List<Text> = [],
}

fn Scorer.watch(edit self, its: Climb) {
  has_just_begun = its.activity_ticks() == 0
  if its.sprays.last() is some(spray) and spray.tick == its.tick {
    @grains_by_kick[@grains_by_kick.size - 1] += spray.tosses.size
  }

  if its.activity is :kicking(_) and has_just_begun { @grains_by_kick.push(0) }
  if its.activity is :yawning(yawn) { @widest_yawn = max(@widest_yawn, yawn.degrees) }
  if its.activity == :dozing { @ticks_asleep += 1 }
  if its.activity == :dozing and has_just_begun { @naps += 1 }
  if @times.size < 3 and its.burrow.chick.y == [400, 250, 100][@times.size] {
    @times.push(clock(its.tick))
  }
}

test "the scoreboard agrees with a scorer who only watches" {
  venue = each(Venue.all)
  var nest = Nest { who: :tephra, climb: Climb(venue, 5) }, scorer = Scorer {}
  for _ in 0..9000 {
    nest.advance()
    scorer.watch(nest.climb)
  }

  shown = Map.of(statistics(nest.climb), figure => (figure.label, figure.value))
  expect shown.get("Kicks") == "{scorer.grains_by_kick.size}"
  expect shown.get("Grains moved") == scorer.grains_by_kick.sum().with_commas()
  expect shown.get("Best kick") == "{scorer.grains_by_kick.max() else 0}"
  expect shown.get("Naps") == "{scorer.naps}"
  expect shown.get("Time asleep") == clock(scorer.ticks_asleep)
  expect shown.get("Widest yawn") == "{scorer.widest_yawn}°"
  expect shown.get("Seams opened") == "{venue.seams}"

  [ours, theirs] = standings(Climb(venue, 1), [nest]) else panic("there are two nests")
  expect ours == Standing { nest: "Our chick", first_split: "–", second_split: "–", finish: "–" }
  expect [theirs.first_split, theirs.second_split, theirs.finish] == scorer.times
}

test "a bump is put down to what the chick really ran into" {
  var ours = Climb(each(Venue.all), each(0..3))
  while ours.burrow.course.obstacle_at(ours.burrow.chick.moved(0, -1)) is none
      and not ours.is_out() {
    ours.advance(ours.burrow.chick.moved(0, -50))
  }

  met = ours.burrow.course.obstacle_at(ours.burrow.chick.moved(0, -1))
  ours.advance(ours.burrow.chick.moved(0, -50))
  shown = Map.of(statistics(ours), figure => (figure.label, figure.value))
  expect shown.get("Root bumps") == if met == :root { "1" } else { "0" }
  expect shown.get("Pumice bumps") == if met == :pumice { "1" } else { "0" }
}
