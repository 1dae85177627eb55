import ../rules/climb_log { Foot, Yawn }
import ../rules/reel { Feat, Reel }
import ../rules/tape { Tape }
import ./helpers { facts_in, highlight_of, stopwatch, words_of }

fn text_of(words: Exchange) -> Text { words.map(line => line.text).join(" ") }

// reel.tests checks each highlight against what can be seen in its clip.
test "each review gives its own highlight's foot, figure or time, and no other" (
  foot: Foot,
  extra: u8,
  tick: u16,
) {
  set_time_limit(120s)
  size = Int(extra) + 2
  truths: List<(Feat, List<Text>, List<Text>)> = [
    (:hatch, ["egg", "began"], []),
    (:kick(Kick { foot, grains: size }), ["foot"], ["{size} grains", "{foot.name} foot"]),
    (:yawn(Yawn { degrees: size, ticks: 300 }), ["yawn"], ["{size}°"]),
    (:nap(size * 30 + tick % 30), ["nap"], ["{size} seconds"]),
    (:seam, ["seam"], [stopwatch(tick)]),
    (:shake, ["shake"], []),
  ]

  var highlight = highlight_of(:hatch, tick)
  for (feat, subjects, facts) in truths {
    highlight.feat = feat
    for turn in 0..12 {
      said = text_of(review(highlight, turn))
      expect facts_in(said).sorted() == facts
      expect words_of(said).any(word => subjects.has(word))
    }
  }
}

// A chick yawns whenever it's left alone, and a review isn't told why.
test "the yawn of a chick that has never kicked isn't put down to tiredness" {
  var film = Tape(Climb(:warm_slope, 1)), reel = Reel()
  while not reel.watch(film).has(:yawn) { film.advance(none) }
  expect not film.live.is_tired()
  said = text_of(review(reel.best(:yawn) else panic("it has just yawned"), each(0..12)))
  expect ["tired", "weary", "exhaust", "heavy", "worn out"].filter(it => said.contains(it)) == []
}
