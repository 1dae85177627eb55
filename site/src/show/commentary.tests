// A fact checker, who hears each line as it's begun and looks at how things stand just then.
import ../booth/analysis
import ../booth/friendship
import ../booth/helpers as booth { facts_in, stopwatch, words_of }
import ../booth/memories
import ../notebook/helpers as notes { a_plod, binder_of }
import ../notebook/page { Account, Page }
import ../rules/chance
import ../rules/climb { Climb }
import ../rules/climb_log { Foot, Happening }
import ../rules/grid { Spot }
import ../rules/helpers { lures_for }
import ../rules/neighbors { Nest }
import ../rules/reel { Highlight }
import ../rules/venue { Venue }
import ./coverage { Coverage }
import ./helpers as show { begun }

fn ash_in(ours: Climb) -> Int {
  spots =
    List.filled_by(grid.width * grid.height, i => Spot { x: i % grid.width, y: i / grid.width })
  spots.count(spot => ours.burrow.ground.at(spot) is :ash | :trodden | :damp | :clod)
}

fn height_of(its: Climb) -> Text {
  ((grid.egg.y - its.burrow.chick.y) / 3).with_noun("centimeter", "centimeters")
}

fn grains_of(ours: Climb, foot: Foot) -> Text {
  ours.log.kicks().sum(kick => if kick.foot == foot { kick.grains } else { 0 }).with_commas()
}

fn finish_of(its: Climb) -> Text {
  stopwatch(its.log.tick_of(:surfaced) else panic("that chick isn't out"))
}

fn last_nap(ours: Climb) -> Text {
  naps = ours.log.events.filter_map(it => if it.what is :woke(slept) { slept / 30 } else { none })
  seconds = naps.last_where(it => it > 0) else panic("it hasn't woken from a nap")
  seconds.with_noun("second", "seconds")
}

fn named_in(line: Str, nests: [Nest]) -> read Climb {
  nests.first_where(nest => line.contains(nest.who.title))?.climb else panic("no nest is named")
}

fn split_facts(cm: Int, line: Str, ours: Climb, nests: [Nest]) -> List<Text> {
  tick = ours.log.tick_of(:passed(cm)) else panic("it hasn't got that far")
  var facts: List<Text> = ["{cm} centimeters", stopwatch(tick)]
  quickest = nests.filter_map(nest => nest.climb.log.tick_of(:passed(cm))).min() else (tick + 1)
  expect line.contains("ahead of every nest") == (tick < quickest)
  if tick < quickest { return facts }
  expect named_in(line, nests).log.tick_of(:passed(cm)) == quickest
  gap = tick / 30 - quickest / 30
  if gap > 0 { facts.push(gap.with_noun("second", "seconds")) }
  facts
}

// The figures that a live line has to give. A line that isn't known here may give none.
fn facts_for(line: Str, ours: Climb, nests: [Nest]) -> List<Text> {
  kicks = ours.log.kicks().size.with_noun("kick", "kicks")
  (yawns, naps) = (ours.log.yawns().size, ours.log.count(:dozed_off))
  if line.contains("of ash to go") { return ["150 centimeters"] }
  if line.contains("Nap number") { return ["{naps}"] }
  if line.contains("gone for the nap") { return [height_of(ours)] }
  if says_any(line, ["Awake, after", "of it wasted", "in the book"]) { return [last_nap(ours)] }
  if line.contains("Through 50") { return split_facts(50, line, ours, nests) }
  if line.contains("Through 100") { return split_facts(100, line, ours, nests) }
  if says_any(line, ["is asleep at", "has reached"]) { return [height_of(named_in(line, nests))] }
  if line.contains("has surfaced") { return [finish_of(named_in(line, nests))] }
  if line.contains("A good shake") { return [finish_of(ours)] }
  if line.contains("grains of ash") { return ["{ash_in(ours).with_commas()} grains"] }
  if line.contains("one bird") { return [kicks, naps.with_noun("nap", "naps")] }
  if words_of(line).last() is some("yawn" | "yawns") {
    return [kicks, yawns.with_noun("yawn", "yawns")]
  }

  if line.contains("Grains so far") {
    return ["left foot", grains_of(ours, :left), "right foot", grains_of(ours, :right)]
  }

  []
}

fn says_any(line: Str, phrases: [Str]) -> Bool { phrases.any(phrase => line.contains(phrase)) }

// News may wait a few seconds, and then be in the second line of its exchange.
fn has_just(ours: Climb, what: Happening) -> Bool {
  ours.log.events.any(event => event.what == what and ours.tick - event.tick < 12 * 30)
}

fn expect_true(line: Str, ours: Climb, nests: [Nest]) {
  expect (line, facts_in(line)) == (line, facts_for(line, ours, nests))
  if says_any(line, ["is asleep at", "has reached", "looks very empty"]) {
    theirs = named_in(line, nests)
    expect line.contains("is asleep") == (theirs.activity == :dozing)
    expect line.contains("empty") == theirs.is_out()
  }

  if says_any(line, ["Nap number", "gone for the nap", "Eyes shut", "Asleep."]) {
    expect ours.activity == :dozing
  }

  if says_any(line, ["legs are getting heavy", "sleepy"]) { expect ours.is_tired() }
  if says_any(line, ["No way through", "go around", "having a think"]) { expect ours.is_stuck }
  if says_any(line, ["Rain on", "A shower", "Here’s the rain"]) { expect ours.is_raining() }
  if says_any(line, ["rain has passed", "Sun’s out"]) { expect not ours.is_raining() }
  if says_any(line, ["Into the damp", "Damp ash", "wet layer"]) { expect has_just(ours, :met_damp) }
  if says_any(line, ["seam", "some sand", "Fine sand,"]) { expect has_just(ours, :opened_seam) }
  if words_of(line).has("root") { expect has_just(ours, :bumped(:root)) }
  if words_of(line).has("pumice") { expect has_just(ours, :bumped(:pumice)) }
}

fn facts_of(showing: Highlight) -> List<Text> {
  match showing.feat {
    :kick(kick) => ["{kick.foot.name} foot", kick.grains.with_noun("grain", "grains")]
    :yawn(yawn) => ["{yawn.degrees}°"]
    :nap(ticks) => [(ticks / 30).with_noun("second", "seconds")]
    :seam => [stopwatch(showing.tick)]
    :hatch | :shake => []
  }
}

fn is_of_the_friendship(line: Str) -> Bool {
  List.filled_by(15, i => friendship.chapter(i)).any(chapter => chapter.any(it => it.text == line))
}

test "however the chick is led, each line is true as it's begun, and so is any remark in hand" {
  set_time_limit(120s)
  (venue, seed) = (each(Venue.all), each(0..6))
  lures = lures_for(List.filled_by(seed, i => u16(100 * Int(venue) + 10 * seed + i)))
  var on_air = begun(venue, seed), heard = 1, frames = 0
  while on_air.segment != :results or on_air.captions.seconds_of_silence() < 30.0 {
    tick = on_air.tape.live.tick
    on_air.advance(0.25, if tick < lures.size { :coaxed(lures[tick]) } else { :by_instinct })
    (ours, nests) = (on_air.tape.live, on_air.nests)
    for line in on_air.captions.said[heard..] {
      if on_air.replay is some(playing) {
        expect facts_in(line.text).filter(it => not facts_of(playing.highlight).has(it)) == []
      } else if not is_of_the_friendship(line.text) {
        expect_true(line.text, ours, nests)
      }
    }

    heard = on_air.captions.said.size
    frames += 1

    // Remarks wait for a quiet spell, so few of them would be heard.
    if frames % 5 == 0 {
      expect_true(analysis.remark(ours, nests, frames / 5)[0].text, ours, nests)
    }
  }

  // The transcript was never so full that a line went by unheard.
  expect 40 < heard < 300
}

// A chick's time, best kick, widest yawn and longest nap. The greater figure is always the better.
fn marks_of(climb: Account) -> List<(Int, Text)?> {
  [
    (-climb.seconds, stopwatch(30 * climb.seconds)),
    climb.best_kick.map(it => (Int(it), "{it} grains")),
    climb.widest_yawn.map(it => (Int(it), "{it}°")),
    climb.longest_nap.map(it => (Int(it), it.with_noun("second", "seconds"))),
  ]
}

fn marks_so_far(ours: Climb) -> List<(Int, Text)?> {
  naps = ours.log.events.filter_map(it => if it.what is :woke(slept) { slept } else { none })
  marks_of(Account {
    ..a_plod(ours.venue),
    seconds: ours.log.tick_of(:surfaced).map(tick => tick / 30) else 99_999,
    best_kick: ours.log.kicks().map(kick => Size(kick.grains)).max(),
    widest_yawn: ours.log.yawns().map(yawn => Size(yawn.degrees)).max(),
    longest_nap: naps.map(slept => Size(slept / 30)).max(),
  })
}

fn holder_of(kind: Int, earlier: [Page]) -> Page? {
  best = try earlier.filter_map(it => marks_of(it.climb)[kind]?.0).max()
  earlier.first_where(it => marks_of(it.climb)[kind]?.0 == best)
}

// This one knows every chick that has been entered, in any tab, and in what order.
type Historian { earlier: List<Page> = [], ours: Page? = none, split: (Int, Page?) = (0, none) }

fn Historian.see(edit self, entered: Page, venue: Venue) {
  if entered.climb.venue == venue and @ours is none { @earlier.push(entered) }
}

fn Historian.expect_true_of(self, named: Page, line: Str, ours: Climb) {
  expect (line, @earlier.has(named)) == (line, true)
  (facts, theirs) = (facts_in(line), named.climb)
  if line.contains("record") {
    kinds = [0, 1, 2, 3].filter(kind => {
      (some(mine), some(was)) = (marks_so_far(ours)[kind], marks_of(theirs)[kind]) else return false
      mine.0 > was.0
        and holder_of(kind, @earlier) == named
        and facts.sorted() == [mine.1, was.1].sorted()
    })

    expect (line, kinds.size) == (line, 1)
  } else if says_any(line, ["ahead of", "behind", "level with"]) {
    (cm, quickest) = @split
    tick = ours.log.tick_of(:passed(cm)) else panic("it hasn't got that far")
    gap = tick / 30 - if cm == 50 { theirs.first_split } else { theirs.second_split }
    expect quickest == named and line.contains("level") == (gap == 0)
    expect line.contains("ahead") == (gap < 0) and line.contains("behind") == (gap > 0)
    expect facts == if gap == 0 { [] } else { [gap.abs().with_noun("second", "seconds")] }
  } else {
    truths = marks_of(theirs).filter_map(mark => mark?.1)
      + ["{theirs.kicks} kicks", theirs.naps.with_noun("nap", "naps")]
    expect (line, facts.filter(fact => not truths.has(fact))) == (line, [])
    if line.contains(" came ") {
      expect line.contains(["first", "second", "third", "fourth"][theirs.place - 1])
    }
  }
}

// The later chicks tend to be the better, so that the records keep changing hands.
fn another_tabs_chick(seed: Int, number: Int) -> Account {
  var dice = chance.Dice { seed: 100 * seed + number }
  Account {
    ..a_plod(Venue.all[dice.between(0, 2)]),
    first_split: dice.between(45, 60),
    second_split: dice.between(80, 130),
    seconds: dice.between(230, 300) - 3 * number,
    place: dice.between(1, 4),
    kicks: dice.between(150, 400),
    naps: dice.between(1, 9),
    best_kick: dice.between(100, 200) + 8 * number,
    widest_yawn: dice.between(30, 45) + number,
    longest_nap: dice.between(1, 3) + number / 3,
  }
}

test "what's said of the notebook is true as it's begun, while another tab keeps entering chicks" {
  set_time_limit(120s)
  (venue, seed) = (each(Venue.all), each(0..6))
  lures = lures_for(List.filled_by(seed % 3, i => u16(100 * Int(venue) + 10 * seed + i)))
  var binder = binder_of([Account { ..another_tabs_chick(seed, 1), venue }])
  var historian = Historian { earlier: binder.book.pages }
  var on_air = begun(venue, seed, binder: binder), heard = 0, recalled = 0, frames = 0
  while on_air.segment != :results {
    tick = on_air.tape.live.tick
    on_air.advance(0.25, if tick < lures.size { :coaxed(lures[tick]) } else { :by_instinct })
    if on_air.booking.chick_to_enter() is some(climb) {
      on_air.take_entry(binder.book.enter(climb, binder.torn))
      historian.ours = binder.book.pages.last()
    }

    ours = on_air.tape.live
    for line in on_air.captions.said[heard..].map(it => it.text) {
      for cm in [50, 100] {
        if line.contains("Through {cm}") { historian.split = (cm, holder_of(0, historian.earlier)) }
      }

      named = binder.book.pages.first_where(it => line.contains(it.name()))
      if named is some(chick) and chick != historian.ours {
        historian.expect_true_of(chick, line, ours)
        recalled += 1
      } else if on_air.replay is some(playing) {
        expect facts_in(line).filter(it => not facts_of(playing.highlight).has(it)) == []
      } else if not is_of_the_friendship(line) {
        expect_true(line, ours, on_air.nests)
      }

      expect named is not none or not says_any(line, ["record", "beat"])
    }

    heard = on_air.captions.said.size
    frames += 1

    // The names don't come round, so each belongs to one chick.
    if frames % 31 == 0 and binder.book.pages.size < 35 {
      climb = another_tabs_chick(seed, binder.book.pages.size + 1)
      historian.see(binder.book.enter(climb, binder.torn).page, venue)
      on_air.read_up(binder)
    }
  }

  expect recalled >= 3 and heard < 300
}

test "each reminiscence is true of the chick that it names, and tells of no feat that there wasn't" {
  wakeful = Account { ..another_tabs_chick(0, 2), naps: 0, widest_yawn: none, longest_nap: none }
  earlier = [
    Page { number: 1, climb: another_tabs_chick(0, 1) },
    Page { number: 2, climb: wakeful },
  ]
  (historian, ours) = (Historian { earlier }, Climb(:warm_slope, 0))
  var wordings = Set<Text>()
  for turn in 0..100 {
    [opening, answer] = memories.reminiscence(earlier, turn) else panic("it's two lines")
    named = earlier.first_where(it => opening.text.contains(it.name())) else panic("it has a name")
    historian.expect_true_of(named, opening.text, ours)
    expect facts_in(answer.text) == []
    expect named.number == 1 or not says_any(opening.text, ["slept", "yawn"])
    wordings.add(opening.text)
  }

  expect wordings.size == 6 + 4
}

test "at any frame rate, the chick is shaking and then flying by the time that they say so" {
  frame = each(0.25, 0.1, 1.0 / 60.0, 1.0 / 144.0)
  var on_air = begun(:black_beach, 21)
  while on_air.tape.live.risen_cm() < 145 { on_air.advance(0.25, :by_instinct) }
  for words in ["A good shake", "It flies"] {
    while on_air.captions.said.last()?.text.contains(words) != true {
      on_air.advance(frame, :by_instinct)
    }

    pose = on_air.shot.puppet.pose
    expect if words == "It flies" { pose.wing_span > 0.5 } else { pose.fluff > 0.0 }
  }
}
