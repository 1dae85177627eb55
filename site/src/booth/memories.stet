// What's said about the chicks in the notebook. An earlier chick's figure is always in the same
// line as its name.
//
// Another tab may enter a chick at any moment, even between two lines. So only an exchange's first
// line says how a record stands, and the rest are true for good. A page may be torn out between two
// lines too, so a line that speaks of one has other words for that.
import ../notebook/page { Page, time }
import ../notebook/records { Beaten }
import ../rules/chance
import ../rules/climb_log { ticks_per_second }
import ../rules/skill { Skill }
import ./captions { Exchange, Line, in_turn, sione, win }

// A later chick may have lost its page, so nobody says that this one was the last.
pub fn recall(greeting: Str, latest: Page, turn: Int) -> Exchange {
  (name, climb) = (latest.name(), latest.climb)
  in_turn(turn, [
    [
      win("{greeting}, where {name} got out in {time(climb.seconds)}."),
      sione("I still look up whenever something flies over."),
    ],
    [
      win("{greeting}, scene of {name}’s {climb.kicks.with_noun("kick", "kicks")}."),
      sione("I could take you through them. I’ve been asked not to."),
    ],
    [
      win("{greeting}, where {name} came {climb.placing()}."),
      sione("And never writes. But that’s the young for you."),
    ],
    [
      win("{greeting}, where {name} took {climb.naps.with_noun("nap", "naps")}."),
      sione("And I wouldn’t have had it any other way."),
    ],
  ])
}

// Sione's answer to a split, which sets it against the quickest earlier chick's.
pub fn on_split(cm: Int, tick: Int, all_earlier: [Page], turn: Int) -> Line? {
  quickest = (try records.best_of(all_earlier, :time)).holder
  theirs = if cm == 50 { quickest.climb.first_split } else { quickest.climb.second_split }
  gap = tick / ticks_per_second - theirs
  margin = gap.abs().with_noun("second", "seconds")
  side = if gap == 0 {
    "level with"
  } else if gap < 0 {
    "{margin} ahead of"
  } else {
    "{margin} behind"
  }

  standing = "{side} {quickest.name()}"
  wordings = [
    sione("And {standing}. Not that I’d ever compare them."),
    sione("Which makes it {standing}. I’ve got my thumb on the page.")
      .or_if_torn(quickest, "Which makes it {standing}. I know that climb by heart."),
    sione("It’s {standing} at this mark. I love them both the same."),
    sione("I make that {standing}. Don’t tell either of them."),
  ]

  wordings[turn % wordings.size]
}

// Our figure, the holder's name and the holder's figure.
fn particulars(beaten: Beaten) -> (Text, Text, Text) {
  (contest, was) = (beaten.contest, beaten.record)
  (contest.measure(beaten.figure), was.holder.name(), contest.measure(was.figure))
}

// The chick is still underground, so the record isn't ours yet.
pub fn record_beaten(beaten: Beaten, turn: Int) -> Exchange {
  ((ours, holder, theirs), feat) = (particulars(beaten), beaten.contest.name)
  in_turn(turn, [
    [
      win("A {feat} of {ours}. That beats {holder}’s record of {theirs}."),
      sione("It only counts if it gets out. No pressure."),
    ],
    [
      sione("Win! {ours}! That {feat} beats {holder}’s record, {theirs}!"),
      win("I had noticed. I’ve broken my pencil."),
    ],
    [
      win("The record {feat} here is {holder}’s {theirs}. Ours beats it with {ours}."),
      sione("Nobody tell {holder}."),
    ],
  ])
}

// This follows a highlight's review.
pub fn record_broken(beaten: Beaten, turn: Int) -> Exchange {
  (ours, holder, theirs) = particulars(beaten)
  in_turn(turn, [
    [
      win("That {ours} beat {holder}’s record of {theirs}."),
      sione("I was there. I shall be telling people."),
    ],
    [
      sione("And {ours} broke the record, Win. {holder} had it, with {theirs}."),
      win("And would have been very decent about it."),
    ],
    [
      win("For the book: {ours} beat the old record, {holder}’s {theirs}."),
      sione("She crossed it out so gently."),
    ],
  ])
}

pub fn record_time(beaten: Beaten, turn: Int) -> Exchange {
  (ours, holder, theirs) = particulars(beaten)
  in_turn(turn, [
    [
      win("And {ours} broke the record. {holder} had it, with {theirs}."),
      sione("I thought it looked brisk. My tea’s still hot."),
    ],
    [
      sione("Was it, Win? Tell me it was."),
      win("It was a record. {ours} beat {holder}’s {theirs}, on both my watches."),
    ],
    [
      sione("That was a record time! {ours}, and {holder} took {theirs}!"),
      win("Voice down, Sione. Though I did squeak."),
    ],
  ])
}

pub fn naming(ours: Page) -> Exchange {
  name = ours.name()
  in_turn(ours.number - 1, [
    [
      win("It needs a name for the book, Sione.").or_if_torn(ours, "It needs a name, Sione."),
      sione("{name}. I knew as soon as I saw the feet."),
      win("{name}. There. In ink.").or_if_torn(ours, "{name}. I shan’t forget."),
    ],
    [sione("I name that chick {name}."), win("It can’t hear you."), sione("It knows.")],
    [
      win("You’ve thought of a name. I can always tell."),
      sione("{name}."),
      win("Yes. It was, rather."),
    ],
    [sione("Goodbye, {name}. That’s its name, Win."), win("I’d already written it down.")],
    [
      sione("I’d like to call that one {name}, if nobody minds."),
      win("Nobody has minded for forty-one years."),
    ],
  ])
}

// Something for a quiet spell.
pub fn reminiscence(pages_left: [Page], turn: Int) -> Exchange {
  theirs = pages_left[chance.below(pages_left.size, turn, 0)]
  (name, climb) = (theirs.name(), theirs.climb)
  var memories: List<Exchange> = [
    [
      sione("Do you remember {name}? Out in {time(climb.seconds)}, and never looked back."),
      win("They don’t. I try not to take it personally."),
    ],
    [
      win(
        "{name} got out of here in {climb.kicks.with_noun("kick", "kicks")}. I have it in front of me."
      ),
      sione("You don’t need it in front of you.")
        .or_if_torn(theirs, "You’d know it in your sleep."),
    ],
    [sione("I wonder where {name} is now."), win("Somewhere warm, standing on those feet.")],
  ]

  if climb.best_kick is some(grains) {
    memories.push([
      sione(
        "{name} once moved {Skill.kick.measure(grains)} with one kick. I felt it in the flask."
      ),
      win("The story grows, but I do check the figure."),
    ])
  }

  if climb.widest_yawn is some(degrees) {
    memories.push([
      sione("I often think of {name}’s yawn. {Skill.yawn.measure(degrees)}."),
      win("I know you do. I can hear your jaw."),
    ])
  }

  if climb.longest_nap is some(seconds) {
    memories.push([
      win("{name} once slept for {Skill.nap.measure(seconds)}, on this very ground."),
      sione("And we never said a word. One of our best talks."),
    ])
  }

  in_turn(turn, memories)
}
