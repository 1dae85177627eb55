// What's said about the chicks in the notebook. An earlier chick's figure is always in the same
// line as its name.
//
// Another tab may enter a chick at any moment, even between two lines. So only an exchange's first
// line says how a record stands, and the rest are true for good.
import ../notebook/page { Page, time }
import ../notebook/records
import ../rules/record { ticks_per_second }
import ./captions { Exchange, Line, in_turn, sione, win }

// A later chick may have lost its page, so nobody says that this one was the last.
pub fn recall(greeting: Str, latest: Page, turn: Int) -> Exchange {
  (name, climb) = (latest.name(), latest.climb)
  in_turn(turn, [
    [
      win("{greeting}, where {name} got out in {time(climb.seconds)}."),
      sione("I still look up whenever something flies over."),
    ],
    [
      win("{greeting}, scene of {name}’s {climb.kicks.with_noun("kick", "kicks")}."),
      sione("I could take you through them. I’ve been asked not to."),
    ],
    [
      win("{greeting}, where {name} came {climb.placing()}."),
      sione("And never writes. But that’s the young for you."),
    ],
    [
      win("{greeting}, where {name} took {climb.naps.with_noun("nap", "naps")}."),
      sione("And I wouldn’t have had it any other way."),
    ],
  ])
}

// Sione's answer to a split, which sets it against the quickest earlier chick's.
pub fn on_split(cm: Int, tick: Int, earlier: [Page], turn: Int) -> Line? {
  quickest = (try records.best_of(earlier, :time)).holder
  theirs = if cm == 50 { quickest.climb.first_split } else { quickest.climb.second_split }
  gap = tick / ticks_per_second - theirs
  margin = gap.abs().with_noun("second", "seconds")
  side = if gap == 0 {
    "level with"
  } else if gap < 0 {
    "{margin} ahead of"
  } else {
    "{margin} behind"
  }

  standing = "{side} {quickest.name()}"
  wordings = [
    "And {standing}. Not that I’d ever compare them.",
    "Which makes it {standing}. I’ve got my thumb on the page.",
    "It’s {standing} at this mark. I love them both the same.",
    "I make that {standing}. Don’t tell either of them.",
  ]

  sione(wordings[turn % wordings.size])
}

pub fn naming(ours: Page) -> Exchange {
  name = ours.name()
  in_turn(ours.number - 1, [
    [
      win("It needs a name for the book, Sione."),
      sione("{name}. I knew as soon as I saw the feet."),
      win("{name}. There. In ink."),
    ],
    [sione("I name that chick {name}."), win("It can’t hear you."), sione("It knows.")],
    [
      win("You’ve thought of a name. I can always tell."),
      sione("{name}."),
      win("Yes. It was, rather."),
    ],
    [sione("Goodbye, {name}. That’s its name, Win."), win("I’d already written it down.")],
    [
      sione("I’d like to call that one {name}, if nobody minds."),
      win("Nobody has minded for forty-one years."),
    ],
  ])
}
