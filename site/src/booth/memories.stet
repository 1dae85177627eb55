// What's said about the chicks in the notebook. An earlier chick's figure is always in the same
// line as its name.
//
// Another tab may enter a chick at any moment, even between two lines. So only an exchange's first
// line says how a record stands, and the rest are true for good.
import ../notebook/page { Page }
import ../notebook/records
import ../rules/record { ticks_per_second }
import ./captions { Line, sione }

// Sione's answer to a split, which sets it against the quickest earlier chick's.
pub fn on_split(cm: Int, tick: Int, earlier: [Page], turn: Int) -> Line? {
  quickest = (try records.best_of(earlier, :time)).holder
  theirs = if cm == 50 { quickest.climb.first_split } else { quickest.climb.second_split }
  gap = tick / ticks_per_second - theirs
  margin = gap.abs().with_noun("second", "seconds")
  side = if gap == 0 {
    "level with"
  } else if gap < 0 {
    "{margin} ahead of"
  } else {
    "{margin} behind"
  }

  standing = "{side} {quickest.name()}"
  wordings = [
    "And {standing}. Not that I’d ever compare them.",
    "Which makes it {standing}. I’ve got my thumb on the page.",
    "It’s {standing} at this mark. I love them both the same.",
    "I make that {standing}. Don’t tell either of them.",
  ]

  sione(wordings[turn % wordings.size])
}
