// The notebook's figures, as Win writes them out.
import fields { Fields }
import ../notebook/notebook { Notebook }
import ../notebook/page { Account, Page, time }
import ../notebook/records { Beaten, Contest }
import ../rules/venue { Venue }
import ./figures { Figure }

pub data RecordRow { contest: Text, figure: Text, holder: Text }
pub RecordRow is Fields

pub fn records_on(book: Notebook, venue: Venue) -> List<RecordRow> {
  pages = book.pages_from(venue)
  Contest.all.map(contest => {
    best = records.best_of(pages, contest)
    RecordRow {
      contest: contest.title,
      figure: best.map(it => contest.measure(it.figure)) else "–",
      holder: best.map(it => "{it.holder.name()}, No. {it.holder.number}") else "–",
    }
  })
}

pub fn describe(beaten: Beaten) -> Text {
  (contest, was) = (beaten.contest, beaten.record)
  "{contest.title}: {contest.measure(beaten.figure)}, beating {was.holder.name()}’s "
    + contest.measure(was.figure)
}

pub fn figures_of(climb: Account) -> List<Figure> {
  feats = [Contest.kick, :yawn, :nap].map(contest => Figure {
    label: contest.title,
    value: contest.figure_of(climb).map(figure => contest.measure(figure)) else "–",
  })

  [
    Figure { label: "50 cm", value: time(climb.first_split) },
    Figure { label: "100 cm", value: time(climb.second_split) },
    Figure { label: "Out in", value: time(climb.seconds) },
    Figure { label: "Place", value: climb.placing() },
    Figure { label: "Kicks", value: climb.kicks.with_commas() },
    Figure { label: "Naps", value: climb.naps.with_commas() },
  ] + feats
}

// A line for the foot of the page. It comes from that page alone, so it never changes.
pub fn jotting_on(its: Page) -> Text {
  if its.climb.naps == 0 { return "Not one nap. S. had a lie-down on its behalf." }

  if its.climb.place == 4 { return "Last out, and quite right. It was nice and warm." }
  jottings[(its.number - 1) % jottings.size]
}

const jottings: List<Text> = [
  "Remarkable feet. S. cried. (The ring is his tea.)",
  "Did not look back. They never do. S. waved anyway.",
  "Named by S. I was not consulted. It suits.",
  "Ten for the shake. Smudge is ash, not sentiment.",
  "S. says this one was his favorite. See also every other page.",
  "Gone in a moment. We stayed on a while.",
  "Roots to scale. Feet would not fit on the page.",
]
