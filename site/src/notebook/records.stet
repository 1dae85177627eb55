// A ground's four records. They're worked out from its pages each time they're asked for, so
// there's no second copy to drift from those.
import ../rules/skill { Skill }
import ./page { Account, Page }

part proofs/ranking

pub table Contest | title: Str       | skill: Skill? {
  time            | "Quickest climb" | none
  kick            | Skill.kick.title | :kick
  yawn            | Skill.yawn.title | :yawn
  nap             | Skill.nap.title  | :nap
}

pub table contest_in(skill: Skill) -> Contest {
  :kick => :kick
  :yawn => :yawn
  :nap  => :nap
}

pub fn Contest.figure_of(self, climb: Account) -> Size? {
  match self {
    :time => climb.seconds
    :kick => climb.best_kick
    :yawn => climb.widest_yawn
    :nap => climb.longest_nap
  }
}

pub fn Contest.measure(self, figure: Size) -> Text {
  if @skill is some(scored) { scored.measure(figure) } else { page.time(figure) }
}

// The lower rank is the better.
fn Contest.rank(self, figure: Size) -> Int {
  if self == :time { figure } else { -figure }
}

pub data Best { holder: Page, figure: Size }

// `pages` are all from one ground.
pub fn best_of(pages: [Page], contest: Contest) -> Best? {
  claim if result is some(best) {
    pages.has(best.holder)
      and mark_of(best.holder.climb, contest) is some(mark)
      and best.figure == mark.abs()
      and every other in pages { is_as_good(best.holder, other, contest) }
  } else {
    every page in pages { mark_of(page.climb, contest) is none }
  }

  holder = try pages.min_by(page => {
    (
      contest.figure_of(page.climb).map(figure => contest.rank(figure)) else Int.max_value(),
      page.number,
    )
  })

  Best { figure: try contest.figure_of(holder.climb), holder }
}

// A figure of ours, and the record that it has beaten.
pub data Beaten { key contest: Contest, figure: Size, record: Best }

pub fn beaten_by(figure: Size, contest: Contest, all_earlier: [Page]) -> Beaten? {
  spec ours = if contest == :time { -Int(figure) } else { Int(figure) }

  // The first figure of a kind beats nothing, and nor does a tie.
  claim (result is not none)
    == ((any page in all_earlier { mark_of(page.climb, contest) is not none })
      and every page in all_earlier {
        if mark_of(page.climb, contest) is some(theirs) { ours > theirs }
      })

  claim if result is some(it) {
    it.contest == contest and it.figure == figure and best_of(all_earlier, contest) == it.record
  }

  record = try best_of(all_earlier, contest)
  if contest.rank(figure) >= contest.rank(record.figure) { return none }
  Beaten { contest, figure, record }
}
