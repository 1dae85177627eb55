// What it means to hold a record, said without the notebook's own ways of reading and comparing.
part of records

// The greater mark is always the better.
pub spec fn mark_of(climb: Account, contest: Contest) -> Int? {
  match contest {
    :time => -Int(climb.seconds)
    :kick => Int(try climb.best_kick)
    :yawn => Int(try climb.widest_yawn)
    :nap => Int(try climb.longest_nap)
  }
}

// A tie stays with the earlier chick.
pub spec fn is_as_good(one: Page, other: Page, contest: Contest) -> Bool {
  theirs = mark_of(other.climb, contest) else return true
  mark_of(one.climb, contest) is some(ours)
    and (ours > theirs or (ours == theirs and one.number <= other.number))
}

// No chick in `pages` has done better on the holder's ground.
pub spec fn holds(holder: Page, contest: Contest, pages: [Page]) -> Bool {
  mark_of(holder.climb, contest) is not none and every other in pages {
    other.climb.venue != holder.climb.venue or is_as_good(holder, other, contest)
  }
}
