// Win's notebook, which has a page for each chick that has got out.
import json { Json }
import ../rules/venue { Venue }
import ./page { Account, Page }
import ./records { Beaten, Contest, holds, is_as_good, mark_of }

part proofs/keeping

const latest_kept = 50

// The pages are oldest first. The newest is always kept, so the numbers go on from it.
pub type Notebook { pub readonly pages: List<Page> }
  // allow(slow-guard): it never has more than 62 pages
  claim every later in 0..@pages.size {
    every i in 0..later { @pages[i].number < @pages[later].number }
  }

pub Notebook is Json

pub fn Notebook.new() -> Notebook { Notebook { pages: [] } }

pub fn Notebook.pages_from(self, venue: Venue) -> List<Page> {
  @pages.filter(page => page.climb.venue == venue)
}

// Whether another chick has this one's number.
pub fn Notebook.has_displaced(self, ours: Page) -> Bool {
  @pages.any(page => page.number == ours.number and page != ours)
}

// A chick's new page, and its ground's pages as they were just before.
pub data Entry { page: Page, earlier: List<Page> }

pub fn Entry.broke(self, contest: Contest) -> Beaten? {
  records.beaten_by(try contest.figure_of(@page.climb), contest, @earlier)
}

pub fn Entry.broken(self) -> List<Beaten> { Contest.all.filter_map(contest => @broke(contest)) }

pub fn Notebook.enter(edit self, climb: Account) -> Entry {
  spec all = old @pages + [result.page]

  // The chick gets the next number, and just one page, which is the newest.
  claim result.page.climb == climb and result.page.number == (old @pages.last()?.number else 0) + 1
  claim @pages.last() == result.page and result.earlier == old @pages_from(climb.venue)

  // No page is changed, and one stays just if it's among the latest 50 or holds a record.
  claim every page in @pages { all.has(page) }
  claim every page in all {
    @pages.has(page)
      == (result.page.number - page.number < 50
        or any contest: Contest { holds(page, contest, all) })
  }

  // No record is lost with the pages that go.
  claim every ever: List<Page> {
    if (old self).stands_for(ever) { @stands_for(ever + [result.page]) }
  }

  spec before = self
  newest = Page { number: (@pages.last()?.number else 0) + 1, climb }
  entry = Entry { page: newest, earlier: @pages_from(climb.venue) }
  @pages.push(newest)
  whole = copy self
  @pages.retain(page => page.number > newest.number - latest_kept or whole.has_a_record_by(page))
  prove every page in whole.pages { @does_justice_to(page) } by {
    prove every contest: Contest {
      mark_of(page.climb, contest) is none or any kept in @pages {
        kept.climb.venue == page.climb.venue and is_as_good(kept, page, contest)
      }
    } by {
      if mark_of(page.climb, contest) is not none { has_a_holder(whole, page, contest) }
    }
  }

  prove every ever: List<Page> {
    if before.stands_for(ever) { @stands_for(ever + [newest]) }
  } by {
    if before.stands_for(ever) { stays_complete(before, self, ever, newest) }
  }

  entry
}

fn Notebook.has_a_record_by(self, page: Page) -> Bool {
  claim if @pages.has(page) {
    result == any contest: Contest { holds(page, contest, @pages) }
  }

  rivals = @pages_from(page.climb.venue)
  Contest.all.any(contest => records.best_of(rivals, contest)?.holder.number == page.number)
}
