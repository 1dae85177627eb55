// Win's notebook, which has a page for each chick that has got out.
import json { Json }
import ../rules/venue { Venue }
import ./page { Account, Number, Page }
import ./records { Beaten, Contest, holds, is_as_good, mark_of }
import ./stubs { Stub, Stubs, stub_of }

part proofs/keeping
part proofs/tearing

const latest_kept = 50

// The pages are oldest first. The newest is always kept, so the numbers go on from it. That goes
// for one that has been torn out too, as it does for a record's holder, so show only those that
// `Binder.pages_left` gives.
pub type Notebook { pub readonly pages: List<Page> }
  // allow(slow-guard): it never has more than 62 pages
  claim every later in 0..@pages.size {
    every i in 0..later { @pages[i].number < @pages[later].number }
  }

pub Notebook is Json

pub fn Notebook.new() -> Notebook { Notebook { pages: [] } }

pub fn Notebook.pages_from(self, venue: Venue) -> List<Page> {
  @pages.filter(page => page.climb.venue == venue)
}

// Whether another chick has this one's number.
pub fn Notebook.has_displaced(self, ours: Page) -> Bool {
  @pages.any(page => page.number == ours.number and page != ours)
}

// A chick's new page, and its ground's pages as they were just before.
pub data Entry { page: Page, all_earlier: List<Page> }

pub fn Entry.broke(self, contest: Contest) -> Beaten? {
  records.beaten_by(try contest.figure_of(@page.climb), contest, @all_earlier)
}

pub fn Entry.broken(self) -> List<Beaten> { Contest.all.filter_map(contest => @broke(contest)) }

pub fn Notebook.enter(edit self, climb: Account, torn: Stubs) -> Entry {
  spec all = old @pages + [result.page]
  spec next = (old @pages.last()?.number else 0) + 1

  // The chick gets the next number that no stub would hide, and just one page, which is the newest.
  claim result.page.climb == climb and result.page.number >= next and not torn.has(result.page)
  claim every number in next..result.page.number { torn.has(Page { number, climb }) }
  claim @pages.last() == result.page and result.all_earlier == old @pages_from(climb.venue)

  // No page is changed, and one stays just if it's among the latest 50 that are left, or holds a
  // record.
  claim every page in @pages { all.has(page) }
  claim every page in all {
    @pages.has(page)
      == ((not torn.has(page)
          and all.count(later => later.number > page.number and not torn.has(later)) < 50)
        or any contest: Contest { holds(page, contest, all) })
  }

  // While there's room, no page that's left is pushed out, however many chicks there have been.
  claim if old @pages.count(page => not torn.has(page)) < 50 {
    every page in old @pages { torn.has(page) or @pages.has(page) }
  }

  // No record is lost with the pages that go.
  claim every ever: List<Page> {
    if (old self).stands_for(ever) { @stands_for(ever + [result.page]) }
  }

  spec before = self
  var free: Number = (@pages.last()?.number else 0) + 1

  // The numbers may have begun again, and the seed may have come round too.
  while torn.has(Page { number: free, climb: copy climb }) { free += 1 }
  newest = Page { number: free, climb }
  entry = Entry { page: newest, all_earlier: @pages_from(climb.venue) }
  @pages.push(newest)
  whole = copy self
  @pages.retain(page => whole.is_among_the_latest(page, torn) or whole.has_a_record_by(page))
  prove every page in whole.pages { @does_justice_to(page) } by {
    prove every contest: Contest {
      mark_of(page.climb, contest) is none or any kept in @pages {
        kept.climb.venue == page.climb.venue and is_as_good(kept, page, contest)
      }
    } by {
      if mark_of(page.climb, contest) is not none { has_a_holder(whole, page, contest) }
    }
  }

  prove every ever: List<Page> {
    if before.stands_for(ever) { @stands_for(ever + [entry.page]) }
  } by {
    if before.stands_for(ever) { stays_complete(before, self, ever, entry.page) }
  }

  entry
}

fn Notebook.is_among_the_latest(self, page: Page, torn: Stubs) -> Bool {
  not torn.has(page)
    and @pages.count(later => later.number > page.number and not torn.has(later)) < latest_kept
}

fn Notebook.has_a_record_by(self, page: Page) -> Bool {
  claim if @pages.has(page) {
    result == any contest: Contest { holds(page, contest, @pages) }
  }

  rivals = @pages_from(page.climb.venue)
  Contest.all.any(contest => records.best_of(rivals, contest)?.holder.number == page.number)
}
