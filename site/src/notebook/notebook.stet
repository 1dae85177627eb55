// Win's notebook, which has a page for each chick that has got out.
import json { Json }
import ../rules/venue { Venue }
import ./page { Account, Page }
import ./records { Beaten, Contest }

const latest_kept = 50

// The pages are oldest first. The newest is always kept, so the numbers go on from it.
pub type Notebook { pub readonly pages: List<Page> }
  // allow(slow-guard): it never has more than 62 pages
  claim every later in 0..@pages.size {
    every i in 0..later { @pages[i].number < @pages[later].number }
  }

pub Notebook is Json

pub fn Notebook.new() -> Notebook { Notebook { pages: [] } }

pub fn Notebook.pages_from(self, venue: Venue) -> List<Page> {
  @pages.filter(page => page.climb.venue == venue)
}

// Whether another chick has this one's number.
pub fn Notebook.has_displaced(self, ours: Page) -> Bool {
  @pages.any(page => page.number == ours.number and page != ours)
}

// A chick's new page, and its ground's pages as they were just before.
pub data Entry { page: Page, earlier: List<Page> }

pub fn Entry.broke(self, contest: Contest) -> Beaten? {
  records.beaten_by(try contest.figure_of(@page.climb), contest, @earlier)
}

pub fn Entry.broken(self) -> List<Beaten> { Contest.all.filter_map(contest => @broke(contest)) }

pub fn Notebook.enter(edit self, climb: Account) -> Entry {
  newest = Page { number: (@pages.last()?.number else 0) + 1, climb }
  entry = Entry { page: newest, earlier: @pages_from(climb.venue) }
  @pages.push(newest)
  holders = @holders()
  @pages.retain(page => page.number > newest.number - latest_kept or holders.has(page.number))
  entry
}

fn Notebook.holders(self) -> List<Int> {
  Venue.all.flat_map(venue => {
    Contest.all.filter_map(contest => records.best_of(@pages_from(venue), contest)?.holder.number)
  })
}
