// Dropping old pages never loses a record.
part of notebook

// `ever` has every page that has been entered. Each page in the notebook is one of those, and each
// feat on those is matched or beaten on the same ground by a page that's still there.
spec fn Notebook.stands_for(self, ever: [Page]) -> Bool {
  (every page in @pages { ever.has(page) }) and every page in ever { @does_justice_to(page) }
}

spec fn Notebook.does_justice_to(self, page: Page) -> Bool {
  every contest: Contest {
    mark_of(page.climb, contest) is none or any kept in @pages {
      kept.climb.venue == page.climb.venue and is_as_good(kept, page, contest)
    }
  }
}

// `Notebook.enter` claims the same of each later notebook.
pub proof fn begins_complete() { claim Notebook().stands_for([]) }

// Each feat in the notebook is matched or beaten by the holder of its record.
proof fn has_a_holder(book: Notebook, page: Page, contest: Contest) {
  require book.pages.has(page) and mark_of(page.climb, contest) is not none
  claim any holder in book.pages {
    holds(holder, contest, book.pages)
      and holder.climb.venue == page.climb.venue
      and is_as_good(holder, page, contest)
  }

  prove records.best_of(book.pages_from(page.climb.venue), contest) is some(best)
    and holds(best.holder, contest, book.pages)
}

proof fn stays_complete(before: Notebook, after: Notebook, ever: [Page], newest: Page) {
  require before.stands_for(ever) and after.stands_for(before.pages + [newest])
  claim after.stands_for(ever + [newest])
}

// So a record is the best that any entered chick has done on that ground.
pub proof fn records_are_of_all_time(book: Notebook, ever: [Page], venue: Venue, contest: Contest) {
  require book.stands_for(ever)
  claim if records.best_of(book.pages_from(venue), contest) is some(best) {
    ever.has(best.holder) and best.holder.climb.venue == venue and holds(best.holder, contest, ever)
  } else {
    every page in ever {
      page.climb.venue != venue or mark_of(page.climb, contest) is none
    }
  }
}
