// What's left of the pages that have been torn out. A stub hides its page in any copy of the
// notebook, however old, so tearing one out needn't write in the notebook at all.
import json { Json }
import ../rules/venue { Venue }
import ./page { Number, Page }

// The number isn't enough, since a notebook that couldn't be read or saved may give it out again.
pub data Stub { number: Number, venue: Venue, seed: Int }
pub Stub is Json { is_saved = true }

pub fn stub_of(page: Page) -> Stub {
  Stub { number: page.number, venue: page.climb.venue, seed: page.climb.seed }
}

pub type Stubs { pub readonly all: Set<Stub> }
  // There's no undo.
  claim every method {
    every stub in old @all { @all.has(stub) }
  }

pub fn Stubs.new() -> Stubs { Stubs { all: Set() } }

pub fn Stubs.add(edit self, stub: Stub) {
  claim every other: Stub { @all.has(other) == (old @all.has(other) or other == stub) }

  @all.add(stub)
}

pub fn Stubs.has(self, page: Page) -> Bool { @all.has(stub_of(page)) }

pub fn Stubs.pages_left(self, pages: [Page]) -> List<Page> { pages.filter(page => not @has(page)) }
