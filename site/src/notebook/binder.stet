// The notebook together with its stubs. A torn-out page may still be in the notebook, so neither is
// passed around without the other.
//
// A list of pages is named for which it has. `all_earlier` includes those that have been torn out,
// since a record stands whatever becomes of its page. `pages_left` leaves them out, and it's all
// that may be shown or remembered.
import ../rules/venue { Venue }
import ./notebook { Notebook }
import ./page { Page }
import ./stubs { Stubs }

pub data Binder { book: Notebook, torn: Stubs }

pub fn Binder.pages_left(self) -> List<Page> { @torn.pages_left(@book.pages) }

pub fn Binder.history_of(self, venue: Venue) -> History {
  History { all_earlier: @book.pages_from(venue), torn: @torn }
}

// The part of the binder that a broadcast from one ground needs.
pub data History { all_earlier: List<Page>, torn: Stubs }

pub fn History.pages_left(self) -> List<Page> { @torn.pages_left(@all_earlier) }
