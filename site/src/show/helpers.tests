import ../notebook/notebook { Notebook }
import ../notebook/stubs { Stubs }
import ../rules/venue { Venue }
import ./coverage { Coverage, Lead }

pub fn begun_with(book: Notebook, venue: Venue, seed: Int) -> Coverage {
  var on_air = Coverage(venue, seed, 0, book: book)
  on_air.begin()
  on_air
}

// A quarter of a second, as the page plays it.
pub fn play_frame(
  edit on_air: Coverage,
  edit book: Notebook,
  lead: Lead = :by_instinct,
  torn: Stubs = Stubs(),
) {
  on_air.advance(0.25, lead)
  if on_air.chick_to_enter() is some(climb) { on_air.take_entry(book.enter(climb, torn: torn)) }
}

pub fn watched_to_the_result(edit book: Notebook, venue: Venue, seed: Int) -> Coverage {
  var on_air = begun_with(book, venue, seed)
  while on_air.segment != :results { play_frame(edit on_air, edit book) }
  on_air
}
