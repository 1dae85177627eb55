import ../notebook/binder { Binder }
import ../notebook/helpers as notes { binder_of }
import ../rules/venue { Venue }
import ./coverage { Coverage, Lead }

pub fn begun(venue: Venue, seed: Int, binder: Binder = binder_of([])) -> Coverage {
  var on_air = Coverage(venue, seed, 0, binder)
  on_air.begin()
  on_air
}

// A quarter of a second, as the page plays it.
pub fn play_frame(edit on_air: Coverage, edit binder: Binder, lead: Lead = :by_instinct) {
  on_air.advance(0.25, lead)
  climb = on_air.booking.chick_to_enter() else return
  on_air.take_entry(binder.book.enter(climb, binder.torn))
}

pub fn watched_to_the_result(edit binder: Binder, venue: Venue, seed: Int) -> Coverage {
  var on_air = begun(venue, seed, binder: binder)
  while on_air.segment != :results { play_frame(edit on_air, edit binder) }
  on_air
}
