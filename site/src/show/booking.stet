// Where our chick stands with the notebook, from Win's first pencil mark until Sione has named it.
import ../booth/captions { Exchange }
import ../booth/memories
import ../notebook/binder { Binder }
import ../notebook/notebook { Entry }
import ../notebook/page { Account }
import ../notebook/trail { Trail }
import ../rules/climb { Climb }
import ../rules/neighbors { Nest }
import ./write_up

// A chick is due only until the end of the frame, when the page enters it.
pub type Stage = buried | due(Account) | entered(Entry)

pub type Booking {
  pub readonly stage: Stage = :buried,
  pencil: Trail = Trail(),
  has_named_it: Bool = false,
}

pub fn Booking.new() -> Booking { Booking {} }

// This is called after each tick. Win's pencil stops at daylight, and leaves out the hop to the
// perch.
pub fn Booking.take_notes(edit self, ours: Climb, nests: [Nest]) {
  claim if old @stage is :buried {
    (@stage is :buried) == not ours.is_out()
      and @pencil.been == old @pencil.been + [ours.burrow.chick]
  } else {
    identical(@stage, old @stage)
  }

  if @stage is not :buried { return }
  @pencil.follow(ours.burrow.chick)
  if ours.is_out() { @stage = :due(write_up.account_of(ours, nests, @pencil)) }
}

pub fn Booking.chick_to_enter(self) -> Account? {
  if @stage is :due(climb) { climb } else { none }
}

pub fn Booking.take_entry(edit self, take entry: Entry) {
  if @stage is :due(_) { @stage = :entered(entry) }
}

pub fn Booking.entry(self) -> read Entry? {
  if @stage is :entered(entry) { entry } else { none }
}

// A browser has no lock on the notebook, so if two chicks surface in the same instant, one's page
// may be saved over the other's. That one is entered afresh, which is long before Sione names it.
pub fn Booking.check_against(edit self, binder: Binder) {
  ours = copy (@entry()?.page else return)
  if not @has_named_it and binder.book.has_displaced(ours) and not binder.torn.has(ours) {
    @stage = :due(ours.climb)
  }
}

// They call a record time, and Sione names the chick. That's done once, after it has been entered.
pub fn Booking.name_it(edit self, turn: Int) -> Exchange? {
  if @has_named_it or @stage is not :entered(_) { return none }
  @has_named_it = true
  entry = try @entry()
  news = entry.broke(:time).map(beaten => memories.record_time(beaten, turn)) else []
  news + memories.naming(entry.page)
}
