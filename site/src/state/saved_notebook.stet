// The notebook and its stubs, as they're saved in the browser and shared between its tabs.
import json
import storage
import widgets/toasts
import ../notebook/binder { Binder }
import ../notebook/notebook { Entry, Notebook }
import ../notebook/page { Account, Page }
import ../notebook/stubs { Stub, Stubs, stub_of }

live saved_book =
  storage.slot("notebook", Notebook(), shows_notice: false, on.outside_change: read_stubs())

// Each stub is a key of its own, which is never removed. A browser has no lock on its storage, but
// this way no tab's save can undo a tear, and no tear can undo a save.
const stub_prefix = "torn-out/"

var torn = saved_stubs()
var unsaved_stubs = List<Stub>()
live other_tabs = storage.watch(stub_prefix, on.outside_change: read_stubs())

pub live binder = Binder { book: @saved_book.value, torn: @torn }
pub live pages_left = @binder.pages_left()
pub live is_book_unsaved = @saved_book.has_failed
pub live is_tear_unsaved = not @unsaved_stubs.is_empty()

// This stays true after a fresh notebook has taken its place.
pub var was_book_unreadable = false

pub const unreadable_notice = "Win’s notebook couldn’t be read, so earlier chicks may be missing."

pub const unsaved_notice =
  "Win’s notebook couldn’t be saved, so its new pages are only in this tab."

// The number and the broken records come from the newest notebook, which any tab may have saved.
pub fn enter(climb: Account) -> Entry {
  read_stubs()
  stubs = copy @torn
  entry = @saved_book.change(newest => newest.enter(climb, stubs))
  save_stubs()
  if @is_book_unsaved { toasts.show(unsaved_notice, kind: :error, duration: 12s) }
  entry
}

// Returns false if the page had already gone.
pub fn tear_out(its: Page) -> Bool {
  read_stubs()
  if not @pages_left.has(its) { return false }
  @torn.add(stub_of(its))
  @unsaved_stubs.push(stub_of(its))
  save_stubs()
  true
}

// A stub counts as saved once it has been read back.
fn save_stubs() {
  for stub in @unsaved_stubs { _ = Storage.set(:local, stub_prefix + json.encode(stub), "") }
  read_stubs()
}

fn read_stubs() {
  saved = saved_stubs()
  for stub in saved.all { @torn.add(stub) }
  @unsaved_stubs.retain(stub => not saved.all.has(stub))
}

fn saved_stubs() -> Stubs {
  var saved = Stubs()
  for key in Storage.keys(:local) {
    saved.add(json.try_decode<Stub>(key.strip_prefix(stub_prefix) else continue) else continue)
  }

  saved
}

// A hidden tab may be frozen, and then it hears nothing.
task read_stubs_on_waking {
  loop {
    await Window.wait_for(["visibilitychange"])
    read_stubs()
  }
}

task tell_if_unreadable {
  run while @saved_book.is_unreadable

  @was_book_unreadable = true

  // A hidden tab gets no frames, so this waits until there's someone to tell.
  _ = await Window.next_frame()
  toasts.show(unreadable_notice, kind: :error, duration: 12s)
}
