// The page's state, and all the ways in which someone can change it.
import json
import storage
import widgets/dialog
import widgets/toasts
import ./notebook/binder { Binder }
import ./notebook/notebook { Notebook }
import ./notebook/page { Page }
import ./notebook/stubs { Stub, Stubs, stub_of }
import ./picture/geometry { Point, at }
import ./rules/reel { Category }
import ./rules/venue { Venue }
import ./show/coverage { Coverage }
import ./show/hand { Hand, Pointer, arrow_for }

// Each climb's seed comes through a port, so that a test can run the same climb beside the page.
pub port Seeds {
  pick() -> Int
}

pub data RandomSeeds {}

pub RandomSeeds is Seeds {
  fn pick(self) -> Int { Random.below(1_000_000) }
}

// The commentators pick up their conversation where they left it, on another day or in another tab.
// If that can't be saved, the slot still keeps this tab's place, and the loss isn't worth a notice.
live chapters_told = storage.slot("chapters-told", u32(0), shows_notice: false)

live saved_book =
  storage.slot("notebook", Notebook(), shows_notice: false, on.outside_change: read_up())

// Each stub is a key of its own, which is never removed. A browser has no lock on its storage, but
// this way no tab's save can undo a tear, and no tear can undo a save.
const stub_prefix = "torn-out/"

var torn = saved_stubs()
var unsaved_stubs = List<Stub>()
live other_tabs = storage.watch(stub_prefix, on.outside_change: read_up())

pub live binder = Binder { book: @saved_book.value, torn: @torn }
pub live pages_left = @binder.pages_left()
pub live is_book_unsaved = @saved_book.has_failed
pub live is_tear_unsaved = not @unsaved_stubs.is_empty()

// This stays true after a fresh notebook has taken its place.
pub var was_book_unreadable = false

pub const unreadable_notice = "Win’s notebook couldn’t be read, so earlier chicks may be missing."

pub const unsaved_notice =
  "Win’s notebook couldn’t be saved, so its new pages are only in this tab."

pub var on_air = new_coverage(:warm_slope)
pub var coaxing = Hand()
pub var is_paused = false
pub var is_just_watching = false

pub live segment = @on_air.segment
pub live can_coax = @segment == :climbing and not @is_just_watching and not @is_paused

fn new_coverage(venue: Venue) -> Coverage {
  Coverage(venue, Seeds.pick(), @chapters_told.value, @binder)
}

fn go_to(venue: Venue) {
  drop_lure()
  @on_air = new_coverage(venue)
  @is_paused = false
}

pub fn begin() { @on_air.begin() }

// A climb can't be had back, so this asks first, until its result has been shown.
pub action new_egg(venue: Venue) {
  skip if running

  if @on_air.has_result_to_come() {
    cover()
    loss = if @segment == :climbing { "highlights" } else { "result" }
    is_sure = await dialog.confirm(
      "Leave this nest?",
      detail: "You won’t see this chick’s {loss}.",
      accept: "Leave",
      decline: "Stay",
    )
    uncover()
    if not is_sure { return }
  }

  go_to(venue)
}

pub fn play(playlist: [Category]) {
  @is_paused = false
  @on_air.play(playlist)
}

pub fn next_highlight() {
  @is_paused = false
  @on_air.next_highlight()
}

pub fn skip_highlights() {
  @is_paused = false
  @on_air.show_results()
}

pub fn toggle_pause() {
  drop_lure()
  @is_paused = not @is_paused
}

pub fn set_just_watching(is_on: Bool) {
  drop_lure()
  @is_just_watching = is_on
}

// `size` is that of the main picture, in pixels.
pub fn advance(seconds: F64, size: Point) {
  if @is_paused { return }

  // The highlights wait for an answer, or they'd show what the question says will be missed.
  if new_egg.running and @segment == :highlights { return }
  @coaxing.aim(@on_air.shot.camera(size), @on_air.tape.live.burrow.chick)
  @on_air.skip_to_chapter(@chapters_told.value)
  told = @on_air.director.chapters_told
  @on_air.advance(seconds, if @is_just_watching { :by_instinct } else { :coaxed(@coaxing.lure) })
  enter_if_due()
  if @on_air.director.chapters_told != told { save_place(@on_air.director.chapters_told) }
}

fn saved_stubs() -> Stubs {
  var saved = Stubs()
  for key in Storage.keys(:local) {
    saved.add(json.try_decode<Stub>(key.strip_prefix(stub_prefix) else continue) else continue)
  }

  saved
}

fn read_up() {
  saved = saved_stubs()
  for stub in saved.all { @torn.add(stub) }
  @unsaved_stubs.retain(stub => not saved.all.has(stub))
  @on_air.read_up(@binder)
}

// A hidden tab may be frozen, and then it hears nothing.
task read_up_on_waking {
  loop {
    await Window.wait_for(["visibilitychange"])
    read_up()
  }
}

// Returns false if the page had already gone.
pub fn tear_out(its: Page) -> Bool {
  read_up()
  if not @pages_left.has(its) { return false }
  @torn.add(stub_of(its))
  @unsaved_stubs.push(stub_of(its))
  save_stubs()
  true
}

// A stub counts as saved once it has been read back.
fn save_stubs() {
  for stub in @unsaved_stubs { _ = Storage.set(:local, stub_prefix + json.encode(stub), "") }
  read_up()
}

// The number and the broken records come from the newest notebook, which any tab may have saved.
fn enter_if_due() {
  climb = @on_air.chick_to_enter() else return
  read_up()
  stubs = copy @torn
  @on_air.take_entry(@saved_book.change(newest => newest.enter(climb, stubs)))
  save_stubs()
  if @is_book_unsaved { toasts.show(unsaved_notice, kind: :error, duration: 12s) }
}

task tell_if_unreadable {
  run while @saved_book.is_unreadable

  @was_book_unreadable = true

  // A hidden tab gets no frames, so this waits until there's someone to tell.
  _ = await Window.next_frame()
  toasts.show(unreadable_notice, kind: :error, duration: 12s)
}

// Another tab may just have got further.
fn save_place(told: Int) {
  @chapters_told.change(saved => saved = max(saved, u32.wrap(told)))
}

// Call this as a dialog opens. It will take the keys and the pointer, so the chick mustn't be left
// following them, and it may hide the captions, so the friendship has to wait for `uncover`.
pub fn cover() {
  drop_lure()
  @on_air.set_covered(true)
}

pub fn uncover() { @on_air.set_covered(false) }

fn drop_lure() { @coaxing = Hand() }

fn pointer_of(event: PointerEvent) -> Pointer {
  Pointer { id: event.id, can_hover: not event.touch }
}

pub fn move_pointer(event: PointerEvent) {
  if @can_coax { @coaxing.point_at(pointer_of(event), at(event.x, event.y)) }
}

pub fn press_pointer(event: PointerEvent) {
  if @can_coax and event.button == 0 { @coaxing.press(pointer_of(event), at(event.x, event.y)) }
}

pub fn release_pointer(event: PointerEvent) { @coaxing.release(pointer_of(event)) }

// A finger leaves the picture whenever it's lifted, and a tap should still leave its lure behind.
pub fn lose_pointer(event: PointerEvent) {
  if not event.touch and not event.pen { cancel_pointer(event) }
}

pub fn cancel_pointer(event: PointerEvent) { @coaxing.lose_pointer(pointer_of(event)) }

pub fn press_key(event: KeyEvent) {
  arrow = arrow_for(event.key) else return
  if not @can_coax or event.alt or event.ctrl or event.meta { return }
  event.prevent_default()
  @coaxing.hold(arrow)
}

pub fn release_key(event: KeyEvent) {
  if arrow_for(event.key) is some(arrow) { @coaxing.let_go(arrow) }
}

// A key or a button that's let go in another window is never reported.
task let_go_on_blur {
  loop {
    await Window.wait_for(["blur"])
    drop_lure()
  }
}
