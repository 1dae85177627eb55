// What's on the air, and the controls that begin, pause, skip and leave it.
import widgets/dialog
import ../picture/geometry { Point }
import ../rules/reel { Category }
import ../rules/venue { Venue }
import ../show/coverage { Coverage }
import ./coaxing
import ./saved_notebook
import ./saved_place

// Each climb's seed comes through a port, so that a test can run the same climb beside the page.
pub port Seeds {
  pick() -> Int
}

pub data RandomSeeds {}

pub RandomSeeds is Seeds {
  fn pick(self) -> Int { Random.below(1_000_000) }
}

pub var on_air = new_coverage(:warm_slope)
pub var is_paused = false
pub var is_just_watching = false

pub live segment = @on_air.segment
pub live can_coax = @segment == :climbing and not @is_just_watching and not @is_paused

fn new_coverage(venue: Venue) -> Coverage {
  Coverage(venue, Seeds.pick(), saved_place.chapters_told, saved_notebook.binder)
}

fn go_to(venue: Venue) {
  coaxing.drop_lure()
  @on_air = new_coverage(venue)
  @is_paused = false
}

pub fn begin() { @on_air.begin() }

// A climb can't be had back, so this asks first, until its result has been shown.
pub action new_egg(venue: Venue) {
  skip if running

  if @on_air.has_result_to_come() {
    cover()
    loss = if @segment == :climbing { "highlights" } else { "result" }
    is_sure = await dialog.confirm(
      "Leave this nest?",
      detail: "You won’t see this chick’s {loss}.",
      accept: "Leave",
      decline: "Stay",
    )
    uncover()
    if not is_sure { return }
  }

  go_to(venue)
}

pub fn play(playlist: [Category]) {
  @is_paused = false
  @on_air.play(playlist)
}

pub fn next_highlight() {
  @is_paused = false
  @on_air.next_highlight()
}

pub fn skip_highlights() {
  @is_paused = false
  @on_air.show_results()
}

pub fn toggle_pause() {
  coaxing.drop_lure()
  @is_paused = not @is_paused
}

pub fn set_just_watching(is_on: Bool) {
  coaxing.drop_lure()
  @is_just_watching = is_on
}

// `size` is that of the main picture, in pixels.
pub fn advance(seconds: F64, size: Point) {
  if @is_paused { return }

  // The highlights wait for an answer, or they'd show what the question says will be missed.
  if new_egg.running and @segment == :highlights { return }
  coaxing.aim(@on_air.shot.camera(size), @on_air.tape.live.burrow.chick)
  @on_air.skip_to_chapter(saved_place.chapters_told)
  told = @on_air.director.chapters_told
  @on_air.advance(seconds, if @is_just_watching { :by_instinct } else { :coaxed(coaxing.lure) })
  if @on_air.booking.chick_to_enter() is some(climb) {
    @on_air.take_entry(saved_notebook.enter(climb))
  }

  if @on_air.director.chapters_told != told {
    saved_place.move_on_to(@on_air.director.chapters_told)
  }
}

// A chick has been entered or a page torn out, in this tab or another.
task read_up {
  restart on saved_notebook.binder

  @on_air.read_up(saved_notebook.binder)
}

// Call this as a dialog opens. It will take the keys and the pointer, so the chick mustn't be left
// following them, and it may hide the captions, so the friendship has to wait for `uncover`.
pub fn cover() {
  coaxing.drop_lure()
  @on_air.set_covered(true)
}

pub fn uncover() { @on_air.set_covered(false) }
