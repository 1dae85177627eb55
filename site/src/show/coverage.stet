// The coverage of one climb: our chick, its neighbors, the camera and the commentary.
import ../booth/calls
import ../booth/captions { Captions, Exchange }
import ../booth/director { Cue, Director }
import ../booth/memories
import ../booth/reviews
import ../notebook/binder { Binder, History }
import ../notebook/notebook { Entry }
import ../notebook/page { Page }
import ../notebook/records { contest_in }
import ../picture/shot { Lens, Shot }
import ../rules/climb { Climb }
import ../rules/climb_log { Event, ticks_per_second }
import ../rules/grid { Spot }
import ../rules/guide { Guide }
import ../rules/neighbors { Nest }
import ../rules/reel { Category, Reel, category_of }
import ../rules/steering
import ../rules/tape { Tape }
import ../rules/venue { Venue }
import ./booking { Booking }
import ./hint { Hint, is_shown_the_way, keeps_the_chalk, revise_hint }
import ./replay { Replay }

part highlights

pub type Segment = lobby | climbing | highlights | results

// The chick either follows a lure, if there is one, or finds its own way.
pub type Lead = coaxed(Spot?) | by_instinct

// By instinct, it lies down when its energy has fallen this far, and sleeps for this long.
const naps_at = 520
const nap_seconds = 14

pub type Coverage {
  pub readonly segment: Segment = :lobby,
  pub readonly tape: Tape,
  pub readonly nests: List<Nest>,
  pub readonly guide: Guide,
  pub readonly shot: Shot,
  pub readonly captions: Captions,
  pub readonly director: Director,
  pub readonly reel: Reel = Reel(),
  pub readonly replay: Replay? = none,
  pub readonly hint: Hint? = none,
  pub readonly booking: Booking = Booking(),
  history: History,
  part_of_tick: F64 = 0.0,

  // Only highlights.stet changes these.
  playlist: List<Category> = [],
  times_shown: Map<Category, Int> = Map(),
  has_shown_result: Bool = false,
}
  claim @tape.live.is_buried_or_out() and identical(@guide.laid_out, @tape.live.burrow.course)
  claim is_shown_the_way(@tape.live, @hint)
  // Every highlight and replay is from this climb, and no feat in its log beats the highlight.
  claim @reel.is_cut_from(@tape) and @reel.has_the_best(@tape.live.log.events, @tape.live.tick)
  claim if @replay is some(playing) { @tape.has_filmed(playing.highlight.clip) }
  claim if @segment == :results { @has_shown_result }
  claim if @segment == :lobby { not @has_shown_result }
  // A chick is due for the notebook from the very tick that it surfaces, and never before.
  claim (@booking.stage is :buried) == not @tape.live.is_out()
  // Once it has been entered, only another tab's overwriting its page makes it due again.
  claim every method except [read_up] {
    if old @booking.stage is :entered(_) { identical(@booking.stage, old @booking.stage) }
  }

pub fn Coverage.new(venue: Venue, seed: Int, chapters_told: Int, binder: Binder) -> Coverage {
  claim result.segment == :lobby

  ours = Climb(venue, seed)
  history = binder.history_of(venue)
  var welcome = Captions()
  welcome.say(calls.welcome(venue, history.pages_left(), seed), history.torn)
  Coverage {
    captions: welcome,
    director: Director(chapters_told),
    history,
    nests: neighbors.nests_around(venue, seed),
    guide: Guide(ours.burrow.course),
    shot: Shot(ours, :medium),
    tape: Tape(ours),
  }
}

pub fn Coverage.begin(edit self) {
  claim minds_the_result(old self, self)

  if @segment == :lobby { @segment = :climbing }
}

pub fn Coverage.skip_to_chapter(edit self, number: Int) { @director.skip_to_chapter(number) }

pub fn Coverage.set_covered(edit self, is_covered: Bool) {
  @director.set_covered(is_covered, @tape.live.tick)
}

// The chicks that were entered before ours, on this ground. They're settled once ours has been
// entered, even if that has pushed one of them out of the notebook.
pub fn Coverage.all_earlier(self) -> [Page] {
  if @booking.entry() is some(entry) { entry.all_earlier } else { @history.all_earlier }
}

// The notebook has been written in, or a page has been torn out.
pub fn Coverage.read_up(edit self, binder: Binder) {
  claim identical(@booking.stage, old @booking.stage)
    or (old @booking.stage is :entered(was)
      and binder.book.has_displaced(was.page)
      and not binder.torn.has(was.page))

  @history = binder.history_of(@tape.live.venue)
  @booking.check_against(binder)
}

pub fn Coverage.take_entry(edit self, take entry: Entry) {
  claim @booking.chick_to_enter() is none

  @booking.take_entry(entry)
}

// The rules run at a fixed rate, however fast the frames come.
pub fn Coverage.advance(edit self, seconds: F64, lead: Lead) {
  claim minds_the_result(old self, self)

  if @segment != :lobby { @part_of_tick += seconds * F64(ticks_per_second) }
  while @part_of_tick >= 1.0 {
    @part_of_tick -= 1.0
    @tick(lead)
  }

  @shot.follow(@tape.live, @lens(), @part_of_tick, seconds)
  @captions.advance(seconds, @history.torn)
  @director.listen_to(@captions)
  if edit @replay is some(playing) { playing.advance(seconds) }
  @fill_silence()
}

fn Coverage.tick(edit self, lead: Lead) {
  claim keeps_the_chalk(old @hint, @tape.live, @hint)

  already_heard = @tape.live.log.events.size
  @tape.advance(match lead {
    :coaxed(lure) => lure
    :by_instinct => @instinct()
  })

  fresh: List<Event> = @tape.live.log.events[already_heard..]
  revise_hint(edit @hint, @guide, @tape.live, fresh)
  @booking.take_notes(@tape.live, @nests)
  improved = @reel.watch(@tape)
  @tick_neighbors()
  for event in fresh { @comment_on(event) }
  for category in improved {
    if category.skill is some(skill) { @director.hear(:record(skill), @tape.live.tick) }
    if category is :kick | :yawn { @director.hear(:new_best(category), @tape.live.tick) }
  }
}

fn Coverage.instinct(self) -> Spot? {
  if neighbors.is_sleepy(@tape.live, naps_at, nap_seconds) { return none }
  chick = @tape.live.burrow.chick
  steering.lure_toward(chick, try @guide.next_step(chick))
}

fn Coverage.tick_neighbors(edit self) {
  for edit nest in @nests {
    nest.advance()
    if nest.climb.is_out() and nest.climb.activity_ticks() == 0 {
      @director.hear(:neighbor_out(nest.who), nest.climb.tick)
    }
  }
}

fn Coverage.lens(self) -> Lens {
  if @tape.live.activity == :hatching { :medium } else { :wide }
}

// Only the start and the finish are worth interrupting someone for.
fn Coverage.comment_on(edit self, event: Event) {
  match event.what {
    :hatched => @say(calls.start(@tape.live))
    :broke_through => {
      @replay = none
      @say(calls.breakthrough)
    }
    :surfaced => @say(calls.finish(@tape.live))
    else => @director.hear(:ours(event.what), event.tick)
  }
}

fn Coverage.fill_silence(edit self) {
  silence = @captions.seconds_of_silence()
  if silence == 0.0 or @replay?.is_over() == false { return }
  @replay = none
  match (@segment, @tape.live.activity) {
    (:highlights, _) => @next_highlight()
    (:results, _) => if @director.news_from_next_door() is some(cue) { @take_up(cue) }
    (_, :hatching) => return
    (_, :out(_)) => @see_it_off()
    else => if @director.next(@tape.live, @nests, silence, @history) is some(cue) { @take_up(cue) }
  }
}

fn Coverage.say(edit self, take exchange: Exchange) { @captions.say(exchange, @history.torn) }

fn Coverage.take_up(edit self, cue: Cue) {
  match cue {
    :say(exchange) => @say(exchange)
    :replay(category) => @roll(category)
  }
}
