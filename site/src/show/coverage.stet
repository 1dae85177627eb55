// The coverage of one climb: our chick, its neighbors, the camera and the commentary.
import ../booth/calls
import ../booth/captions { Captions, Exchange }
import ../booth/director { Cue, Director }
import ../booth/memories
import ../booth/reviews
import ../notebook/binder { Binder, History }
import ../notebook/notebook { Entry }
import ../notebook/page { Account, Page }
import ../notebook/records { Contest }
import ../notebook/trail { Trail }
import ../picture/shot { Lens, Shot }
import ../rules/climb { Climb }
import ../rules/course { breakthrough_row }
import ../rules/grid { Spot }
import ../rules/guide { Guide, leads_up }
import ../rules/neighbors { Nest }
import ../rules/record { Event, ticks_per_second }
import ../rules/reel { Category, Reel, category_of }
import ../rules/steering
import ../rules/tape { Tape }
import ../rules/venue { Venue }
import ./replay { Replay }
import ./write_up

pub type Segment = lobby | climbing | highlights | results

// The chick either follows a lure, if there is one, or finds its own way.
pub type Lead = coaxed(Spot?) | by_instinct

// A way around an obstacle, which Win chalks up when the chick gets stuck.
pub data Hint { route: List<Spot>, tick: Int }

// Where our chick stands with the notebook. It's due only until the end of the frame.
pub type Booking = buried | due(Account) | entered(Entry)

const hint_rows = 64

pub type Coverage {
  pub readonly segment: Segment = :lobby,
  pub readonly tape: Tape,
  pub readonly nests: List<Nest>,
  pub readonly guide: Guide,
  pub readonly shot: Shot,
  pub readonly captions: Captions,
  pub readonly director: Director,
  pub readonly reel: Reel = Reel(),
  pub readonly replay: Replay? = none,
  pub readonly hint: Hint? = none,
  pub readonly booking: Booking = :buried,
  history: History,
  pencil: Trail = Trail(),
  playlist: List<Category> = [],
  has_named_it: Bool = false,
  has_shown_result: Bool = false,
  times_shown: Map<Category, Int> = Map(),
  part_of_tick: F64 = 0.0,
}
  claim @tape.live.is_buried_or_out() and identical(@guide.laid_out, @tape.live.burrow.course)
  claim is_shown_the_way(@tape.live, @hint)
  // Every highlight and replay is from this climb, and no feat in its record beats the highlight.
  claim @reel.is_cut_from(@tape) and @reel.has_the_best(@tape.live.record.events, @tape.live.tick)
  claim if @replay is some(playing) { @tape.has_filmed(playing.highlight.clip) }
  claim if @segment == :results { @has_shown_result }
  claim if @segment == :lobby { not @has_shown_result }
  // A chick is due for the notebook from the very tick that it surfaces, and never before.
  claim (@booking is :buried) == not @tape.live.is_out()
  // Once it has been entered, only another tab's overwriting its page makes it due again.
  claim every method except [read_up] {
    if old @booking is :entered(_) { identical(@booking, old @booking) }
  }

// Once a climb has begun, its result is still to come until a call leaves it on the screen.
spec fn minds_the_result(before: Coverage, after: Coverage) -> Bool {
  is_owed = before.has_result_to_come() or before.segment == :lobby
  after.has_result_to_come() == (is_owed and after.segment is :climbing | :highlights)
    and (after.segment != :lobby or before.segment == :lobby)
}

// For as long as the chick is stuck, Win has a route from where it is to 21 cm higher, or to
// daylight.
spec fn is_shown_the_way(ours: Climb, hint: Hint?) -> Bool {
  (chick, obstacles) = (ours.burrow.chick, ours.burrow.course.obstacles)
  if ours.is_stuck and not ours.is_out() {
    hint is some(shown)
      and leads_up(shown.route, obstacles, chick, chick.y - 21 * grid.cells_per_cm)
  }
}

// There's no time limit on following the chalk. Below the last 7 cm, a route that leads higher than
// the chick is either left as it was, or drawn afresh from where the chick has got to.
spec fn keeps_the_chalk(before: Hint?, ours: Climb, after: Hint?) -> Bool {
  (chick, obstacles) = (ours.burrow.chick, ours.burrow.course.obstacles)
  is_buried = chick.y > breakthrough_row and not ours.is_out()
  if is_buried and before is some(was) and (any spot in was.route { spot.y < chick.y }) {
    after is some(now)
      and (now == was or leads_up(now.route, obstacles, chick, chick.y - 21 * grid.cells_per_cm))
  }
}

pub fn Coverage.new(venue: Venue, seed: Int, chapters_told: Int, binder: Binder) -> Coverage {
  claim result.segment == :lobby

  ours = Climb(venue, seed)
  history = binder.history_of(venue)
  var welcome = Captions()
  welcome.say(calls.welcome(venue, history.pages_left(), seed), history.torn)
  Coverage {
    captions: welcome,
    director: Director(chapters_told),
    history,
    nests: neighbors.nests_around(venue, seed),
    guide: Guide(ours.burrow.course),
    shot: Shot(ours, :medium),
    tape: Tape(ours),
  }
}

pub fn Coverage.begin(edit self) {
  claim minds_the_result(old self, self)

  if @segment == :lobby { @segment = :climbing }
}

pub fn Coverage.has_result_to_come(self) -> Bool { @segment != :lobby and not @has_shown_result }

pub fn Coverage.skip_to_chapter(edit self, number: Int) { @director.skip_to_chapter(number) }

pub fn Coverage.set_covered(edit self, is_covered: Bool) {
  @director.set_covered(is_covered, @tape.live.tick)
}

// The pages of the chicks that were entered before ours, on this ground. They're settled once ours
// has been entered, even if that has pushed one of them out of the notebook.
pub fn Coverage.all_earlier(self) -> [Page] {
  if @booking is :entered(entry) { entry.all_earlier } else { @history.all_earlier }
}

// A page has been torn out, or another tab has written in the notebook. A browser has no lock on
// it, so if two chicks surface in the same instant, one's page may be saved over the other's. That
// one is entered afresh, which is long before Sione names it.
pub fn Coverage.read_up(edit self, binder: Binder) {
  claim identical(@booking, old @booking)
    or (old @booking is :entered(was)
      and binder.book.has_displaced(was.page)
      and not binder.torn.has(was.page))

  @history = binder.history_of(@tape.live.venue)
  ours = copy (@entry()?.page else return)
  if not @has_named_it and binder.book.has_displaced(ours) and not binder.torn.has(ours) {
    @booking = :due(ours.climb)
  }
}

pub fn Coverage.chick_to_enter(self) -> Account? {
  if @booking is :due(climb) { climb } else { none }
}

pub fn Coverage.entry(self) -> read Entry? {
  if @booking is :entered(entry) { entry } else { none }
}

pub fn Coverage.take_entry(edit self, take entry: Entry) {
  claim @chick_to_enter() is none

  if @booking is :due(_) { @booking = :entered(entry) }
}

// The rules run at a fixed rate, however fast the frames come.
pub fn Coverage.advance(edit self, seconds: F64, lead: Lead) {
  claim minds_the_result(old self, self)

  if @segment != :lobby { @part_of_tick += seconds * F64(ticks_per_second) }
  while @part_of_tick >= 1.0 {
    @part_of_tick -= 1.0
    @tick(lead)
  }

  @shot.follow(@tape.live, @lens(), @part_of_tick, seconds)
  @captions.advance(seconds, @history.torn)
  @director.listen_to(@captions)
  if edit @replay is some(playing) { playing.advance(seconds) }
  @fill_silence()
}

fn Coverage.fill_silence(edit self) {
  silence = @captions.seconds_of_silence()
  if silence == 0.0 or @replay?.is_over() == false { return }
  @replay = none
  match (@segment, @tape.live.activity) {
    (:highlights, _) => @next_highlight()
    (:results, _) => if @director.news_from_next_door() is some(cue) { @take_up(cue) }
    (_, :hatching) => return
    (_, :out(_)) => @see_it_off()
    else => if @director.next(@tape.live, @nests, silence, @history) is some(cue) { @take_up(cue) }
  }
}

// Once the chick has flown, they call a record time and Sione names it. Then the highlights roll.
fn Coverage.see_it_off(edit self) {
  if @booking is :entered(entry) and not @has_named_it {
    @has_named_it = true
    news = entry.broke(:time).map(beaten => memories.record_time(beaten, @tape.live.seed)) else []
    return @say(news + memories.naming(entry.page))
  }

  @play(@reel.highlights.map(highlight => category_of(highlight.feat)))
}

pub fn Coverage.play(edit self, take playlist: List<Category>) {
  claim minds_the_result(old self, self)

  if not @tape.live.is_out() { return }
  @segment = :highlights
  @playlist = playlist
  @next_highlight()
}

pub fn Coverage.next_highlight(edit self) {
  claim minds_the_result(old self, self)

  if @playlist.is_empty() { return @show_results() }
  @roll(@playlist.remove(0))
}

pub fn Coverage.show_results(edit self) {
  claim minds_the_result(old self, self)

  if @segment != :highlights { return }
  @segment = :results
  @replay = none
  is_again = replace(edit @has_shown_result, true)
  @say(if is_again { [] } else { reviews.sign_off(@tape.live) })
}

fn Coverage.say(edit self, take exchange: Exchange) { @captions.say(exchange, @history.torn) }

fn Coverage.take_up(edit self, cue: Cue) {
  match cue {
    :say(exchange) => @say(exchange)
    :replay(category) => @roll(category)
  }
}

fn Coverage.roll(edit self, category: Category) {
  highlight = @reel.best(category) else panic("only what's on the reel is asked for")
  showing = (@times_shown.get(category) else 0) + 1
  @times_shown[category] = showing
  words = reviews.review(highlight, @tape.live.seed + showing)
  @replay = Replay(highlight, is_underlined: reviews.calls_for_underline(words))
  @say(words + (@on_its_record(category, @tape.live.seed + showing) else []))
}

// Until the chick has been entered, a record is left to the director.
fn Coverage.on_its_record(self, category: Category, turn: Int) -> Exchange? {
  beaten = try (try @entry()).broke(try contest_for(category))
  memories.record_broken(beaten, turn + Int(category))
}

table contest_for(category: Category) -> Contest? {
  :kick => :kick
  :yawn => :yawn
  :nap  => :nap
  else  => none
}

fn Coverage.lens(self) -> Lens {
  if @tape.live.activity == :hatching { :medium } else { :wide }
}

fn Coverage.tick(edit self, lead: Lead) {
  claim keeps_the_chalk(old @hint, @tape.live, @hint)

  already_heard = @tape.live.record.events.size
  @tape.advance(match lead {
    :coaxed(lure) => lure
    :by_instinct => @instinct()
  })

  fresh: List<Event> = @tape.live.record.events[already_heard..]
  revise_hint(edit @hint, @guide, @tape.live, fresh)
  take_notes(edit @booking, edit @pencil, @tape.live, @nests)
  improved = @reel.watch(@tape)
  @tick_neighbors()
  for event in fresh { @cover(event) }
  for category in improved {
    if contest_for(category) is some(contest) { @director.hear(:record(contest), @tape.live.tick) }
    if category is :kick | :yawn { @director.hear(:new_best(category), @tape.live.tick) }
  }
}

fn revise_hint(edit hint: Hint?, ways: Guide, ours: Climb, fresh: [Event]) {
  proved require ours.is_buried_or_out() and identical(ways.laid_out, ours.burrow.course)
  claim keeps_the_chalk(old hint, ours, hint)
  claim if is_shown_the_way(ours, old hint) or fresh.any(event => event.what == :got_stuck) {
    is_shown_the_way(ours, hint)
  }

  if fresh.any(event => event.what == :got_stuck) {
    prove if not ours.is_out() { ways.knows(ours.burrow.chick) } by {
      ways.finds_any_chick(ours.burrow)
    }

    hint = Hint { route: ways.route(ours.burrow.chick, hint_rows), tick: ours.tick }
  } else if hint is some(shown) and not ours.is_stuck {
    row = ours.burrow.chick.y
    if row <= breakthrough_row or shown.route.all(spot => row <= spot.y) { hint = none }
  }
}

// Win's pencil stops at daylight, and leaves out the hop to the perch.
fn take_notes(edit booking: Booking, edit pencil: Trail, ours: Climb, nests: [Nest]) {
  claim if old booking is :buried {
    (booking is :buried) == not ours.is_out()
      and pencil.been == old pencil.been + [ours.burrow.chick]
  } else {
    identical(booking, old booking)
  }

  if booking is not :buried { return }
  pencil.follow(ours.burrow.chick)
  if ours.is_out() { booking = :due(write_up.account_of(ours, nests, pencil)) }
}

fn Coverage.tick_neighbors(edit self) {
  for edit nest in @nests {
    nest.advance()
    if nest.climb.is_out() and nest.climb.activity_ticks() == 0 {
      @director.hear(:neighbor_out(nest.who), nest.climb.tick)
    }
  }
}

// Only the start and the finish are worth interrupting someone for.
fn Coverage.cover(edit self, event: Event) {
  match event.what {
    :hatched => @say(calls.start(@tape.live))
    :broke_through => {
      @replay = none
      @say(calls.breakthrough)
    }
    :surfaced => @say(calls.finish(@tape.live))
    else => @director.hear(:ours(event.what), event.tick)
  }
}

fn Coverage.instinct(self) -> Spot? {
  if neighbors.is_sleepy(@tape.live, 520, 14) { return none }
  chick = @tape.live.burrow.chick
  steering.lure_toward(chick, try @guide.next_step(chick))
}
