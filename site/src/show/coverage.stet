// The coverage of one climb: our chick, its neighbors, the camera and the commentary.
import ../booth/calls
import ../booth/captions { Captions }
import ../booth/director { Director }
import ../picture/shot { Lens, Shot }
import ../rules/climb { Climb }
import ../rules/grid { Spot }
import ../rules/guide { Guide }
import ../rules/neighbors { Nest }
import ../rules/record { Event, ticks_per_second }
import ../rules/steering
import ../rules/tape { Tape }
import ../rules/venue { Venue }

pub type Segment = lobby | climbing

// The chick either follows a lure, if there is one, or finds its own way.
pub type Lead = coaxed(Spot?) | by_instinct

pub type Coverage {
  pub readonly segment: Segment = :lobby,
  pub readonly tape: Tape,
  pub readonly nests: List<Nest>,
  pub readonly guide: Guide,
  pub readonly shot: Shot,
  pub readonly captions: Captions,
  pub readonly director: Director,
  part_of_tick: F64 = 0.0,
}

pub fn Coverage.new(venue: Venue, seed: Int, chapters_told: Int) -> Coverage {
  ours = Climb(venue, seed)
  var welcome = Captions()
  welcome.say(calls.welcome(venue))
  Coverage {
    captions: welcome,
    director: Director(chapters_told),
    nests: neighbors.nests_around(venue, seed),
    guide: Guide(ours.burrow.course),
    shot: Shot(ours, :medium),
    tape: Tape(ours),
  }
}

pub fn Coverage.begin(edit self) {
  if @segment == :lobby { @segment = :climbing }
}

// The rules run at a fixed rate, however fast the frames come.
pub fn Coverage.advance(edit self, seconds: F64, lead: Lead) {
  if @segment != :lobby { @part_of_tick += seconds * F64(ticks_per_second) }
  while @part_of_tick >= 1.0 {
    @part_of_tick -= 1.0
    @tick(lead)
  }

  @shot.follow(@tape.live, @lens(), @part_of_tick, seconds)
  @captions.advance(seconds)
  @fill_silence()
}

fn Coverage.fill_silence(edit self) {
  silence = @captions.seconds_of_silence()
  if silence == 0.0 or @tape.live.activity is :hatching | :out(_) { return }
  if @director.next(@tape.live, @nests, silence) is some(exchange) { @captions.say(exchange) }
}

fn Coverage.lens(self) -> Lens {
  if @tape.live.activity == :hatching { :medium } else { :wide }
}

fn Coverage.tick(edit self, lead: Lead) {
  already_heard = @tape.live.record.events.size
  @tape.advance(match lead {
    :coaxed(lure) => lure
    :by_instinct => @instinct()
  })

  for edit nest in @nests {
    nest.advance()
    if nest.climb.is_out() and nest.climb.activity_ticks() == 0 {
      @director.hear(:neighbor_out(nest.who), nest.climb.tick)
    }
  }

  fresh: List<Event> = @tape.live.record.events[already_heard..]
  for event in fresh { @cover(event) }
}

// Only the start and the finish are worth interrupting someone for.
fn Coverage.cover(edit self, event: Event) {
  match event.what {
    :hatched => @captions.say(calls.start(@tape.live))
    :surfaced => @captions.say(calls.finish(@tape.live))
    else => @director.hear(:ours(event.what), event.tick)
  }
}

fn Coverage.instinct(self) -> Spot? {
  if neighbors.is_sleepy(@tape.live, 520, 14) { return none }
  chick = @tape.live.burrow.chick
  steering.lure_toward(chick, try @guide.next_step(chick))
}
