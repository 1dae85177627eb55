// Decides what the commentators take up next. They finish one exchange before they begin another,
// and let a thing go by if its moment has passed.
import ../notebook/binder { History }
import ../notebook/records { contest_in }
import ../rules/climb { Climb, course_cm }
import ../rules/climb_log { Happening, ticks_per_second }
import ../rules/neighbors { Neighbor, Nest }
import ../rules/reel { Category }
import ../rules/skill { Skill }
import ./analysis
import ./calls
import ./captions { Captions, Exchange }
import ./friendship
import ./memories

pub type News =
  | ours(Happening)
  | neighbor_out(Neighbor)
  | new_best(Category)
  | record(Skill)
  | the_feet

pub type Cue = say(Exchange) | replay(Category)

data Item { news: News, tick: Int }

// How much a piece of news matters, and for how many seconds it's still worth a mention. A record
// is sure of one over its highlight, so it waits for a lull, and leaves room for the chapters.
table worth(news: News) -> (Int, Int) {
  :ours(:got_stuck)                     => (5, 20)
  :ours(:opened_seam)                   => (5, 6)
  :ours(:passed(_))                     => (4, 25)
  :new_best(_) or :the_feet             => (3, 90)
  :ours(:tired) or :ours(:rain_began)   => (3, 15)
  :ours(:dozed_off) or :neighbor_out(_) => (2, 30)
  :record(_)                            => (1, 90)
  _                                     => (1, 4)
}

// They'll let lesser news go by, if they haven't had a proper talk for this long.
const ticks_between_chapters = 50 * ticks_per_second
const kicks_between_tributes = 100
const ticks_between_replays = 24 * ticks_per_second

// Someone who has just closed one thing may be on their way to open another.
const ticks_to_settle_back = 3 * ticks_per_second

pub type Director {
  pub readonly chapters_told: Int,

  // The next chapter has been begun, and nothing has been open over it since.
  is_telling: Bool = false,
  is_covered: Bool = false,
  last_covered_tick: Int = 0,
  waiting: List<Item> = [],
  turns: Map<Happening, Int> = Map(),
  remarks: Int = 0,
  reminiscences: Int = 0,
  tributes: Int = 0,
  records_called: Int = 0,
  kicks_seen: Int = 0,
  last_chapter_tick: Int = -ticks_between_chapters / 2,
  last_replay_tick: Int = -ticks_between_replays / 2,
}
  // A chapter only counts if it was begun with nothing open, and nothing has been opened since.
  claim not (@is_telling and @is_covered)
  claim every method except [next] {
    if @is_telling { old @is_telling }
  }
  claim every method except [listen_to, skip_to_chapter] { @chapters_told == old @chapters_told }

pub fn Director.new(chapters_told: Int) -> Director { Director { chapters_told } }

pub fn Director.hear(edit self, news: News, tick: Int) {
  if news is not :ours(:kicked(_)) { return @waiting.push(Item { news, tick }) }

  // A single kick isn't news, but every so often they have to say something about the feet.
  if @kicks_seen % kicks_between_tributes == 0 { @waiting.push(Item { news: :the_feet, tick }) }
  @kicks_seen += 1
}

// A chapter has been told once its last line is on the screen. One that's cut short is begun again.
pub fn Director.listen_to(edit self, booth: Captions) {
  claim @chapters_told == old @chapters_told
    or (@chapters_told == old @chapters_told + 1 and old @is_telling and not @is_telling)

  if not @is_telling or booth.said.last() != friendship.chapter(@chapters_told).last() { return }
  @chapters_told += 1
  @is_telling = false
}

pub fn Director.skip_to_chapter(edit self, number: Int) {
  claim @chapters_told == max(old @chapters_told, number)
  claim if @is_telling { @chapters_told == old @chapters_told }

  if number <= @chapters_told { return }
  @chapters_told = number
  @is_telling = false
}

// Something has been opened over the broadcast, or closed. A chapter that was under way runs on,
// but it won't count.
pub fn Director.set_covered(edit self, is_covered: Bool, tick: Int) {
  claim @is_covered == is_covered

  @is_covered = is_covered
  @last_covered_tick = tick
  @is_telling = false
}

// `silence` is how many seconds it has been since anyone spoke.
pub fn Director.next(
  edit self,
  ours: Climb,
  nests: [Nest],
  silence: F64,
  history: History,
) -> Cue? {
  claim if old @is_covered { friendship.chapter never called }
  claim if @is_telling and not old @is_telling {
    result is some(:say(lines)) and lines == friendship.chapter(@chapters_told)
  }

  // They hold their breath for the last few centimeters.
  if ours.risen_cm() > course_cm - 16 and ours.activity is :kicking(_) { return none }
  is_due = @is_chapter_due(ours)
  if @take_news(ours, nests, history, if is_due { 2 } else { 1 }) is some(cue) { return cue }
  if silence < 1.5 { return none }
  if is_due {
    @last_chapter_tick = ours.tick
    @is_telling = true
    return :say(friendship.chapter(@chapters_told))
  }

  if silence < 4.0 { return none }

  // Quiet spells are scarce, so the first goes to an earlier chick, and then one in three.
  pages_left = history.pages_left()
  if not pages_left.is_empty() and 2 * @reminiscences <= @remarks {
    @reminiscences += 1
    return :say(memories.reminiscence(pages_left, ours.seed + @reminiscences))
  }

  @remarks += 1
  :say(analysis.remark(ours, nests, ours.seed + @remarks))
}

// Once our chick has flown, they stay on to see the neighbors out.
pub fn Director.news_from_next_door(edit self) -> Cue? {
  while @waiting.pop() is some(item) {
    if item.news is :neighbor_out(who) { return :say(analysis.neighbor_out(who, item.tick)) }
  }

  none
}

// A chapter isn't begun so near the surface that the finish would cut it short.
fn Director.is_chapter_due(self, ours: Climb) -> Bool {
  if @is_covered or ours.tick - @last_covered_tick < ticks_to_settle_back { return false }
  waited = ours.tick - @last_chapter_tick
  is_deep = ours.risen_cm() < course_cm - 40
  if ours.activity != :dozing { return is_deep and waited > ticks_between_chapters }
  is_sound_asleep = ours.activity_ticks() > 20 * ticks_per_second
  (is_deep or is_sound_asleep) and waited > ticks_between_chapters * 2 / 3
}

// Takes up the news that matters most, so long as it matters by at least `least`.
fn Director.take_news(edit self, ours: Climb, nests: [Nest], history: History, least: Int) -> Cue? {
  @waiting.retain(item => ours.tick - item.tick <= worth(item.news).1 * ticks_per_second)
  for item in @waiting.sorted_by(item => -worth(item.news).0) {
    if worth(item.news).0 < least { break }
    cue = @cue_for(item, ours, nests, history) else continue
    @waiting.retain(other => other.news != item.news)
    return cue
  }

  none
}

fn Director.cue_for(edit self, item: Item, ours: Climb, nests: [Nest], history: History) -> Cue? {
  match item.news {
    :neighbor_out(who) => :say(analysis.neighbor_out(who, item.tick))
    :ours(:passed(cm)) => {
      answer = memories.on_split(cm, item.tick, history.all_earlier, ours.seed + cm)
      :say(analysis.split(cm, item.tick, nests, answer: answer))
    }
    :ours(what) => :say(try @call(what, ours))
    :the_feet => {
      @tributes += 1
      :say(analysis.on_the_feet(ours.seed + @tributes))
    }
    :record(skill) => {
      figure = try skill.feat_in(ours.log)
      beaten = try records.beaten_by(figure, contest_in(skill), history.all_earlier)
      @records_called += 1
      :say(memories.record_beaten(beaten, ours.seed + @records_called))
    }
    :new_best(category) => {
      if ours.tick - @last_replay_tick < ticks_between_replays { return none }
      @last_replay_tick = ours.tick
      :replay(category)
    }
  }
}

fn Director.call(edit self, what: Happening, ours: Climb) -> Exchange? {
  // Naps of all lengths share one run of remarks.
  kind: Happening = if what is :woke(_) { :woke(0) } else { what }
  turn = @turns.get(kind) else ours.seed
  exchange = try calls.call(what, ours, turn)
  @turns[kind] = turn + 1
  exchange
}
