// Rolling a highlight, whether it's replayed during the climb or in the run-up to the result.
part of coverage

pub fn Coverage.has_result_to_come(self) -> Bool { @segment != :lobby and not @has_shown_result }

// Once a climb has begun, its result is still to come until a call leaves it on the screen.
spec fn minds_the_result(before: Coverage, after: Coverage) -> Bool {
  is_owed = before.has_result_to_come() or before.segment == :lobby
  after.has_result_to_come() == (is_owed and after.segment is :climbing | :highlights)
    and (after.segment != :lobby or before.segment == :lobby)
}

// Once the chick has flown, it's named. Then the highlights roll.
fn Coverage.see_it_off(edit self) {
  if @booking.name_it(@tape.live.seed) is some(naming) { return @say(naming) }
  @play(@reel.highlights.map(highlight => category_of(highlight.feat)))
}

pub fn Coverage.play(edit self, take playlist: List<Category>) {
  claim minds_the_result(old self, self)

  if not @tape.live.is_out() { return }
  @segment = :highlights
  @playlist = playlist
  @next_highlight()
}

pub fn Coverage.next_highlight(edit self) {
  claim minds_the_result(old self, self)

  if @playlist.is_empty() { return @show_results() }
  @roll(@playlist.remove(0))
}

pub fn Coverage.show_results(edit self) {
  claim minds_the_result(old self, self)

  if @segment != :highlights { return }
  @segment = :results
  @replay = none
  is_again = replace(edit @has_shown_result, true)
  @say(if is_again { [] } else { reviews.sign_off(@tape.live) })
}

fn Coverage.roll(edit self, category: Category) {
  highlight = @reel.best(category) else panic("only what's on the reel is asked for")
  showing = (@times_shown.get(category) else 0) + 1
  @times_shown[category] = showing
  words = reviews.review(highlight, @tape.live.seed + showing)
  @replay = Replay(highlight, is_underlined: reviews.calls_for_underline(words))
  @say(words + (@on_its_record(category, @tape.live.seed + showing) else []))
}

// Until the chick has been entered, a record is left to the director.
fn Coverage.on_its_record(self, category: Category, turn: Int) -> Exchange? {
  beaten = try (try @booking.entry()).broke(contest_in(try category.skill))
  memories.record_broken(beaten, turn + Int(category))
}
