import ../notebook/helpers as notes { binder_of, expect_a_true_sketch, first_chick }
import ../rules/grid { Spot }
import ../rules/helpers as rules { lures_for }
import ../rules/neighbors
import ../rules/steering
import ../rules/venue { Venue }
import ./coverage { Coverage, Lead }
import ./figures
import ./helpers { begun, play_frame, watched_to_the_result }

test "a chick is entered once, as it surfaces, and watching it again changes nothing" {
  var binder = binder_of([]), on_air = begun(:warm_slope, 1, binder: binder)
  while not on_air.tape.live.is_out() {
    expect binder.book.pages == []
    play_frame(edit on_air, edit binder)
  }

  [first] = copy binder.book.pages else panic("it has just been entered")
  expect first.number == 1 and first.climb == Account { ..first_chick(), route: first.climb.route }
  for _ in 0..2 {
    while on_air.segment != :results { play_frame(edit on_air, edit binder) }
    on_air.play([:shake])
  }

  expect binder.book.pages == [first]
}

test "a neighbor that's out in the same second shares the place" {
  var binder = binder_of([])
  on_air = watched_to_the_result(edit binder, :black_beach, 9)
  climb = binder.book.pages[0].climb
  expect on_air.nests[0].climb.time() / 30 == 125 and climb.seconds == 125
  expect (climb.place, climb.is_place_shared) == (1, true)
  expect (climb.best_kick, climb.widest_yawn) == (498, 51)
}

// A nest that's the very same as ours, but which has hatched so many ticks later.
test "a place is shared to the last tick of the second, though the neighbor isn't out yet" {
  var ours = neighbors.nests_around(:black_beach, 9)[0], rival = copy ours
  while not ours.climb.is_out() { ours.advance() }
  finish = ours.climb.tick
  while rival.climb.tick < finish - 40 { rival.advance() }

  expect finish_by(rival, finish / 30) == finish / 30
  expect finish_by(rival, finish / 30 - 1) is none
  climb = account_of(ours.climb, [rival, ours], Trail())
  expect (climb.place, climb.is_place_shared) == (1, true)
}

// A scorer who never sees the log, and looks after each tick.
type Onlooker {
  been: Set<Spot> = Set.of([grid.egg]),
  seconds_to: Map<Int, Int> = Map(),
  naps: List<Int> = [],
}

fn Onlooker.see_it_out(edit self, edit on_air: Coverage, lead_for: fn(Climb) -> Lead) -> Account {
  while not on_air.tape.live.is_out() {
    tick = on_air.tape.live.tick
    on_air.advance(1.0 / 32.0, lead_for(on_air.tape.live))
    ours = on_air.tape.live
    if ours.tick == tick { continue }
    @been.add(ours.burrow.chick)
    _ = @seconds_to.get_or_insert(ours.burrow.chick.y, ours.tick / 30)
    if ours.activity != :dozing { continue }
    if ours.activity_ticks() == 0 { @naps.push(0) }
    @naps[@naps.size - 1] += 1
  }

  // The chick hops to its perch before the page gets to it.
  on_air.advance(0.25, :by_instinct)
  on_air.booking.chick_to_enter() else panic("it's out")
}

test "however the chick is led, its page agrees with an onlooker, and with the scoreboard" {
  set_time_limit(120s)
  (venue, seed) = (each(Venue.all), each(0, 2, 5))
  lures = lures_for(List.filled_by(seed, i => u16(100 * Int(venue) + 10 * seed + i)))
  var on_air = begun(venue, seed), seen = Onlooker {}
  climb = seen.see_it_out(edit on_air, ours => {
    if ours.tick < lures.size { :coaxed(lures[ours.tick]) } else { :by_instinct }
  })

  expect_a_true_sketch(trail.strokes(climb.marks()), seen.been, 8)
  expect [climb.first_split, climb.second_split, climb.seconds].map(it => some(Int(it)))
    == [400, 250, 100].map(row => seen.seconds_to.get(row))
  expect climb.naps == seen.naps.size and climb.longest_nap == (seen.naps.max() else 0) / 30

  board = Map.of(figures.statistics(on_air.tape.live), it => (it.label, it.value))
  expect board.get("Kicks") == "{climb.kicks}"
  expect board.get("Best kick") == "{climb.best_kick else 0}"
  expect board.get("Widest yawn") == "{climb.widest_yawn else 0}°"

  on_air.advance(2.0, :by_instinct)
  others = on_air.nests.filter_map(nest => nest.climb.log.tick_of(:surfaced)).map(it => it / 30)
  expect climb.place == 1 + others.count(theirs => theirs < climb.seconds)
  expect climb.is_place_shared == others.has(climb.seconds)
}

// Leads the chick 20 cm to the left and back, and then up the lane without a rest. With
// `nap_ticks`, it first has one nap of that length.
fn detour(nap_ticks: Int) -> (Account, Set<Spot>) {
  var on_air = begun(:fern_gully, 4), seen = Onlooker {}
  var legs = 0, has_napped = nap_ticks == 0
  ways = copy on_air.guide
  climb = seen.see_it_out(edit on_air, ours => {
    chick = ours.burrow.chick
    if ours.activity == :dozing and ours.activity_ticks() >= nap_ticks - 1 { has_napped = true }
    if not has_napped { return :coaxed(none) }
    if chick.x == grid.egg.x - [60, 0, 999][legs] { legs += 1 }
    next = if legs < 2 { chick.moved(2 * legs - 1, 0) } else { ways.next_step(chick) else chick }
    :coaxed(steering.lure_toward(chick, next))
  })

  (climb, seen.been)
}

test "a detour is on the sketch, and a chick that never dozed has no longest nap" {
  (climb, been) = detour(0)
  expect_a_true_sketch(trail.strokes(climb.marks()), been, 8)
  expect climb.marks().any(mark => mark.is_within(8, grid.egg.moved(-60, 0)))
  expect climb.marks().first() == grid.egg and climb.marks().last()?.y == 100
  expect climb.naps == 0 and climb.longest_nap is none
}

test "a nap of under a second is counted, but isn't a longest nap" {
  (ticks, longest) = each((29, none), (30, some(1)))
  (climb, _) = detour(ticks)
  expect climb.naps == 1 and climb.longest_nap.map(it => Int(it)) == longest
}
