// Whole broadcasts, one after another, with the same notebook.
import ../notebook/binder { Binder }
import ../notebook/helpers as notes { a_plod, binder_of, first_chick, notebook_of, stubs_of }
import ../notebook/page { Account }
import ../notebook/records
import ../rules/venue { Venue }
import ./coverage { Coverage, Lead }
import ./figures
import ./helpers { begun, play_frame, watched_to_the_result }

fn lines_with(on_air: Coverage, words: Str) -> List<Text> {
  on_air.captions.said.map(line => line.text).filter(text => text.contains(words))
}

fn earlier_row(on_air: Coverage) -> List<Text> {
  figures.quickest_of(on_air.all_earlier())
    .flat_map(row => [row.nest, row.first_split, row.second_split, row.finish])
}

fn broken(on_air: Coverage) -> List<Text> {
  (on_air.booking.entry() else panic("it has been entered")).broken()
    .map(it => Text(it.contest.title))
}

test "the first chick on a ground has nobody to be compared with" {
  var binder = binder_of([first_chick()])
  on_air = watched_to_the_result(edit binder, :black_beach, 9)
  expect earlier_row(on_air) == [] and lines_with(on_air, "Pickle") == [] and broken(on_air) == []
}

test "seed 11 is 2 seconds ahead of seed 1 at each mark, and breaks its time and its kick" {
  var binder = binder_of([first_chick()])
  on_air = watched_to_the_result(edit binder, :warm_slope, 11)
  expect earlier_row(on_air) == ["Pickle", "0:53", "1:42", "2:34"]
  expect on_air.captions.said[0].text.contains("where Pickle took 3 naps")
  expect lines_with(on_air, "2 seconds ahead of Pickle").size == 2
  expect lines_with(on_air, "Through ").map(line => line.contains("behind Cinder")) == [true, true]
  expect broken(on_air) == ["Quickest climb", "Best kick"]
  expect lines_with(on_air, "record") == [
    "A kick of 564 grains. That beats Pickle’s record of 461 grains.",
    "That was a record time! 2:31, and Pickle took 2:34!",
    "For the book: 564 grains beat the old record, Pickle’s 461 grains.",
  ]
}

test "seed 13 is behind seed 11 at each mark, and a fifteenth of a second breaks no record" {
  var binder = binder_of([first_chick()])
  second = watched_to_the_result(edit binder, :warm_slope, 11)
  on_air = watched_to_the_result(edit binder, :warm_slope, 13)
  expect on_air.tape.live.time() == second.tape.live.time() - 2
  expect earlier_row(on_air) == ["Ginger", "0:51", "1:40", "2:31"]
  expect lines_with(on_air, "4 seconds behind Ginger").size == 1
  expect lines_with(on_air, "1 second behind Ginger").size == 1
  expect binder.book.pages[2].climb.best_kick == 484 and broken(on_air) == []
  expect lines_with(on_air, "record") == [] and lines_with(on_air, "beat") == []
}

test "the row is still there at the result, when ours has pushed that page out of the notebook" {
  var binder = binder_of([a_plod(:warm_slope)] + List.filled(50, a_plod(:fern_gully)))
  on_air = watched_to_the_result(edit binder, :warm_slope, 1)
  expect binder.book.pages[0].number == 2
    and earlier_row(on_air) == ["Pickle", "3:20", "6:40", "10:00"]
}

test "the welcome recalls this ground's latest page, even if the coverage begins at once" {
  (seed, recalled) = each(
    (0, "where Ginger got out in 2:34."),
    (1, "scene of Ginger’s 197 kicks."),
    (2, "where Ginger came second."),
    (3, "where Ginger took 3 naps."),
  )

  // Chick 3 was the last one here, but it holds no record and has lost its page.
  oldest = Account { ..a_plod(:warm_slope), seconds: 100 }
  binder = binder_of([oldest, first_chick(), oldest] + List.filled(50, a_plod(:fern_gully)))
  expect begun(:warm_slope, seed, binder: binder).captions.said.map(line => line.text)
    == ["Good morning, very quietly, from The Warm Slope, {recalled}"]
}

test "the welcome passes over a torn-out page, even one that holds a record" {
  var binder = binder_of([a_plod(:warm_slope), first_chick()])
  (first_torn, ending) = each((1, ", where Pickle took 1 nap."), (0, ". I’m Winifred Aldous."))
  binder.torn = stubs_of(binder.book.pages[first_torn..])
  on_air = Coverage(:warm_slope, 7, 0, binder)
  expect on_air.captions.said[0].text == "Good morning, very quietly, from The Warm Slope{ending}"
}

// What's said while the chick is left alone for so many seconds.
fn heard_in_a_doze(edit on_air: Coverage, seconds: Int) -> Text {
  heard = on_air.captions.said.size
  for _ in 0..4 * seconds { on_air.advance(0.25, :coaxed(none)) }
  expect on_air.captions.said.size < 300
  on_air.captions.said[heard..].map(line => line.text).join("\n")
}

test "once a page is torn out during a climb, they reminisce about just the others, if any" {
  set_time_limit(120s)
  var binder = binder_of(List.filled(3, first_chick()))
  var on_air = begun(:warm_slope, 7, binder: binder)
  _ = heard_in_a_doze(edit on_air, 60)
  (torn, remembered) = each(
    ([], ["Pickle", "Ginger", "Parcel"]),
    ([3], ["Pickle", "Ginger"]),
    ([1], ["Ginger", "Parcel"]),
    ([1, 2, 3], []),
  )

  binder.torn = stubs_of(binder.book.pages.filter(page => torn.has(page.number)))
  on_air.read_up(binder)
  words = heard_in_a_doze(edit on_air, 540)
  expect ["Pickle", "Ginger", "Parcel"].filter(name => words.contains(name)) == remembered
  expect on_air.captions.said[0].text.contains("Parcel")
}

const talk_of_a_page: List<Text> = [
  "page", "in front of me", "in front of you", "name for the book", "In ink",
]

fn talk_of_a_page_since(on_air: Coverage, heard: Int) -> List<Text> {
  talk_of_a_page.filter(words => on_air.captions.said[heard..].any(it => it.text.contains(words)))
}

// Every page is torn out, including our own chick's if it has one, and two more lines are heard.
fn expect_no_talk_after_a_tear(take on_air: Coverage, take binder: Binder, lead: Lead) {
  heard = on_air.captions.said.size
  binder.torn = stubs_of(binder.book.pages)
  on_air.read_up(binder)
  while on_air.captions.said.size < heard + 2 { play_frame(edit on_air, edit binder, lead: lead) }

  expect talk_of_a_page_since(on_air, heard) == []
}

test "after whichever line a page is torn out, no later one speaks of it as if it were there" {
  set_time_limit(600s)

  // Between them, these have every wording of a split, a reminiscence and a naming.
  var spoken = Set<Text>()
  for seed in 0..6 {
    var binder = binder_of(List.filled(1 + seed, Account { ..first_chick(), venue: :black_beach }))
    var on_air = begun(:black_beach, seed, binder: binder), heard = 0
    while on_air.segment == :climbing {
      lead: Lead = if on_air.tape.live.tick < 30 * 60 { :coaxed(none) } else { :by_instinct }
      play_frame(edit on_air, edit binder, lead: lead)
      if on_air.captions.said.size > heard { expect_no_talk_after_a_tear(on_air, binder, lead) }
      heard = on_air.captions.said.size
    }

    for words in talk_of_a_page_since(on_air, 0) { spoken.add(words) }
  }

  // While the pages are there, they do speak of them.
  expect spoken == Set.of(talk_of_a_page)
}

test "a torn-out chick's records are still the ones to beat" {
  var binder = binder_of([first_chick(), a_plod(:warm_slope)])
  binder.torn = stubs_of(binder.book.pages[..1])
  on_air = watched_to_the_result(edit binder, :warm_slope, 11)
  expect earlier_row(on_air) == ["Pickle", "0:53", "1:42", "2:34"]
  expect broken(on_air) == ["Quickest climb", "Best kick"]
  calls = lines_with(on_air, "record")
  expect calls.size >= 2 and calls.all(line => line.contains("Pickle"))
  expect lines_with(on_air, "Pickle").size
    == calls.size + lines_with(on_air, "2 seconds ahead of Pickle").size
}

test "a chick whose page was torn out isn't entered afresh when another takes its number" {
  var binder = binder_of([]), on_air = begun(:black_beach, 9, binder: binder)
  while binder.book.pages.is_empty() { play_frame(edit on_air, edit binder) }
  is_torn = each(false, true)
  torn = stubs_of(binder.book.pages.filter(_ => is_torn))
  on_air.read_up(Binder { book: notebook_of([a_plod(:fern_gully)]), torn })
  expect (on_air.booking.chick_to_enter() is none) == is_torn
}

test "Sione names the chick once it has flown, and before the highlights" {
  (before, name) = each((0, "Pickle"), (1, "Ginger"), (2, "Parcel"), (3, "Biscuit"), (40, "Yam II"))
  var binder = binder_of(List.filled(before, a_plod(:fern_gully)))
  var on_air = begun(:black_beach, 9, binder: binder)
  while on_air.segment == :climbing { play_frame(edit on_air, edit binder) }
  said = on_air.captions.said
  named = said.find_where(line => line.text.contains(name)) else panic("it has been named")
  expect said[named].speaker == :sione and binder.book.pages.last()?.name() == name
  expect said[..named].any(line => line.text.starts_with("It flies"))
}

test "the first nap on a ground sets the record, and isn't said to have broken it" {
  var binder = binder_of([Account { ..first_chick(), naps: 0, longest_nap: none }])
  on_air = watched_to_the_result(edit binder, :warm_slope, 1)
  expect lines_with(on_air, "record") == [] and broken(on_air) == []
  expect records.best_of(binder.book.pages, :nap)?.holder.number == 2
}

test "each record that's broken is called with its holder, whether or not there was time live" {
  var binder = binder_of([a_plod(:black_beach)])
  var on_air = begun(:black_beach, each(0..3), binder: binder)
  while not on_air.tape.live.is_out() { play_frame(edit on_air, edit binder) }
  heard = on_air.captions.said.size
  while on_air.segment != :results { play_frame(edit on_air, edit binder) }
  calls = on_air.captions.said[heard..].filter(line => line.text.contains("record"))
  expect calls.size == 4 and calls.all(line => line.text.contains("Pickle"))
  for theirs in ["10:00", "100 grains", "40°", " 1 second"] {
    expect calls.count(line => line.text.contains(theirs)) == 1
  }
}

// Four climbs on each ground, each after just the one earlier chick, if any.
fn climbs_after(earlier: Account?, look: fn(Coverage)) {
  for venue in Venue.all {
    for seed in 20..24 {
      var binder = binder_of(if earlier is some(climb) { [Account { ..climb, venue }] } else { [] })
      var on_air = begun(venue, seed, binder: binder)
      while not on_air.tape.live.is_out() { play_frame(edit on_air, edit binder) }
      look(on_air)
    }
  }
}

test "the chapters come about as often, even when every feat is a record" {
  set_time_limit(300s)
  var alone = 0, remembering = 0
  climbs_after(none, on_air => alone += on_air.director.chapters_told)
  climbs_after(a_plod(:warm_slope), on_air => remembering += on_air.director.chapters_told)
  expect alone >= 12 and (remembering - alone).abs() <= 2
}

test "a climb by Just watch has a fair chance of a reminiscence" {
  set_time_limit(180s)
  openings = [
    "Do you remember Pickle",
    "Pickle got out of",
    "where Pickle is",
    "Pickle once",
    "of Pickle’s yawn",
  ]
  var heard = 0
  climbs_after(first_chick(), on_air => heard += openings.sum(it => lines_with(on_air, it).size))
  expect heard >= 6
}
