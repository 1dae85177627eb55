import ../rules/chance
import ../rules/grid { Spot }
import ./helpers { a_plod, notebook_of, stubs_of }
import ./stubs { stub_of }
import ./trail { Trail }

fn Notebook.numbers(self) -> List<Int> { @pages.map(page => Int(page.number)) }

fn from_to(first: Int, last: Int) -> List<Int> { List.filled_by(last - first + 1, i => first + i) }

// Each record's holder and figure.
fn Notebook.records_on(self, venue: Venue) -> List<(Int, Int)?> {
  Contest.all.map(contest => {
    records.best_of(@pages_from(venue), contest).map(it => (Int(it.holder.number), Int(it.figure)))
  })
}

test "after 52 chicks the pages are 1 and 3 to 52, and a wider yawn leaves 4 to 53" {
  plod = a_plod(:warm_slope)
  var book = notebook_of([Account { ..plod, widest_yawn: 70 }, plod, plod])
  _ = book.enter(Account { ..plod, seconds: 150, best_kick: 400, longest_nap: 14 }, Stubs())
  venue = each(Venue.warm_slope, :fern_gully)
  for _ in 5..=52 { _ = book.enter(a_plod(venue), Stubs()) }
  expect book.numbers() == [1] + from_to(3, 52)
  expect book.records_on(:warm_slope) == [(4, 150), (4, 400), (1, 70), (4, 14)]
  expect book.enter(Account { ..plod, widest_yawn: 71 }, Stubs()).page.name() == "Mitten II"
  expect book.numbers() == from_to(4, 53)
}

fn Notebook.numbers_left(self, torn: Stubs) -> List<Int> {
  torn.pages_left(@pages).map(page => Int(page.number))
}

test "tearing out page 20 of 52 makes room for chick 53, and doesn't bring page 2 back" {
  plod = a_plod(:warm_slope)
  var book = notebook_of(List.filled(52, plod))
  expect book.numbers() == [1] + from_to(3, 52)
  torn = stubs_of(book.pages.filter(page => page.number == 20))
  expect book.numbers_left(torn) == [1] + from_to(3, 19) + from_to(21, 52)
  expect book.enter(plod, torn).broken() == []
  expect book.numbers_left(torn) == [1] + from_to(3, 19) + from_to(21, 53)
  expect book.enter(plod, torn).broken() == []
  expect book.numbers_left(torn) == [1] + from_to(4, 19) + from_to(21, 54)
}

test "a torn-out chick's number isn't given again, and its record stands until it's beaten" {
  plod = a_plod(:warm_slope)
  var book = notebook_of([plod, Account { ..plod, best_kick: 400 }, plod])
  torn = stubs_of(book.pages[1..])
  entry = book.enter(Account { ..plod, best_kick: 300 }, torn)
  expect entry.page.name() == "Biscuit" and entry.broken() == []
  expect book.numbers_left(torn) == [1, 4] and book.records_on(:warm_slope)[1] == (2, 400)
  broken = book.enter(Account { ..plod, best_kick: 401 }, torn).broken()
  expect broken.map(it => it.record.holder.name()) == ["Ginger"] and book.numbers() == [1, 4, 5]
}

test "when the numbers begin again, an old stub hides no new page" {
  plod = a_plod(:warm_slope)
  torn = stubs_of(notebook_of([plod, plod]).pages)
  (climb, number) = each((a_plod(:fern_gully), 1), (Account { ..plod, seed: 2 }, 1), (plod, 3))
  var book = Notebook()
  _ = book.enter(climb, torn)
  expect book.numbers_left(torn) == [number]
}

test "the first nap on a ground sets its record, and breaks none" {
  var book = notebook_of([Account { ..a_plod(:fern_gully), naps: 0, longest_nap: none }])
  expect book.records_on(:fern_gully) == [(1, 600), (1, 100), (1, 40), none]
  expect book.enter(a_plod(:fern_gully), Stubs()).broken() == []
  expect book.records_on(:fern_gully) == [(1, 600), (1, 100), (1, 40), (2, 1)]
  expect book.records_on(:black_beach) == [none, none, none, none]
}

// The figures are drawn from few, so that there are plenty of ties. A 0 is a feat that there
// wasn't.
fn figures_for(seed: Int, number: Int) -> List<Int> {
  List.filled_by(4, i => chance.below(3 + seed % 40, seed, 5 * number + i))
}

fn account_of(venue: Venue, figures: [Int]) -> Account {
  feats = figures.map(figure => if figure == 0 { none } else { Size.of(figure) })
  Account {
    ..a_plod(venue),
    seconds: 100 + figures[0],
    best_kick: feats[1],
    widest_yawn: feats[2],
    longest_nap: feats[3],
  }
}

test "the notebook agrees with a clerk who keeps a board of records, and every page" (seed: u16) {
  set_time_limit(120s)
  var book = Notebook(), ever = List<Page>(), board = Map<(Venue, Int), (Int, Int)>()
  var torn = Stubs(), left = List<Page>()
  tears = each(0, 25)
  for number in 1..=90 {
    (venue, figures) = (Venue.all[chance.below(3, number, seed)], figures_for(seed, number))
    var broken = List<(Int, Int, Int)>()
    for i, drawn in figures {
      if i > 0 and drawn == 0 { continue }
      figure = if i == 0 { 100 + drawn } else { drawn }
      if board.get((venue, i)) is some((holder, was)) {
        if figure == was or (figure < was) != (i == 0) { continue }
        broken.push((i, holder, was))
      }

      board[(venue, i)] = (number, figure)
    }

    ever.push(Page { number, climb: account_of(venue, figures) })
    entry = book.enter(account_of(venue, figures), torn)
    expect entry.broken().map(it => {
      (Int(it.contest), Int(it.record.holder.number), Int(it.record.figure))
    }) == broken

    expect book.records_on(venue) == List.filled_by(4, i => board.get((venue, i)))
    if tears == 0 {
      expect book.pages == ever.filter(page => {
        number - page.number < 50 or board.any((_, best) => best.0 == page.number)
      })
    }

    left.push(ever[number - 1])
    left = left[..max(left.size - 50, 0)].filter(it => board.any((_, best) => best.0 == it.number))
      + left[max(left.size - 50, 0)..]
    expect torn.pages_left(book.pages) == left and book.pages.size <= 62
    if chance.below(100, seed, 1000 + number) < tears {
      torn.add(stub_of(left.remove(chance.below(left.size, seed, 2000 + number))))
    }
  }

  expect json.try_decode<Notebook>(json.encode(book)) == book
}

test "a saved notebook whose numbers are out of order, or repeat, can't be read" {
  saved = json.encode(notebook_of([a_plod(:warm_slope), a_plod(:black_beach)]))
  expect json.try_decode<Notebook>(saved) is not none
  expect json.try_decode<Notebook>(saved.replace(`"number":1`, each(`"number":2`, `"number":3`)))
    is none
}

// A browser gives a site room for about five million characters.
test "the fullest notebook of the longest climbs fits in the browser, with 10,000 stubs" {
  set_time_limit(120s)
  var pencil = Trail()
  for _ in 0..3 {
    for y in 100..=grid.egg.y by 6 {
      for x in 30..=270 by 6 { pencil.follow(Spot { x, y }) }
    }
  }

  expect pencil.marks.size == 3 * 41 * 76
  climb = Account { ..a_plod(:warm_slope), route: pencil.marks.map(spot => spot.index()) }
  expect (50 + 3 * 4) * json.encode(Page { number: 1, climb }).size < 4_000_000
  stub = stub_of(Page { number: 99_999, climb: Account { ..a_plod(:black_beach), seed: 999_999 } })
  expect 10_000 * "torn-out/{json.encode(stub)}".size < 1_000_000
}
