import ../rules/grid { Spot }
import ../rules/venue { Venue }
import ./binder { Binder }
import ./notebook { Notebook }
import ./page { Account, Page }
import ./stubs { Stubs, stub_of }

// Each stroke is within `cells` of somewhere that the chick has been, all the way along, and
// there's a stroke within `cells` of everywhere that it has been.
pub fn expect_a_true_sketch(strokes: [List<Spot>], been: Set<Spot>, cells: Int) {
  var inked = Set<Spot>()
  for stroke in strokes {
    for i, to in stroke {
      from = stroke[max(i - 1, 0)]
      parts = max((to.x - from.x).abs(), (to.y - from.y).abs()) + 1
      for part in 0..=parts {
        inked.add(from.moved((to.x - from.x) * part / parts, (to.y - from.y) * part / parts))
      }
    }
  }

  for spot in inked { expect (spot, has_near(been, spot, cells)) == (spot, true) }
  for spot in been { expect (spot, has_near(inked, spot, cells)) == (spot, true) }
}

// Reads back an SVG path that's made of straight lines.
pub fn strokes_in(path: Str) -> List<List<Spot>> {
  path.split('M').list()[1..].map(stroke => stroke.split('L').list().map(pair => {
    [x, y] = pair.words().list().filter_map(it => it.to_int()) else panic("that isn't a point")
    Spot { x, y }
  }))
}

fn has_near(spots: Set<Spot>, spot: Spot, cells: Int) -> Bool {
  for reach in 0..=cells {
    for down in -reach..=reach {
      for right in -reach..=reach {
        if right * right + down * down > cells * cells { continue }
        if spots.has(spot.moved(right, down)) { return true }
      }
    }
  }

  false
}

// A climb that's beaten at everything by any real one.
pub fn a_plod(venue: Venue) -> Account {
  Account {
    venue,
    seed: 1,
    first_split: 200,
    second_split: 400,
    seconds: 600,
    place: 4,
    is_place_shared: false,
    kicks: 300,
    naps: 1,
    best_kick: 100,
    widest_yawn: 40,
    longest_nap: 1,
    route: [grid.egg.index()],
  }
}

// What's written of The Warm Slope's seed 1, apart from its route.
pub fn first_chick() -> Account {
  Account {
    venue: :warm_slope,
    seed: 1,
    first_split: 53,
    second_split: 102,
    seconds: 154,
    place: 2,
    is_place_shared: false,
    kicks: 197,
    naps: 3,
    best_kick: 461,
    widest_yawn: 79,
    longest_nap: 14,
    route: [grid.egg.index()],
  }
}

pub fn notebook_of(climbs: [Account]) -> Notebook {
  var book = Notebook()
  for climb in climbs { _ = book.enter(climb, Stubs()) }
  book
}

// A binder from which nothing has been torn out.
pub fn binder_of(climbs: [Account]) -> Binder {
  Binder { book: notebook_of(climbs), torn: Stubs() }
}

pub fn stubs_of(pages: [Page]) -> Stubs {
  var torn = Stubs()
  for page in pages { torn.add(stub_of(page)) }
  torn
}
