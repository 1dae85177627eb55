// A page of Win's notebook. These types are saved in the browser.
import json { Json }
import ../rules/climb_log { clock, ticks_per_second }
import ../rules/grid { Spot }
import ../rules/venue { Venue }
import ./names

pub type Number = Int where 1 <= it <= 1_000_000_000_000_000
pub type Place = Int where 1 <= it <= 4

// A spot's index in the grid, which takes far less room than its column and row.
pub type Cell = Int where 0 <= it < grid.width * grid.height

// What a chick did, in the whole figures that are shown. The seed gives its roots and stones.
pub data Account {
  venue: Venue,
  seed: Int,
  first_split: Size,
  second_split: Size,
  seconds: Size,
  place: Place,
  is_place_shared: Bool,
  kicks: Size,
  naps: Size,
  best_kick: Size?,
  widest_yawn: Size?,
  longest_nap: Size?,
  route: List<Cell>,
}

pub data Page { key number: Number, climb: Account }
pub Page is Json

pub fn Page.name(self) -> Text { names.name_of(@number) }

pub fn Account.placing(self) -> Text {
  ordinal = ["first", "second", "third", "fourth"][@place - 1]
  if @is_place_shared { "equal {ordinal}" } else { ordinal }
}

pub fn Account.marks(self) -> List<Spot> {
  @route.map(cell => Spot { x: cell % grid.width, y: cell / grid.width })
}

// A number of seconds as a stopwatch shows it.
pub fn time(seconds: Size) -> Text { clock(seconds * ticks_per_second) }
