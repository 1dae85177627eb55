// A number that every fall, roll and crack makes smaller, so they can't go on forever.
part of ground

// A grain counts for more if it's higher, and for a little more if it's packed in a seam or is near
// the chick's `column`, from which it would roll outward.
pub spec fn unrest_of(grain: Grain, x: Int, y: Int, column: Int) -> Int {
  if grain == :air { return 0 }
  20 * (grid.height - y) + max(20 - (x - column).abs(), 0) + if grain == :seam { 1 } else { 0 }
}

pub spec fn Ground.unrest(self, column: Int) -> Int { total_unrest(@grains, column) }

spec fn unrest_at(grains: [Grain], i: Int, column: Int) -> Int {
  unrest_of(grains.get(i) else :air, i % grid.width, i / grid.width, column)
}

spec fn total_unrest(grains: [Grain], column: Int) -> Int {
  opaque

  claim result >= 0

  range_list(0, grid.width * grid.height).sum(i => unrest_at(grains, i, column))
}

proof fn one_cell_changes(grains: [Grain], spot: Spot, grain: Grain) {
  require grains.size == grid.width * grid.height and spot.is_on_grid()
  claim every column: Int {
    total_unrest(grains.with_item_at(spot.index(), grain), column) - total_unrest(grains, column)
      == unrest_of(grain, spot.x, spot.y, column)
        - unrest_of(grains[spot.index()], spot.x, spot.y, column)
  } by {
    sum_differs_at(
      range_list(0, grid.width * grid.height),
      spot.index(),
      i => unrest_at(grains.with_item_at(spot.index(), grain), i, column),
      i => unrest_at(grains, i, column),
    )
  }
}
