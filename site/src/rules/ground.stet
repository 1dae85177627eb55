// The ground, and the rule that no ash is ever created or lost.
import ./grid { Spot }

part proofs/unrest

// What a grain is made of. Treading, loosening and rain never change this.
pub type Stuff = air | ash | sand | rock

// A loose grain falls when it can, and `toughness` is how much work it is to scratch one away.
// A seam is fine sand that's still packed tight, and a root or a piece of pumice is a `solid`.
// A clod is damp ash that has been scratched out.
pub table Grain | stuff: Stuff | is_loose: Bool | toughness: Int {
  air           | :air         | false          | 4
  ash           | :ash         | false          | 10
  trodden       | :ash         | true           | 7
  damp          | :ash         | false          | 18
  clod          | :ash         | true           | 18
  seam          | :sand        | false          | 7
  sand          | :sand        | true           | 4
  solid         | :rock        | false          | 10
}

pub fn Grain.can_move(self) -> Bool { self != :air and self != :solid }

pub fn Grain.is_damp(self) -> Bool { self is :damp | :clod }

// What can happen to a grain where it lies.
pub type Change = loosen | crumble | dampen

table changed(grain: Grain, change: Change) -> Grain {
  :ash                   | :loosen  => :trodden
  :damp                  | :loosen  => :clod
  :ash or :damp or :clod | :crumble => :trodden
  :seam                  | :loosen  => :sand
  :ash or :trodden       | :dampen  => :damp
  _                      | _        => grain
}

// Each grain has a shade of its own, which it takes wherever it goes.
pub type Ground { grains: List<Grain>, shades: List<u8> }
  claim @grains.size == grid.width * grid.height and @shades.size == @grains.size

pub fn Ground.new(take grains: List<Grain>, take shades: List<u8>) -> Ground {
  require grains.size == grid.width * grid.height and shades.size == grains.size

  Ground { grains, shades }
}

// Everything beyond the grid is solid, so nothing can fall off its edge.
pub fn Ground.at(self, spot: Spot) -> Grain {
  if spot.is_on_grid() { @grains[spot.index()] } else { :solid }
}

pub fn Ground.shade_at(self, spot: Spot) -> u8 {
  if spot.is_on_grid() { @shades[spot.index()] } else { 0 }
}

// Whether there's air on any side of a cell. This is asked of every cell in every frame.
pub fn Ground.is_exposed(self, spot: Spot) -> Bool {
  if not (0 < spot.x < grid.width - 1 and 0 < spot.y < grid.height - 1) { return false }
  here = spot.index()
  @grains[here - 1] == :air
    or @grains[here + 1] == :air
    or @grains[here - grid.width] == :air
    or @grains[here + grid.width] == :air
}

pub fn Ground.amount_of(self, stuff: Stuff) -> Int { @grains.count(grain => grain.stuff == stuff) }

pub spec fn holds_the_same(before: Ground, after: Ground) -> Bool {
  every stuff: Stuff { after.amount_of(stuff) == before.amount_of(stuff) }
}

pub fn Ground.swap(edit self, a: Spot, b: Spot) {
  require a.is_on_grid() and b.is_on_grid()
  claim holds_the_same(old self, self)
  claim @at(a) == (old self).at(b) and @at(b) == (old self).at(a)
  claim every other: Spot {
    other == a or other == b or @at(other) == (old self).at(other)
  }

  claim every column: Int {
    if @at(a) == :air {
      @unrest(column) - (old self).unrest(column)
        == unrest_of(@at(b), b.x, b.y, column) - unrest_of(@at(b), a.x, a.y, column)
    }
  }

  spec halfway = @grains.with_item_at(a.index(), @at(b))
  proof one_cell_changes(@grains, a, @at(b))
  proof one_cell_changes(halfway, b, @at(a))
  @grains.swap(a.index(), b.index())
  @shades.swap(a.index(), b.index())
}

pub fn Ground.apply(edit self, change: Change, spot: Spot) {
  claim holds_the_same(old self, self)
  claim every other: Spot { @at(other).stuff == (old self).at(other).stuff }
  claim every column: Int {
    is_cracked = change == :loosen and (old self).at(spot) == :seam
    @unrest(column) == (old self).unrest(column) - if is_cracked { 1 } else { 0 }
  }

  if spot.is_on_grid() {
    proof one_cell_changes(@grains, spot, changed(@at(spot), change))
    @grains[spot.index()] = changed(@grains[spot.index()], change)
  }
}
