// Lays down a ground, layer by layer. This is the only place where grains come from.
import ./burrow { Burrow }
import ./chance { Dice }
import ./course { Course, chick_radius }
import ./grid { Spot }
import ./ground { Grain }
import ./layout
import ./venue { Venue }

const climb_rows = grid.egg.y - grid.surface_row

// The layers all rise and dip together, by `folds[x]` rows in each column.
type Plot { grains: List<Grain>, folds: List<Int>, dice: Dice }
  claim every grain in @grains { not grain.is_loose }

pub fn burrow_for(venue: Venue, seed: Int) -> Burrow {
  claim every spot: Spot { not result.ground.at(spot).is_loose }

  var plot = bare_plot(seed)
  laid_out = layout.course_for(venue, edit plot.dice)
  for i in 0..venue.damp_layers { plot.lay_damp(row_for(i, venue.damp_layers) - 62) }
  for i in 0..venue.seams { plot.lay_seam(row_for(i, venue.seams)) }
  plot.fill_oval(grid.egg.moved(0, -3), chick_radius + 3, chick_radius + 3, :air)
  plot.embed(laid_out)
  shades = shades_for(plot.folds, seed)
  Burrow(laid_out, take plot.grains, shades)
}

// The roots and stones of `burrow_for`, without the work of laying its grains.
pub fn course_of(venue: Venue, seed: Int) -> Course {
  var dice = Dice { seed }
  layout.course_for(venue, edit dice)
}

// Spreads `count` layers up the climb, with the first near enough to the egg to be met early on.
fn row_for(i: Int, count: Int) -> Int { grid.egg.y - 85 - (climb_rows - 70) * i / count }

// Which of a ground's seams a grain of packed sand belongs to.
pub fn seam_nearest(venue: Venue, spot: Spot) -> Int {
  seams = List.filled_by(venue.seams, i => Int(i))
  seams.min_by(i => (row_for(i, venue.seams) - spot.y).abs()) else panic("every ground has a seam")
}

fn bare_plot(seed: Int) -> Plot {
  folds = List.filled_by(grid.width, x => {
    grid.rounded(
      7.0 * chance.wobble(seed, F64(x) / 80.0) + 1.5 * chance.wobble(seed + 1, F64(x) / 17.0)
    )
  })

  var grains = List.filled(grid.width * grid.height, Grain.ash)
  for x, fold in folds {
    for y in 0..grid.surface_row + fold / 3 { grains[y * grid.width + x] = :air }
  }

  Plot { grains, folds, dice: Dice { seed } }
}

// Each old eruption left a band of its own shade, and no two grains in a band are quite alike.
fn shades_for(folds: [Int], seed: Int) -> List<u8> {
  bands = List.filled_by(grid.height + 20, y => {
    broad = 50.0 * chance.wobble(seed + 2, F64(y) / 13.0)
    fine = 32.0 * chance.wobble(seed + 3, F64(y) / 2.0)
    grid.rounded(84.0 + broad + fine)
  })

  List.filled_by(grid.width * grid.height, i => {
    u8(bands[i / grid.width - folds[i % grid.width] + 10] + chance.below(88, seed, i))
  })
}

fn Plot.fill_column(edit self, x: Int, top: Int, bottom: Int, grain: Grain) {
  proved require not grain.is_loose

  if not (0 <= x < grid.width) { return }
  for y in max(top, 0)..min(bottom, grid.height) { @grains[y * grid.width + x] = grain }
}

fn Plot.fill_oval(edit self, center: Spot, half_width: Int, half_height: Int, grain: Grain) {
  proved require not grain.is_loose

  for right in -half_width..=half_width {
    rise = F64(half_height) * F64(half_width * half_width - right * right).sqrt() / F64(half_width)
    rows = grid.rounded(rise.floor())
    @fill_column(center.x + right, center.y - rows, center.y + rows + 1, grain)
  }
}

fn Plot.lay_damp(edit self, row: Int) {
  thickness = @dice.between(14, 22)
  for x in 0..grid.width {
    top = row + @folds[x]
    @fill_column(x, top - @dice.between(0, 1), top + thickness + @dice.between(0, 3), :damp)
  }
}

// A seam is a long lens of sand. Steam has left hollows under it, and each has a crack in its roof
// for the sand to run through, so there's a trickle in sight wherever the chick opens it.
fn Plot.lay_seam(edit self, row: Int) {
  middle = grid.width / 2
  for x, fold in copy @folds {
    thickness = 16 - 14 * (x - middle).pow(2) / middle.pow(2)
    @fill_column(x, row + fold - thickness, row + fold, :seam)
  }

  for column in 30..grid.width by 40 {
    x = column + @dice.between(-5, 5)
    (floor, drop) = (row + @folds[x], @dice.between(14, 26))
    @dig_hollow(Spot { x, y: floor + drop })
    @dig_crack(Spot { x, y: floor - 1 }, drop)
  }
}

fn Plot.dig_crack(edit self, top: Spot, length: Int) {
  var x = top.x
  for y in top.y..top.y + length by 2 {
    for column in x..=x + 1 { @fill_column(column, y, y + 2, :air) }
    x += @dice.between(-1, 1)
  }
}

fn Plot.dig_hollow(edit self, center: Spot) {
  @fill_oval(center, @dice.between(8, 10), @dice.between(7, 9), :air)
  for side in [-1, 1] {
    @fill_oval(center.moved(side * 6, @dice.between(-3, 4)), @dice.between(6, 9), 5, :air)
  }
}

fn Plot.embed(edit self, laid_out: Course) {
  for obstacle in laid_out.obstacles {
    for lump in obstacle.lumps { @fill_oval(lump.center, lump.radius, lump.radius, :solid) }
  }
}
