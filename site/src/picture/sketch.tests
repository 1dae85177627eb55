import ../notebook/helpers { a_plod, strokes_in }
import ../rules/climb { Climb }
import ../rules/grid
import ../rules/ground { Grain }
import ../rules/venue { Venue }

test "the sketch has each root and stone of the ground that was really climbed" {
  (venue, seed) = (each(Venue.all), each(0, 7, 999_999))
  (drawn, real) = (sketch_of(Account { ..a_plod(venue), seed }), Climb(venue, seed).burrow)
  roots = real.course.obstacles.filter(it => it.kind == :root and not it.lumps.is_empty())
  expect strokes_in(drawn.roots).size == roots.size and roots.size > 0
  for i, outline in strokes_in(drawn.roots) {
    expect outline.all(spot => not spot.is_on_grid() or real.ground.at(spot) == Grain.solid)
    expect roots[i].lumps.all(lump => outline.any(it => it.is_within(lump.radius, lump.center)))
  }

  lumps = real.course.obstacles.filter(it => it.kind == :pumice).flat_map(it => it.lumps)
  expect drawn.stones == lumps.map(circle).join("") and lumps.size > 20
}

expect circle(Lump { center: Spot { x: 50, y: 70 }, radius: 8 })
  == "M42 70a8 8 0 1 0 16 0a8 8 0 1 0 -16 0"

test "the pencil is lifted between marks that are far apart" {
  marks = [grid.egg, grid.egg.moved(-4, -5), grid.egg.moved(-40, -5)]
  expect sketch_of(Account { ..a_plod(:warm_slope), route: marks.map(it => it.index()) }).route
    == "M150 550L150 550L146 545M110 545L110 545"
}
