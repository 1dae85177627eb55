test "each grain is painted exactly once, and air never is" {
  var ours = Climb(:black_beach, 2)
  for _ in 0..600 { ours.advance(grid.egg.moved(0, -200)) }
  (pixels, exposed) = sort_grains(ours, Spot { x: 0, y: 0 }, grid.width, grid.height)
  var coats = List.filled_by(grid.width * grid.height, i => Int(pixels[4 * i + 3]) / 255)
  for spot in exposed { coats[spot.index()] += 1 }
  for i, count in coats {
    is_air = ours.burrow.ground.at(Spot { x: i % grid.width, y: i / grid.width }) == :air
    expect count == if is_air { 0 } else { 1 }
  }
}
