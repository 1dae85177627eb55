import ./helpers { ground_of }

test "a roof is held from either end, and only a piece that's cut off from both is a scrap" {
  gap = each(ground.Grain.air, :trodden)
  soil = ground_of(spot => match (spot.x, spot.y) {
    (_, 0..=99) | (50..=250, 101..=130) => :air
    (150 | 153, 100) => gap
    else => :ash
  })

  expect find(soil) == [Spot { x: 151, y: 100 }, Spot { x: 152, y: 100 }]
}

test "a piece that's cut off is only a scrap in the top 13 cm" {
  // The top 13 cm are the 39 rows from 100.
  row = each(138, 139, 145)
  soil = ground_of(spot => match (spot.x, spot.y) {
    (150, _) if spot.y == row => :ash
    (_, 0..=99) | (140..=160, 130..=150) => :air
    else => :ash
  })

  expect find(soil).size == if row == 138 { 1 } else { 0 }
}
