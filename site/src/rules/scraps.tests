import ./helpers { ground_of }

test "a roof is held from either end, and only a piece that's cut off from both is a scrap" {
  gap = each(ground.Grain.air, :trodden)
  soil = ground_of(spot => match (spot.x, spot.y) {
    (_, 0..=99) | (50..=250, 101..=130) => :air
    (150 | 153, 100) => gap
    else => :ash
  })

  expect find(soil) == [Spot { x: 151, y: 100 }, Spot { x: 152, y: 100 }]
}
