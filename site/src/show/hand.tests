import ../picture/geometry { at }

// The way up is proved for the lures that `lure_toward` gives, so a viewer has to be able to offer
// those.
const chick = Spot { x: 150, y: 300 }
const view_of_chick = Camera { center: at(150.0, 283.0), size: at(480.0, 488.0), scale: 4.0 }

test "the arrow keys can ask for each of the eight steps" {
  (right, down) = each(grid.steps)
  var hand = Hand()
  for name in [["ArrowLeft", "", "ArrowRight"][right + 1], ["ArrowUp", "", "ArrowDown"][down + 1]] {
    hand.hold(arrow_for(name) else continue)
  }

  hand.aim(view_of_chick, chick)
  expect hand.lure == steering.lure_toward(chick, chick.moved(right, down))
}

test "the pointer can ask for each of the eight steps" {
  (right, down) = each(grid.steps)
  var hand = Hand()
  hand.point_at(
    Pointer { id: 1, can_hover: true },
    at(F64(240 + 144 * right), F64(312 + 144 * down)),
  )
  hand.aim(view_of_chick, chick)
  expect hand.lure == steering.lure_toward(chick, chick.moved(right, down))
}
