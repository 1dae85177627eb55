import ./helpers { ground_of }

const left = Spot { x: 0, y: 5 }
const right = Spot { x: 1, y: 5 }

test "a grain takes its shade with it" {
  var ground = ground_of(spot => if spot == right { :sand } else { :air })
  ground.swap(left, right)
  expect (ground.at(left), ground.shade_at(left)) == (:sand, 1)
  expect ground.at(right) == :air
  expect ground.amount_of(:sand) == 1
}

test "ash can be trodden loose, and rain makes it cling again" {
  var ground = ground_of(_ => :ash)
  ground.apply(:loosen, left)
  expect ground.at(left).is_loose and ground.at(right) == :ash
  ground.apply(:dampen, left)
  expect ground.at(left) == :damp and not ground.at(left).is_loose
}

expect ground_of(_ => :air).at(Spot { x: -1, y: 5 }) == :solid
