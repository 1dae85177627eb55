// Why the guide's numbers lead to daylight from wherever a chick can get to.
part of guide

spec fn number_at(steps_left: [u16], spot: Spot) -> Int {
  if spot.is_on_grid() { steps_left.get(spot.index()) else blocked } else { blocked }
}

spec fn is_numbered(steps_left: [u16], spot: Spot) -> Bool { number_at(steps_left, spot) < blocked }

spec fn is_underground(spot: Spot) -> Bool { spot.y >= daylight_row and is_in_bounds(spot) }

spec fn is_waiting(steps_left: [u16], spot: Spot) -> Bool {
  is_underground(spot) and number_at(steps_left, spot) == unreached
}

spec fn is_surrounded(steps_left: [u16], spot: Spot) -> Bool {
  every next: Spot {
    if next != spot and spot.touches(next) { not is_waiting(steps_left, next) }
  }
}

spec fn marks_obstacles(steps_left: [u16], obstacles: [Obstacle]) -> Bool {
  steps_left.size == grid.width * grid.height and every spot: Spot {
    if is_underground(spot) {
      has_room(obstacles, spot) == (number_at(steps_left, spot) != blocked)
    }
  }
}

// Each numbered cell is in daylight, or next to a lower number.
spec fn counts_down(steps_left: [u16]) -> Bool {
  every spot: Spot {
    if is_numbered(steps_left, spot) {
      is_underground(spot)
        and (spot.y == daylight_row or any next: Spot {
          spot.touches(next) and number_at(steps_left, next) < number_at(steps_left, spot)
        })
    }
  }
}

// The numbers have spread as far as they can, from the sky and from each other, except at `edge`.
spec fn is_complete_but_for(steps_left: [u16], edge: [Spot]) -> Bool {
  every spot: Spot {
    if is_numbered(steps_left, spot) or (spot.y == daylight_row - 1 and spot.is_on_grid()) {
      edge.has(spot) or is_surrounded(steps_left, spot)
    }
  }
}

spec fn has_spread(before: [u16], after: [u16], edge: [Spot], reached: [Spot], steps: Int) -> Bool {
  after.size == before.size and every spot: Spot {
    if reached.has(spot) {
      is_waiting(before, spot)
        and number_at(after, spot) == steps
        and any from in edge { spot.touches(from) }
    } else {
      number_at(after, spot) == number_at(before, spot)
    }
  }
}

pub spec fn Guide.knows(self, chick: Spot) -> Bool { is_numbered(@steps_left, chick) }

// The numbers have spread all the way down the chick's own way up.
pub proof fn Guide.finds_any_chick(self, burrow: Burrow) {
  require identical(@laid_out, burrow.course) and burrow.chick.y >= daylight_row
  claim @knows(burrow.chick)

  @knows_the_way(burrow.way_up, burrow.chick, burrow.way_up.size - 1)
}

proof fn Guide.knows_the_way(self, way: [Spot], chick: Spot, at: Int) {
  require is_way_up(@laid_out.obstacles, way, chick) and 0 <= at < way.size
  claim way[at].y < daylight_row or @knows(way[at])

  if at > 0 { @knows_the_way(way, chick, at - 1) }
  if way[at].y >= daylight_row {
    from = if way[at].y == daylight_row { way[at].moved(0, -1) } else { way[at - 1] }
    prove from.touches(way[at]) and is_surrounded(@steps_left, from)
  }
}
