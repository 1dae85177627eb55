// The roots and the pumice, which never move, and the lane that they must leave open.
import ./grid { Cells, Spot }

// The chick fills the cells within this distance of its middle.
pub const chick_radius = 18

// The chick's head is in the open once its middle has reached this row.
pub const daylight_row = grid.surface_row

// From this row the chick has its toes in the open air, and needs no more coaxing.
pub const breakthrough_row = daylight_row + chick_radius + 2

const margin = 30

pub data Lump { center: Spot, radius: Cells }
pub type Kind = root | pumice
pub data Obstacle { kind: Kind, lumps: List<Lump> }

pub fn Obstacle.blocks(self, chick: Spot) -> Bool {
  @lumps.any(lump => chick.is_within(chick_radius + lump.radius, lump.center))
}

pub fn is_in_bounds(chick: Spot) -> Bool {
  margin <= chick.x <= grid.width - margin and margin <= chick.y <= grid.egg.y
}

pub fn nearest_in_bounds(spot: Spot) -> Spot {
  Spot { x: spot.x.clamp(margin, grid.width - margin), y: spot.y.clamp(margin, grid.egg.y) }
}

// The lane runs down from daylight to the egg, and the chick fits all the way along it.
pub type Course { pub readonly obstacles: List<Obstacle>, pub readonly lane: List<Spot> }
  claim is_way_up(@obstacles, @lane, grid.egg)
  // The chick can't be steered in the last 7 cm, so there's no root or stone in them.
  claim every obstacle in @obstacles {
    every lump in obstacle.lumps { lump.center.y - max(lump.radius, 0) > breakthrough_row }
  }

pub proof fn last_stretch_is_clear(laid_out: Course, chick: Spot) {
  require has_room(laid_out.obstacles, chick) and daylight_row < chick.y <= breakthrough_row
  claim has_room(laid_out.obstacles, chick.moved(0, -1))
}

pub fn has_room(obstacles: [Obstacle], chick: Spot) -> Bool {
  // The chick is never let into a root or a stone.
  claim if result {
    every obstacle in obstacles {
      every lump in obstacle.lumps {
        lump.radius < 0
          or chick.distance_squared(lump.center)
            > (chick_radius + lump.radius) * (chick_radius + lump.radius)
      }
    }
  }

  is_in_bounds(chick) and not obstacles.any(obstacle => obstacle.blocks(chick))
}

// Read backward, `way` takes a chick from `start` to daylight one cell at a time.
pub spec fn is_way_up(obstacles: [Obstacle], way: [Spot], start: Spot) -> Bool {
  way.size > 0
    and way[0].y <= daylight_row
    and way[way.size - 1] == start
    and (every i in 1..way.size { way[i - 1].touches(way[i]) })
    and (every spot in way { has_room(obstacles, spot) })
}

// Anything at all may be proposed. The lane keeps as near as it can to the column that `bends`
// gives for each row above the egg, and an obstacle that would narrow it is left out. So is one
// that reaches into the last stretch.
pub fn Course.new(bends: [Int], proposed: [Obstacle]) -> Course {
  claim result.obstacles == proposed.filter(it => is_beside(it, result.lane) and is_deep(it))

  lane = lane_along(bends)
  Course { obstacles: proposed.filter(it => is_beside(it, lane) and is_deep(it)), lane }
}

fn is_beside(obstacle: Obstacle, lane: [Spot]) -> Bool {
  not lane.any(spot => obstacle.blocks(spot))
}

fn is_deep(obstacle: Obstacle) -> Bool {
  obstacle.lumps.all(lump => lump.center.y - max(lump.radius, 0) > breakthrough_row)
}

fn lane_along(bends: [Int]) -> List<Spot> {
  claim is_way_up([], result, grid.egg)

  var lane: List<Spot> = [grid.egg]
  for risen in 1..=grid.egg.y - daylight_row {
    invariant lane.size == risen and lane[0].y == grid.egg.y - risen + 1

    below = lane[0]
    wish = (bends.get(risen) else below.x).clamp(margin, grid.width - margin)
    lane.insert(0, below.moved((wish - below.x).clamp(-1, 1), -1))
  }

  lane
}

// Which of the obstacles keeps the chick from this spot.
pub fn Course.obstacle_at(self, chick: Spot) -> Size? {
  @obstacles.find_where(obstacle => obstacle.blocks(chick))
}
