import ./course { Obstacle }
import ./guide { Guide }
import ./helpers {
  Errands, adrift, burrow_of, in_the_sky, is_uncrushed, loose_over_air, place_of, pumice_at,
}

const overhead = Spot { x: grid.egg.x, y: 0 }

fn hatched_in(grain: Grain, obstacles: [Obstacle] = []) -> Climb {
  burrow = burrow_of(obstacles, spot => if spot.y < grid.surface_row { :air } else { grain })
  var climb = Climb { venue: :black_beach, seed: 1, burrow }
  climb.run(hatching_ticks, none)
  climb
}

fn Climb.run(edit self, ticks: Int, lure: Spot?) {
  for _ in 0..ticks { @advance(lure) }
}

test "left alone, the chick yawns once and sleeps for as long as you like" {
  var climb = hatched_in(:ash)
  climb.run(200_000, none)
  expect climb.activity == :dozing and climb.burrow.chick == grid.egg
  expect climb.log.yawns().size == 1 and climb.log.count(:dozed_off) == 1
  climb.run(60, overhead)
  expect climb.risen_cm() > 0
}

test "straight up through plain ash, each of the first rows is 37 grains, and the feet take turns" {
  var climb = hatched_in(:ash)
  climb.run(1000, grid.egg.moved(0, -76))
  expect climb.risen_cm() == 20 and climb.log.grains_moved() == 60 * 37
  for i, kick in climb.log.kicks() { expect (kick.foot == :left) == (i % 2 == 0) }
}

test "damp ash is slow going, and sand is quick" {
  risen = [Grain.damp, :ash, :sand].map(grain => {
    var climb = hatched_in(grain)
    climb.run(300, overhead)
    climb.risen_cm()
  })

  expect 0 < risen[0] < risen[1] < risen[2]
}

test "a chick that never naps gets tired, and still gets out" {
  var climb = hatched_in(:damp)
  climb.run(10_000, overhead)
  expect climb.is_out() and climb.risen_cm() == 150
  expect climb.log.count(:tired) == 1 and climb.log.count(:met_damp) == 1
  expect climb.time() == climb.log.tick_of(:surfaced)
}

test "a nap restores its legs" {
  var climb = hatched_in(:ash)
  climb.run(900, overhead)
  expect climb.energy < 600
  climb.run(300, none)
  expect climb.energy == full_energy
}

test "a split is timed when it's first reached, and only then" {
  var climb = hatched_in(:sand)
  while climb.burrow.chick.y > grid.egg.y - 150 { climb.advance(overhead) }
  reached = climb.tick
  climb.run(100, grid.egg)
  climb.run(200, overhead)
  expect climb.log.count(:passed(50)) == 1 and climb.log.tick_of(:passed(50)) == reached
}

test "pushing at one stone is one bump, and the chick is stuck only until it's led away" {
  var climb = hatched_in(:ash, obstacles: [pumice_at(grid.egg.x + 40, grid.egg.y, 10)])
  climb.run(600, grid.egg.moved(100, 0))
  expect climb.is_stuck
  expect climb.log.count(:bumped(:pumice)) == 1 and climb.log.count(:got_stuck) == 1
  climb.run(30, overhead)
  expect not climb.is_stuck
}

test "a chick that's wedged between a stone and the edge of the ground is stuck" {
  var climb = hatched_in(:sand, obstacles: [pumice_at(54, 500, 10)])
  climb.run(1200, Spot { x: 0, y: grid.egg.y })
  expect climb.burrow.chick.x == 30 and not climb.is_stuck
  for _ in 0..600 { climb.advance(climb.burrow.chick.moved(-36, -36)) }
  expect climb.activity == :dozing and climb.burrow.chick.y > 500
  expect climb.is_stuck and climb.log.count(:got_stuck) == 1
}

test "a chick that gives up because a root or a stone is in its way is always marked as stuck" (
  venue: Venue,
  seed: u32,
  errands: Errands,
) {
  set_time_limit(120s)
  var climb = Climb(venue, seed)
  bare = course.Course([], [])
  climb.lead_up_to(450)
  for errand in errands {
    lure = place_of(errand)
    climb.advance(lure)
    while climb.activity != :dozing and not climb.is_out() { climb.advance(lure) }
    if climb.is_out() { return }
    expect climb.is_stuck or steering.next_step(bare, climb.burrow.chick, lure, 0) is none
  }
}

test "however it's coaxed, the ground keeps its grains and the chick its room" (
  venue: Venue,
  seed: u16,
  lures: [(i8, i8)],
) {
  var climb = Climb(venue, seed)
  before = ground.Stuff.all.map(stuff => climb.burrow.ground.amount_of(stuff))
  for (right, down) in lures {
    climb.run(90, climb.burrow.chick.moved(Int(right) * 9, Int(down) * 9 - 30))
    expect is_uncrushed(climb.burrow)
  }

  expect ground.Stuff.all.map(stuff => climb.burrow.ground.amount_of(stuff)) == before
}

fn Climb.lead_up_to(edit self, row: Int) {
  way = Guide(@burrow.course)
  while @burrow.chick.y > row {
    step = way.next_step(@burrow.chick) else panic("there's always a way up")
    @advance(steering.lure_toward(@burrow.chick, step))
  }
}

test "damp ash that's kicked into the sky has come down before the chick flies" {
  var climb = Climb(:fern_gully, 0)
  climb.lead_up_to(124)
  for x in [40, 260, 150] { climb.run(900, Spot { x, y: 124 }) }
  climb.lead_up_to(course.daylight_row)
  climb.run(120, none)
  expect in_the_sky(climb.burrow.ground).map(spot => climb.burrow.ground.at(spot)) == []
}

test "no scrap of a shallow tunnel's roof is left in the sky" {
  var climb = Climb(:warm_slope, 2)
  climb.lead_up_to(121)
  for x in [60, 240] { climb.run(1200, Spot { x, y: 121 }) }
  climb.lead_up_to(course.daylight_row)
  climb.run(400, none)
  expect adrift(climb.burrow.ground) == []
}

fn Climb.settle(edit self) {
  for _ in 0..3000 {
    if @trickle.is_at_rest() { return }
    @advance(none)
    expect is_uncrushed(@burrow)
  }

  panic("the ground never comes to rest")
}

type Detours = List<(u8, u8)> where it.size <= 4

test "however the chick is led, the ground comes to rest with nothing hanging" (
  venue: Venue,
  seed: u16,
  detours: Detours,
) {
  set_time_limit(120s)
  var climb = Climb(venue, seed)

  // The last of these rows is so shallow that the chick plows up the surface.
  for row in [450, 300, breakthrough_row + 1] {
    climb.lead_up_to(row)
    for (x, dip) in detours {
      climb.run(600, Spot { x: 20 + Int(x), y: row + dip % 8 })
      climb.settle()
      chick = climb.burrow.chick
      expect loose_over_air(climb.burrow.ground).all(it => it.moved(0, 1).is_within(18, chick))
    }
  }

  // In the open there's no pocket to hold anything up, so the sky is clear when the shake ends.
  climb.lead_up_to(course.daylight_row)
  climb.run(129, none)
  expect in_the_sky(climb.burrow.ground) == []
  climb.settle()
  expect loose_over_air(climb.burrow.ground) == []
}

test "however the surface is undermined, nothing is left floating over it" (
  venue: Venue,
  seed: u16,
  errands: Errands,
) {
  set_time_limit(120s)
  var climb = Climb(venue, seed)
  climb.lead_up_to(breakthrough_row + 4)
  for place in errands.map(place_of) {
    climb.run(450, Spot { x: place.x, y: breakthrough_row + 1 + place.y % 8 })
    climb.settle()
    expect adrift(climb.burrow.ground) == []
  }

  climb.lead_up_to(course.daylight_row)
  climb.run(129, none)
  climb.settle()
  expect adrift(climb.burrow.ground) == []
}

test "the chick doesn't perch down a pit, where ash would be left lying on its back" {
  burrow = burrow_of([], spot => {
    is_pit = 100 <= spot.x <= 108 and spot.y < grid.surface_row + 40
    if is_pit or spot.y < grid.surface_row { :air } else { :ash }
  })

  var climb = Climb { venue: :black_beach, seed: 1, burrow }
  climb.run(6000, overhead)
  expect climb.activity == :out(climb.burrow.chick) and climb.burrow.chick.y == 81
  expect loose_over_air(climb.burrow.ground) == []
}

test "beside a long trench, the chick has landed before it shakes, and the ash soon after" {
  var climb = Climb(:black_beach, 20)
  for row in [450, 300, breakthrough_row + 1] {
    climb.lead_up_to(row)
    for x in [212, 20, 46] {
      climb.run(600, Spot { x, y: row })
      climb.settle()
    }
  }

  climb.lead_up_to(course.daylight_row)
  climb.run(69, none)
  expect climb.activity == :out(climb.burrow.chick)
  climb.run(31, none)
  expect in_the_sky(climb.burrow.ground) == []
}
