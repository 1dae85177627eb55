import ../rules/climb { Climb }
import ../rules/helpers { Errands, place_of }
import ../rules/reel { Reel }
import ../rules/tape { Tape }
import ../rules/venue { Venue }
import ../show/coverage { Coverage }
import ../show/helpers as show { begun }
import ../show/replay { Replay }

// The smallest screen that a replay gets, whose title covers its last 18 rows.
const smallest_screen = at(180.0, 136.0)

fn diagram_of(replay: Replay) -> List<Mark> {
  board = Board {
    bird: replay.shot.puppet,
    camera: replay.shot.camera(smallest_screen),
    is_underlined: replay.is_underlined,
  }

  board.marks_for(replay.highlight.feat)
}

// The highlights of a chick that's led to the column `x`, and is filmed kicking toward `way` and
// yawning.
fn reel_at(venue: Venue, seed: Int, x: Int, way: (Int, Int)) -> Reel {
  var film = Tape(Climb(venue, seed)), reel = Reel()
  for _ in 0..900 { film.advance(Spot { x, y: grid.egg.y - 30 }) }
  for tick in 0..240 {
    film.advance(
      if tick < 90 { film.live.burrow.chick.moved(36 * way.0, 36 * way.1) } else { none }
    )
    _ = reel.watch(film)
  }

  reel
}

test "wherever the chick is and whichever way it kicks, Win writes where it can be read" {
  set_time_limit(120s)
  reel = reel_at(:warm_slope, each(0..3), each(0, 150, 300), each(grid.steps))
  for highlight in reel.highlights {
    var replay = Replay(highlight)
    while replay.chalked() < 1.0 { replay.advance(0.25) }
    lens = replay.shot.camera(smallest_screen)
    for mark in diagram_of(replay) {
      :label(text, place) = mark else continue
      middle = (place - lens.top_left()) * lens.scale
      half = at(1.2 * F64(text.char_count()), 2.2) * lens.scale
      expect half.x <= middle.x <= 180.0 - half.x and half.y <= middle.y <= 118.0 - half.y
    }
  }
}

fn says_it_is_underlined(on_air: Coverage) -> Bool {
  on_air.captions.said.last()?.text.ends_with("I’ve underlined it.") == true
}

// Whether a level line runs just below the number of grains, for about as far as the words do.
fn has_underline(marks: [Mark]) -> Bool {
  for mark in marks {
    :label(text, place) = mark else continue
    return text.ends_with("grains") and marks.any(other => {
      other is :stroke(line)
        and line.all(point => 1.5 < point.y - place.y < 4.5)
        and line.any(point => point.x < place.x - 8.0)
        and line.any(point => point.x > place.x + 8.0)
    })
  }

  false
}

test "a best kick that's watched again is underlined when Win says so, and only then" {
  var on_air = begun(:black_beach, 2006), times_said = 0
  while on_air.segment != :results { on_air.advance(0.25, :by_instinct) }
  for _ in 0..3 {
    var is_said = false, is_drawn = false
    on_air.play([:kick])
    while on_air.replay is some(replay) {
      if says_it_is_underlined(on_air) { is_said = true }
      if replay.chalked() == 1.0 { is_drawn = has_underline(diagram_of(replay)) }
      on_air.advance(0.25, :by_instinct)
    }

    expect is_drawn == is_said
    if is_said { times_said += 1 }
  }

  expect times_said == 1
}

test "whatever the kick, the underline is on the screen for as long as Win's words for it are" {
  set_time_limit(120s)
  (right, down) = each(grid.steps)
  frame = each(0.25, 1.0 / 60.0)
  var on_air = begun(:warm_slope, 1), frames_said = 0
  while on_air.tape.live.tick < 2400 {
    ours = on_air.tape.live
    lure = if ours.tick < 130 {
      grid.egg.moved(0, -99)
    } else {
      ours.burrow.chick.moved(36 * right, 36 * down)
    }

    on_air.advance(frame, :coaxed(lure))
    if not says_it_is_underlined(on_air) { continue }
    frames_said += 1
    replay = on_air.replay else panic("she says it over a replay")
    marks = diagram_of(replay)
    finished = (replay.chalked() * F64(marks.size)).floor().to_int() else panic("it's small")
    expect has_underline(marks[..finished])
  }

  expect frames_said > 0
}

// The arrow starts 19 steps from the chick's middle, which may all be diagonal. It ends above the
// pocket, and keeps clear of every root and stone.
fn expect_a_way_out(on_air: Coverage) {
  burrow = on_air.tape.live.burrow
  line = arrow_along(on_air.hint?.route else panic("a stuck chick has a route"))
  expect line.size >= 10
  expect (line[0] - point_of(burrow.chick)).length() < 27.0
  expect line[line.size - 2].y < F64(burrow.chick.y - 22)
  for lump in burrow.course.obstacles.flat_map(obstacle => obstacle.lumps) {
    expect line.all(point => (point - point_of(lump.center)).length() > F64(lump.radius + 12))
  }
}

test "a chick that's stuck on a root just under the surface still has its way chalked" {
  var on_air = begun(:warm_slope, 136)
  while on_air.tape.live.burrow.chick.y > 124 { on_air.advance(1.0 / 30.0, :by_instinct) }
  for _ in 0..240 { on_air.advance(0.25, :coaxed(Spot { x: 174, y: 138 })) }
  expect on_air.tape.live.is_stuck and on_air.tape.live.burrow.chick.y < 130
  expect on_air.captions.said.any(line => line.text.contains("chalk"))
  expect_a_way_out(on_air)
}

test "wherever the chick gets stuck, the chalk shows a way out" (
  venue: Venue,
  seed: u32,
  errands: Errands,
) {
  set_time_limit(120s)
  var on_air = begun(venue, seed)
  for errand in errands {
    for _ in 0..30 {
      on_air.advance(1.0, :coaxed(place_of(errand)))
      if not on_air.tape.live.is_stuck { continue }
      expect_a_way_out(on_air)
      break
    }

    on_air.advance(8.0, :by_instinct)
  }
}

test "Win writes the figure that was measured, and rings the toes of the foot that kicked" {
  reel = reel_at(:warm_slope, each(0..4), 150, (0, -1))
  for highlight in reel.highlights {
    var replay = Replay(highlight)
    while replay.chalked() < 1.0 { replay.advance(0.25) }
    (marks, bird) = (diagram_of(replay), replay.shot.puppet)
    measure = highlight.feat.measure() else continue
    expect marks.any(mark => mark is :label(text, _) and text.trim_suffix("!") == measure)
    :kick(kick) = highlight.feat else continue
    for tip in feet.toe_tips(if kick.foot == :left { bird.pose.left } else { bird.pose.right }) {
      expect marks.any(mark => {
        mark is :stroke(line) and line.all(point => (point - bird.locate(tip)).length() < 3.2)
      })
    }
  }
}
