// Win's chalk. Each diagram is a list of marks, placed on the chick as it really is in that frame.
import math { pi, tau }
import ../rules/chance
import ../rules/course { chick_radius }
import ../rules/grid { Spot }
import ../rules/reel { Feat }
import ./brush { Pen }
import ./camera { Camera }
import ./chick
import ./feet
import ./geometry { Point, angle_of, at, point_of, toward }
import ./pose { Leg }
import ./puppet { Puppet }

// A mark's points are in the ground.
type Mark = stroke(List<Point>) | label(Text, Point)

// The frame that she draws on. Its methods take points of the chick's pose.
pub data Board { bird: Puppet, camera: Camera, is_underlined: Bool }

const chalk_color = "#8ff7ff"
const chalk_shadow = "rgb(10 40 56 / 0.8)"
const writing_slant = -0.07

// A replay's title lies along the bottom of its screen.
const title_pixels = 18.0

// `part` is how much of the diagram she has drawn so far.
pub fn draw_diagram(pen: Pen, board: Board, feat: Feat, part: F64) {
  marks = board.marks_for(feat)
  for i, mark in marks {
    done = geometry.progress(part * F64(marks.size), F64(i), F64(i + 1))
    match mark {
      :stroke(points) => draw_stroke(pen, points, done, 0.5)
      :label(text, place) => if done > 0.3 { draw_label(pen, text, place) }
    }
  }
}

// The chick digs along the route, so the chalk is kept out of its pocket.
pub fn draw_route(pen: Pen, route: [Spot], part: F64, bird: Puppet) {
  line = arrow_along(route)
  brush.outside(pen, bird.place, F64(chick_radius), () => draw_stroke(pen, line, part, 0.8))
}

fn arrow_along(route: [Spot]) -> List<Point> {
  // Just under the surface a route is too short for an arrow, so she carries it on into the sky.
  end = route.last() else return []
  way = route + List.filled_by(max(40 - route.size, 0), i => end.moved(0, -1 - i))

  // Averaging takes the corners off the route, and leaves out the part that's under the chick.
  points = List.filled_by(way.size - 24, i => {
    point_of(way[i + 12]).mix(point_of(way[i + 24]), 0.5).mix(point_of(way[i + 18]), 0.4)
  })

  with_arrowhead(points)
}

fn Board.marks_for(self, feat: Feat) -> List<Mark> {
  (held, measure) = (@bird.pose, feat.measure() else "")
  match feat {
    :kick(kick) => @kick_marks(held.leg(kick.foot), measure)
    :yawn(_) => @yawn_marks(measure)
    :hatch => @note("foot", at(-24.0, -27.0), sole_of(held.right))
      + @note("also foot", at(28.0, -27.0), sole_of(held.left))
      + @note("the rest", at(-29.0, 19.0), held.head)
    :nap(_) => [@stroke(ring(held.head, 9.0))]
      + @note(measure, at(-24.0, -26.0), held.head - at(0.0, 5.0))
      + @note("no notes", at(28.0, 20.0), held.body + at(6.0, 0.0))
    :seam => [@stroke(ring(sole_of(held.left).mix(sole_of(held.right), 0.5), 13.0))]
      + @note("the culprits", at(-32.0, -46.0), sole_of(held.right) - at(4.0, 6.0))
    :shake => [
      @stroke(with_arrowhead(arc(held.body, 19.0, -0.5, 0.5))),
      @stroke(with_arrowhead(arc(held.body, 19.0, pi - 0.5, pi + 0.5))),
      :label("10 out of 10", @bird.locate(at(0.0, -25.0))),
    ]
  }
}

fn Board.kick_marks(self, leg: Leg, measure: Str) -> List<Mark> {
  var marks = feet.toe_tips(leg).map(tip => @stroke(ring(tip, 2.7)))
  marks.push(@stroke(with_arrowhead(arc(leg.ankle, 17.5, leg.pitch - 0.3, leg.pitch + 1.3))))
  wish = leg.ankle + toward(leg.pitch - 0.8, 26.0)
  if not @is_underlined { return marks + @note(measure, wish, leg.ankle) }

  // She begins with the figure, so that it's underlined by the time that she says so.
  @underlined_note(measure, wish, leg.ankle) + marks
}

fn Board.yawn_marks(self, measure: Str) -> List<Mark> {
  held = @bird.pose
  hinge = chick.beak_hinge(held)
  (upper, lower) = (held.head_tilt - held.gape / 2.0, held.head_tilt + held.gape / 2.0)
  angle = [
    @stroke(straight(hinge, hinge + toward(upper, 17.0))),
    @stroke(straight(hinge, hinge + toward(lower, 17.0))),
    @stroke(arc(hinge, 10.0, upper, lower)),
  ]
  angle
    + @note("{measure}!", at(-25.0, -24.0), hinge + toward(upper, 11.0))
    + @note("toes agree", at(27.0, -27.5), feet.toe_tips(held.left)[1])
}

fn sole_of(leg: Leg) -> Point { leg.ankle + toward(leg.pitch, 7.0) }

fn Board.stroke(self, points: [Point]) -> Mark { :stroke(points.map(point => @bird.locate(point))) }

// Some words, and an arrow from them that stops just short of its subject.
fn Board.note(self, text: Str, wish: Point, subject: Point) -> List<Mark> {
  place = @place_for(text, wish)
  [:label(text, place), arrow(place, @bird.locate(subject))]
}

fn Board.underlined_note(self, text: Str, wish: Point, subject: Point) -> List<Mark> {
  place = @place_for(text, wish)
  (under, along) = (place + at(0.0, 3.0), toward(writing_slant, half_width(text)))
  [
    :label(text, place),
    :stroke(straight(under - along, under + along)),
    arrow(under, @bird.locate(subject)),
  ]
}

fn arrow(from: Point, to: Point) -> Mark {
  way = (to - from).normalize_or_zero()
  :stroke(with_arrowhead(straight(from + way * 5.0, to - way * 4.0)))
}

// The nearest place to `wish` at which all of the words are in shot.
fn Board.place_for(self, text: Str, wish: Point) -> Point {
  margin = at(half_width(text) + 1.5, 4.5)
  far_corner = @camera.to_ground(@camera.size - at(0.0, title_pixels))
  @bird.locate(wish).max(@camera.top_left() + margin).min(far_corner - margin)
}

// This is near enough for any of the fonts that she may write in.
fn half_width(text: Str) -> F64 { 1.1 * F64(text.char_count()) }

fn straight(from: Point, to: Point) -> List<Point> {
  List.filled_by(11, i => from.mix(to, F64(i) / 10.0))
}

fn arc(center: Point, radius: F64, from: F64, to: F64) -> List<Point> {
  List.filled_by(21, i => center + toward(geometry.mix(from, to, F64(i) / 20.0), radius))
}

// A ring that's drawn by hand overshoots, and doesn't quite meet itself.
fn ring(center: Point, radius: F64) -> List<Point> {
  List.filled_by(24, i => center + toward(tau * F64(i) / 20.0, radius * (0.9 + F64(i) / 100.0)))
}

fn with_arrowhead(shaft: [Point]) -> List<Point> {
  tip = shaft[shaft.size - 1]
  back = angle_of(shaft[shaft.size - 4] - tip)
  shaft + [tip + toward(back + 0.5, 2.6), tip, tip + toward(back - 0.5, 2.6)]
}

fn draw_stroke(pen: Pen, points: [Point], part: F64, width: F64) {
  shaky = List.filled_by((F64(points.size) * part).to_int_clamped(0, points.size), i => {
    points[i] + at(chance.wobble(1, F64(i) / 3.0), chance.wobble(2, F64(i) / 3.0)) * 0.22
  })

  brush.line(pen, shaky, width + 0.45, chalk_shadow)
  brush.line(pen, shaky, width, chalk_color)
}

fn draw_label(pen: Pen, text: Str, place: Point) {
  brush.placed(pen, place, writing_slant, () => {
    for i in 0..8 {
      brush.write(pen, text, toward(tau * F64(i) / 8.0, 0.28), 4.4, brush.hand_font, chalk_shadow)
    }

    brush.write(pen, text, at(0.0, 0.0), 4.4, brush.hand_font, chalk_color)
  })
}
