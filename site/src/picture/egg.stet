// Paints the egg, whose feet have come out ahead of the rest, and the shell that it leaves behind.
import math { pi }
import ../rules/chance
import ./brush { Pen }
import ./feet
import ./geometry { Point, at, toward }
import ./pose { Pose }

const middle = at(-0.5, 5.6)
const shell = "#f3d3b4"
const shell_edge = "#8a5a40"

const crack: List<Point> = [
  at(12.5, -5.5), at(9.0, -3.0), at(7.0, -6.0), at(3.5, -3.0), at(1.0, -6.5), at(-2.0, -2.0),
  at(-5.5, -4.0), at(-7.0, 1.0), at(-11.0, -1.0), at(-14.6, 2.5),
]

// `strain` runs from 0 while it waits to 1 as the shell gives way.
pub fn draw_whole(pen: Pen, pose: Pose, seconds: F64, strain: F64) {
  feet.draw(pen, pose.hip, pose.right, :far)
  feet.draw(pen, pose.hip, pose.left, :near)
  rock = 0.03 * (seconds * 1.7).sin() + 0.12 * strain * (seconds * 26.0).sin()
  brush.placed(pen, middle, rock, () => {
    brush.oval(pen, at(0.0, 0.0), 15.4, 11.4, 0.0, shell_edge)
    brush.oval(pen, at(0.0, 0.0), 15.0, 11.0, 0.0, "#dcab88")
    brush.oval(pen, at(-0.6, -1.2), 13.8, 9.6, 0.0, shell)
    brush.oval(pen, at(-6.5, -5.8), 3.8, 1.6, -0.45, "#fdeedd")
    for i in 0..40 {
      speck = toward(F64(i) * 2.4, 1.5 * F64(i).sqrt())
      brush.dot(pen, at(speck.x * 1.4, speck.y), 0.35 * chance.fraction(i, 4), "#c08e6c")
    }

    brush.line(pen, crack[..5 + (strain * 5.9).to_int_clamped(0, 5)], 0.4, shell_edge)
  })
}

// `fallen` runs from 0 as the shell bursts to 1 once its pieces lie around the floor of the nest.
pub fn draw_pieces(pen: Pen, fallen: F64) {
  for i in 0..7 {
    from = middle + toward(-pi * F64(i) / 6.0, 10.0)
    to = toward(0.25 + (pi - 0.5) * F64(i) / 6.0, 19.5)
    place = from.mix(to, fallen) - at(0.0, 12.0 * (fallen * pi).sin())
    brush.placed(pen, place, geometry.angle_of(to) - pi / 2.0 + 4.0 * (1.0 - fallen), () => {
      peak = -1.0 - 2.0 * chance.fraction(i, 6)
      jagged = [at(-3.6, 0.2), at(-2.4, -1.6), at(-1.0, -0.4), at(0.6, peak), at(3.6, 0.2)]
      brush.shape(pen, jagged + [at(1.5, 1.2), at(-1.5, 1.2), jagged[0]], shell)
      brush.stroke(pen, 0.3, shell_edge)
    })
  }
}
