// Small signs, over the live picture, of what the chick is up to.
import ../rules/grid { Spot }
import ./brush { Pen }
import ./geometry { at, point_of, progress }
import ./puppet { Puppet }

// The lure is a spark of daylight, with a dotted line to it. It fades as the chick arrives.
pub fn draw_lure(pen: Pen, lure: Spot, bird: Puppet) {
  spark = point_of(lure)
  distance = (spark - bird.place).length()
  strength = progress(distance, 17.0, 26.0)
  pulse = 1.0 + 0.15 * (bird.seconds * 4.0).sin()
  for radius in [1.0, 2.0, 3.4] {
    brush.dot(pen, spark, radius * pulse, "rgb(255 238 180 / {strength / (radius * radius)})")
  }

  for along in 6..grid.rounded(distance) - 26 by 4 {
    brush.dot(pen, spark.mix(bird.place, F64(along) / distance), 0.3, "rgb(255 238 180 / 0.5)")
  }
}

pub fn draw_snores(pen: Pen, bird: Puppet) {
  for i in 0..3 {
    age = (bird.seconds / 3.4 + F64(i) / 3.0).floor_mod(1.0)
    place = bird.locate(bird.pose.head + at(4.0 * age + (age * 7.0).sin(), -9.0 - 13.0 * age))
    opacity = min(4.0 * age, 2.0 - 2.0 * age)
    brush.write(pen, "z", place, 3.0 + 3.5 * age, brush.hand_font, "rgb(110 62 34 / {opacity})")
  }
}
