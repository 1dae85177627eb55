// Paints the ground, grain by grain.
import browser
import ../rules/chance
import ../rules/climb { Climb, toss_ticks }
import ../rules/grid { Spot }
import ../rules/ground { Grain, Ground }
import ../rules/venue { Venue }
import ./brush { Pen }
import ./camera { Camera }
import ./geometry { at, point_of, spot_of }

// The colors of the darkest grain of a kind, and of the lightest.
table tones(grain: Grain, venue: Venue) -> (u32, u32) {
  :sand          | _            => (0xd9ae66, 0xfff0bd)
  :seam          | _            => (0xa8834e, 0xe0c184)
  :damp or :clod | _            => (0x222e3b, 0x52687a)
  :trodden       | :warm_slope  => (0x5d4a48, 0x9c8378)
  :trodden       | :black_beach => (0x45424f, 0x837d8b)
  :trodden       | :fern_gully  => (0x544f42, 0x928a70)
  _              | :warm_slope  => (0x44343a, 0x856b66)
  _              | :black_beach => (0x2c2a36, 0x686373)
  _              | :fern_gully  => (0x3d3a33, 0x7a735c)
}

fn channel(dark: u32, light: u32, shade: u8, shift: Int) -> u8 {
  (low, high) = ((dark >> shift) & 255, (light >> shift) & 255)
  u8.wrap(low + (((high - low) * u32(shade)) >> 8))
}

fn color_at(climb: Climb, spot: Spot) -> Text {
  (dark, light) = tones(climb.burrow.ground.at(spot), climb.venue)
  shade = climb.burrow.ground.shade_at(spot)
  (red, green) = (channel(dark, light, shade, 16), channel(dark, light, shade, 8))
  "rgb({red},{green},{channel(dark, light, shade, 0)})"
}

// Each grain gets just one coat, as a solid pixel or as a dot, and air gets none.
spec fn is_painted_truly(soil: Ground, spot: Spot, opacity: u8?, dots: [Spot]) -> Bool {
  if soil.at(spot) == :air {
    opacity == 0 and not dots.has(spot)
  } else {
    opacity == if dots.has(spot) { 0 } else { 255 }
  }
}

// Returns a pixel for each buried grain in a window on the ground, and the places of the others.
fn sort_grains(climb: Climb, corner: Spot, columns: Int, rows: Int) -> (List<u8>, List<Spot>) {
  claim every it: Spot {
    (x, y) = (it.x - corner.x, it.y - corner.y)
    if it.is_on_grid() and 0 <= x < columns and 0 <= y < rows {
      is_painted_truly(climb.burrow.ground, it, result.0.get((y * columns + x) * 4 + 3), result.1)
    }
  }

  var pixels = List.filled(columns * rows * 4, u8(0)), exposed = List<Spot>()
  for row in 0..rows {
    for column in 0..columns {
      invariant every it: Spot {
        (x, y) = (it.x - corner.x, it.y - corner.y)
        if it.is_on_grid() and 0 <= x < columns and 0 <= y and (y, x) < (row, column) {
          y * columns + x < row * columns + column
            and is_painted_truly(
              climb.burrow.ground,
              it,
              pixels.get((y * columns + x) * 4 + 3),
              exposed,
            )
        }
      }

      invariant every it in exposed { (it.y - corner.y, it.x - corner.x) < (row, column) }
      invariant every i in (row * columns + column) * 4..pixels.size { pixels[i] == 0 }

      spot = corner.moved(column, row)
      grain = climb.burrow.ground.at(spot)
      if grain == :air { continue }
      if climb.burrow.ground.is_exposed(spot) {
        exposed.push(spot)
        continue
      }

      (dark, light) = tones(grain, climb.venue)
      (shade, first) = (climb.burrow.ground.shade_at(spot), (row * columns + column) * 4)
      pixels[first] = channel(dark, light, shade, 16)
      pixels[first + 1] = channel(dark, light, shade, 8)
      pixels[first + 2] = channel(dark, light, shade, 0)
      pixels[first + 3] = 255
    }
  }

  (pixels, exposed)
}

// Buried grains are enlarged from `sheet`, which is a spare canvas the size of the grid. Those that
// touch the air are drawn one by one, so that every edge is crumbly.
pub fn draw(pen: Pen, sheet: OffscreenCanvas, climb: Climb, camera: Camera) {
  // The sky above the grid is left out, or a tall picture's rows wouldn't all fit on the sheet.
  (corner, far) = (spot_of(camera.top_left().max(at(0.0, 0.0))), spot_of(camera.bottom_right()))
  (columns, rows) = (far.x - corner.x + 1, far.y - corner.y + 1)
  (pixels, exposed) = sort_grains(climb, corner, columns, rows)
  sheet_pen = sheet.get_context("2d") else return
  sheet_pen.put_image_data(ImageData(pixels, columns), 0, 0)
  origin = point_of(corner) - at(0.5, 0.5)
  pen.image_smoothing_enabled = false
  pen.draw_image(sheet, 0, 0, columns, rows, origin.x, origin.y, columns, rows)
  for spot in exposed {
    radius = 0.7 + F64(climb.burrow.ground.shade_at(spot) % 4) / 14.0
    brush.dot(pen, point_of(spot), radius, color_at(climb, spot))
  }
}

// The rules move a grain in one go. This traces the way that each one went, from ceiling to floor.
pub fn draw_sprays(pen: Pen, climb: Climb, part_of_tick: F64) {
  for spray in climb.sprays {
    age = (F64(climb.tick - spray.tick) + part_of_tick) / F64(toss_ticks)
    for i, toss in spray.tosses {
      part = age * (1.0 + 1.5 * chance.fraction(spray.tick, i))
      if part >= 1.0 { continue }
      way = point_of(toss.to) - point_of(toss.from)
      place = point_of(toss.from) + at(way.x * part, way.y) * (part * part)
      brush.dot(pen, place, 0.36, color_at(climb, toss.to))
    }
  }
}

pub fn draw_drips(pen: Pen, climb: Climb) {
  for drip in climb.rain.drips {
    brush.oval(pen, point_of(drip.spot), 1.3, 1.9, 0.0, "rgb(140 200 255 / 0.2)")
    brush.oval(pen, point_of(drip.spot), 0.5, 0.9, 0.0, "#b5dcff")
  }
}
