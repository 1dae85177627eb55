// Paints one frame of a climb, from the back to the front.
import browser
import ../rules/climb { Climb, course_cm, splits_cm }
import ../rules/grid
import ./brush { Pen }
import ./camera { Camera }
import ./chick
import ./egg
import ./geometry { Point, at, point_of }
import ./obstacles
import ./puppet { Puppet, shell_bursts }
import ./shot { Shot }
import ./sky
import ./soil

pub fn draw(
  pen: Pen,
  sheet: OffscreenCanvas,
  climb: Climb,
  shot: Shot,
  camera: Camera,
  has_ruler: Bool = false,
) {
  draw_back_wall(pen, shot.puppet.place, camera)
  if camera.sees_row(grid.surface_row, 60.0) {
    sky.draw(pen, climb.venue, camera.top_left().y, shot.puppet.seconds, shot.gloom)
  }

  soil.draw_sprays(pen, climb, shot.part_of_tick)
  soil.draw(pen, sheet, climb, camera)
  soil.draw_drips(pen, climb)
  obstacles.draw(pen, climb.burrow.course, camera)
  draw_lamplight(pen, shot.puppet.place, camera)
  if has_ruler { draw_markings(pen, camera) }
  draw_bird(pen, F64(climb.tick) + shot.part_of_tick, shot.puppet)
}

fn draw_bird(pen: Pen, ticks: F64, bird: Puppet) {
  if ticks < shell_bursts {
    return bird.in_place(
      pen,
      () => egg.draw_whole(pen, bird.pose, bird.seconds, ticks / shell_bursts),
    )
  }

  fallen = geometry.progress(ticks, shell_bursts, shell_bursts + 16.0)
  brush.placed(pen, point_of(grid.egg), 0.0, () => egg.draw_pieces(pen, fallen))
  bird.in_place(pen, () => chick.draw(pen, bird.pose))
}

fn cover(pen: Pen, camera: Camera, paint: CanvasGradient) {
  (corner, size) = (camera.top_left(), camera.size / camera.scale)
  pen.fill_style = paint
  pen.fill_rect(corner.x - 1.0, corner.y - 1.0, size.x + 2.0, size.y + 2.0)
}

// This shows wherever there's air underground, so the pocket glows and far hollows are dark.
fn draw_back_wall(pen: Pen, pocket: Point, camera: Camera) {
  glow = pen.create_radial_gradient(pocket.x, pocket.y - 3.0, 0, pocket.x, pocket.y - 3.0, 44)
  glow.add_color_stop(0, "#fff0cf")
  glow.add_color_stop(0.36, "#f8d7a4")
  glow.add_color_stop(0.52, "#d9985e")
  glow.add_color_stop(0.68, "#54301f")
  glow.add_color_stop(1, "#170f12")
  cover(pen, camera, glow)
}

// The ground is lit from the pocket, until the daylight takes over.
fn draw_lamplight(pen: Pen, pocket: Point, camera: Camera) {
  depth = geometry.progress(pocket.y - F64(grid.surface_row), 20.0, 110.0)
  light = pen.create_radial_gradient(pocket.x, pocket.y, 18, pocket.x, pocket.y, 135)
  light.add_color_stop(0, "rgb(255 160 80 / {0.26 * depth})")
  light.add_color_stop(0.3, "rgb(50 24 20 / {0.06 * depth})")
  light.add_color_stop(1, "rgb(14 8 14 / {0.55 * depth})")
  cover(pen, camera, light)
}

// A ruler up the left side, and a line across the ground at each split.
fn draw_markings(pen: Pen, camera: Camera) {
  (left, right) = (camera.top_left().x, camera.bottom_right().x)
  pixel = 1.0 / camera.scale
  for cm in 0..course_cm by 10 {
    y = F64(grid.egg.y - cm * grid.cells_per_cm)
    is_split = splits_cm.has(cm)
    color = if is_split { "#ffd479" } else { "rgb(255 244 228 / 0.6)" }
    brush.line(pen, [at(left, y), at(left + 10.0 * pixel, y)], 1.5 * pixel, color)
    brush.write(pen, "{cm} cm", at(left + 38.0 * pixel, y), 11.0 * pixel, brush.plain_font, color)
    if not is_split { continue }
    pen.set_line_dash([2.0, 2.0])
    brush.line(
      pen,
      [at(left + 70.0 * pixel, y), at(right, y)],
      2.0 * pixel,
      "rgb(255 212 121 / 0.6)",
    )
    pen.set_line_dash(List<F64>())
  }
}
