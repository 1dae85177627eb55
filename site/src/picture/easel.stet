// Gets a canvas ready for a frame.
import browser
import ../rules/grid
import ./brush { Pen }
import ./camera { Camera }
import ./geometry { Point, at }

pub fn size_of(canvas: HTMLCanvasElement) -> Point {
  at(F64(max(canvas.client_width, 1)), F64(max(canvas.client_height, 1)))
}

pub fn new_sheet() -> OffscreenCanvas { OffscreenCanvas(grid.width + 2, grid.height) }

// Returns a pen that draws in cells, as the camera sees them, and as sharply as the screen allows.
pub fn pen_for(canvas: HTMLCanvasElement, camera: Camera) -> Pen? {
  sharpness = min(window.device_pixel_ratio, 2.0)
  width = (camera.size.x * sharpness).to_int_clamped(1, 16_000)
  height = (camera.size.y * sharpness).to_int_clamped(1, 16_000)
  if canvas.width != width { canvas.width = width }
  if canvas.height != height { canvas.height = height }
  pen = try canvas.get_context("2d")
  scale = camera.scale * sharpness
  corner = camera.top_left() * scale
  pen.set_transform(scale, 0, 0, scale, -corner.x, -corner.y)
  pen
}
