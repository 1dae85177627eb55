// Turns the pointer and the arrow keys into a lure for the chick.
import ../picture/camera { Camera }
import ../picture/geometry { Point, spot_of }
import ../rules/grid { Spot }

pub table Arrow | x: Int | y: Int {
  up            | 0      | -1
  down          | 0      | 1
  left          | -1     | 0
  right         | 1      | 0
}

pub table arrow_for(key: Str) -> Arrow? {
  "ArrowUp"    => :up
  "ArrowDown"  => :down
  "ArrowLeft"  => :left
  "ArrowRight" => :right
  else         => none
}

// A pointer that moves leaves the lure at a place in the ground. So if it then holds still, the
// chick catches up with the lure and dozes. A pointer that's held down carries the lure along.
pub type Hand {
  pub readonly lure: Spot? = none,
  pointer: Point? = none,
  is_pressed: Bool = false,
  arrows: List<Arrow> = [],
}

pub fn Hand.new() -> Hand { Hand {} }

pub fn Hand.point_at(edit self, pixel: Point) { @pointer = pixel }

pub fn Hand.press(edit self, pixel: Point) {
  @pointer = pixel
  @is_pressed = true
}

pub fn Hand.release(edit self) { @is_pressed = false }

pub fn Hand.lose_pointer(edit self) { self = Hand { arrows: @arrows } }

pub fn Hand.hold(edit self, arrow: Arrow) {
  if not @arrows.has(arrow) { @arrows.push(arrow) }
}

pub fn Hand.let_go(edit self, arrow: Arrow) {
  @arrows.retain(held => held != arrow)
  @lure = none
}

// This is called once a frame, with the camera through which the pointer was aimed.
pub fn Hand.aim(edit self, camera: Camera, chick: Spot) {
  if @pointer is some(pixel) {
    @lure = spot_of(camera.to_ground(pixel.max(Point.zero()).min(camera.size)))
  }

  if not @is_pressed { @pointer = none }
  if @arrows.is_empty() { return }
  @lure = chick.moved(36 * @arrows.sum(arrow => arrow.x), 36 * @arrows.sum(arrow => arrow.y))
}
