// Turns the pointer and the arrow keys into a lure for the chick.
import ../picture/camera { Camera }
import ../picture/geometry { Point, spot_of }
import ../rules/grid { Spot }
import ../rules/steering

pub table Arrow | x: Int | y: Int {
  up            | 0      | -1
  down          | 0      | 1
  left          | -1     | 0
  right         | 1      | 0
}

pub table arrow_for(key: Str) -> Arrow? {
  "ArrowUp"    => :up
  "ArrowDown"  => :down
  "ArrowLeft"  => :left
  "ArrowRight" => :right
  else         => none
}

// A mouse, a pen or a finger. The first two can point without being pressed.
pub data Pointer { id: Int, can_hover: Bool }

// A pointer that moves leaves the lure at a place in the ground. So if it then holds still, the
// chick catches up with the lure and dozes. A pointer that's held down carries the lure along.
pub type Hand {
  pub readonly lure: Spot? = none,
  pointer: Point? = none,
  pressed: Pointer? = none,
  arrows: List<Arrow> = [],
}
  claim every method except [press, release, cancel] { @pressed == old @pressed }

pub fn Hand.new() -> Hand { Hand {} }

// While one pointer is held down, no other counts. A finger only ever counts while it's that one.
fn Hand.heeds(self, who: Pointer) -> Bool {
  if @pressed is some(first) { who == first } else { who.can_hover }
}

spec fn is_held_by_another(hand: Hand, who: Pointer) -> Bool {
  hand.pressed is not none and hand.pressed != who
}

spec fn is_a_bystander(hand: Hand, who: Pointer) -> Bool {
  is_held_by_another(hand, who) or (hand.pressed is none and not who.can_hover)
}

pub fn Hand.point_at(edit self, who: Pointer, pixel: Point) {
  claim if is_a_bystander(old self, who) {
    identical(self, old self)
  } else {
    identical(self, Hand { ..old self, pointer: pixel })
  }

  if @heeds(who) { @pointer = pixel }
}

pub fn Hand.press(edit self, who: Pointer, pixel: Point) {
  claim if is_held_by_another(old self, who) {
    identical(self, old self)
  } else {
    identical(self, Hand { ..old self, pointer: pixel, pressed: who })
  }

  if @pressed is none { @pressed = who }
  @point_at(who, pixel)
}

pub fn Hand.release(edit self, who: Pointer) {
  claim if old @pressed == who { @pressed is none } else { identical(self, old self) }

  if @heeds(who) { @pressed = none }
}

pub fn Hand.cancel(edit self, who: Pointer) {
  claim if is_a_bystander(old self, who) { identical(self, old self) } else { @pressed is none }

  if @heeds(who) { self = Hand { arrows: @arrows } }
}

pub fn Hand.hold(edit self, arrow: Arrow) {
  if not @arrows.has(arrow) { @arrows.push(arrow) }
}

pub fn Hand.let_go(edit self, arrow: Arrow) {
  @arrows.retain(held => held != arrow)
  @lure = none
}

// This is called once a frame, with the camera through which the pointer was aimed.
pub fn Hand.aim(edit self, camera: Camera, chick: Spot) {
  if @pointer is some(pixel) {
    @lure = spot_of(camera.to_ground(pixel.max(Point.zero()).min(camera.size)))
  }

  if @pressed is none { @pointer = none }
  if @arrows.is_empty() { return }
  step = chick.moved(@arrows.sum(arrow => arrow.x), @arrows.sum(arrow => arrow.y))
  @lure = steering.lure_toward(chick, step)
}
