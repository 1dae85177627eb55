// The viewer's pointer and keys, which hold out a lure to the chick.
import ../picture/camera { Camera }
import ../picture/geometry { at }
import ../rules/grid { Spot }
import ../show/hand { Hand, Pointer, arrow_for }
import ./broadcast

var hand = Hand()
pub live lure = @hand.lure

pub fn drop_lure() { @hand = Hand() }

pub fn aim(camera: Camera, chick: Spot) { @hand.aim(camera, chick) }

fn pointer_of(event: PointerEvent) -> Pointer {
  Pointer { id: event.id, can_hover: not event.touch }
}

pub fn move_pointer(event: PointerEvent) {
  if broadcast.can_coax { @hand.point_at(pointer_of(event), at(event.x, event.y)) }
}

pub fn press_pointer(event: PointerEvent) {
  if broadcast.can_coax and event.button == 0 {
    @hand.press(pointer_of(event), at(event.x, event.y))
  }
}

pub fn release_pointer(event: PointerEvent) { @hand.release(pointer_of(event)) }

// A finger leaves the picture whenever it's lifted, and a tap should still leave its lure behind.
pub fn leave_picture(event: PointerEvent) {
  if not event.touch and not event.pen { cancel_pointer(event) }
}

pub fn cancel_pointer(event: PointerEvent) { @hand.cancel(pointer_of(event)) }

pub fn press_key(event: KeyEvent) {
  arrow = arrow_for(event.key) else return
  if not broadcast.can_coax or event.alt or event.ctrl or event.meta { return }
  event.prevent_default()
  @hand.hold(arrow)
}

pub fn release_key(event: KeyEvent) {
  if arrow_for(event.key) is some(arrow) { @hand.let_go(arrow) }
}

// A key or a button that's let go in another window is never reported.
task let_go_on_blur {
  loop {
    await Window.wait_for(["blur"])
    drop_lure()
  }
}
