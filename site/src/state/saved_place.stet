// The place in the friendship. The commentators pick up their conversation where they left it, on
// another day or in another tab.
import storage

// If it can't be saved, the slot still keeps this tab's place, and the loss isn't worth a notice.
live place = storage.slot("chapters-told", u32(0), shows_notice: false)

pub live chapters_told = @place.value

// Another tab may just have got further.
pub fn move_on_to(told: Int) { @place.change(saved => saved = max(saved, u32.wrap(told))) }
