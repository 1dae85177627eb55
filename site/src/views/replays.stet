// The frames and the titles around a replay.
import ../broadcast
import ../rules/grid
import ../rules/record { clock }
import ../rules/reel { category_of }
import ./screens { ReplayScreen }

// During the climb, a replay goes in a corner, so that the chick can still be steered.
pub view Inset() {
  live is_showing = broadcast.on_air.replay is not none

  // The camera stops at the edge of the ground, and there the chick can get into the right corner.
  live is_on_left = broadcast.on_air.tape.live.burrow.chick.x > grid.width * 2 / 3

  if @is_showing {
    <div class="inset" class.left={@is_on_left}><ReplayScreen/><Title badge="Replay"/></div>
  }
}

pub view Highlights() {
  <Title badge="Highlights"/>
  <div class="skip">
    <button class="small" on.click={broadcast.next_highlight()}>"Next"</button>
    <button class="small" on.click={broadcast.skip_highlights()}>"Skip to the result"</button>
  </div>
}

view Title(badge: Str) {
  live title = broadcast.on_air.replay.map(it => category_of(it.highlight.feat).title) else ""
  live time = broadcast.on_air.replay.map(it => clock(it.highlight.tick)) else ""

  <p class="bug replay"><b>{badge}</b><span>{@title}</span><span>{@time}</span></p>
}
