// The frames and the titles around a replay.
import ../rules/climb_log { clock }
import ../rules/reel { category_of }
import ../state/broadcast
import ./screens { ReplayScreen }

// During the climb, a replay goes beside the live picture, so that the chick can still be steered.
pub view Inset() {
  live is_showing = broadcast.segment == :climbing and broadcast.on_air.replay is not none

  if @is_showing {
    <div class="inset"><ReplayScreen/><Title badge="Replay"/></div>
  }
}

pub view Highlights() {
  <Title badge="Highlights"/>
  <div class="skip">
    <button class="small" on.click={broadcast.next_highlight()}>"Next"</button>
    <button class="small" on.click={broadcast.skip_highlights()}>"Skip to the result"</button>
  </div>
}

view Title(badge: Str) {
  live title = broadcast.on_air.replay.map(it => category_of(it.highlight.feat).title) else ""
  live time = broadcast.on_air.replay.map(it => clock(it.highlight.tick)) else ""

  <p class="bug replay"><b>{badge}</b><span>{@title}</span><span>{@time}</span></p>
}
