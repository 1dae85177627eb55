// The opening screen, where a ground is chosen.
import ../rules/venue { Venue, blurb }
import ../state/broadcast

pub view Lobby() {
  live chosen = broadcast.on_air.tape.live.venue

  <hgroup class="billing">
    <h2>"One chick. Two enormous feet."</h2>
    <p>"Coax a newly hatched megapode up through 150 cm of warm volcanic ash. There’s no hurry."</p>
  </hgroup>
  <div class="lobby">
    <div class="venues" role="group" aria-label="Today’s ground">
      for venue in Venue.all {
        <button aria-pressed={venue == @chosen} on.click={broadcast.new_egg(venue)}>
          {venue.title}
        </button>
      }
    </div>
    <p>{blurb(@chosen)}</p>
    <button class="primary" autofocus on.click={broadcast.begin()}>"Begin coverage"</button>
  </div>
}
