// The closing screen, from which any highlight can be seen again.
import icons { Icon }
import ../broadcast
import ../rules/record { clock }
import ../rules/reel { category_of }
import ../rules/venue { Venue }

pub view Results() {
  live time = clock(broadcast.on_air.tape.live.time())
  live feats = broadcast.on_air.reel.highlights.map(highlight => highlight.feat)
  live next = Venue.all[(Int(broadcast.on_air.tape.live.venue) + 1) % Venue.all.size]

  // Going on can't be undone, so a press that was meant for the highlights mustn't do it. That's
  // also why the heading takes the focus.
  var can_go_on = false

  task let_the_result_be_seen {
    await sleep(1s)
    @can_go_on = true
  }

  <div class="results">
    <h2 tabindex="-1" autofocus>"Out and away in {@time}"</h2>
    <p>"A lifetime best. Watch any moment again:"</p>
    <ul>
      for i, feat in @feats key i {
        <li>
          <button on.click={broadcast.play([category_of(feat)])}>
            <Icon name={icons.play}/>
            <span>{category_of(feat).title}</span>
            if feat.measure() is some(measure) { <small>{measure}</small> }
          </button>
        </li>
      }
    </ul>
    <button class="primary" disabled={not @can_go_on} on.click={broadcast.new_egg(@next)}>
      "On to {@next.title}"
    </button>
  </div>
}
