// The closing screen, from which any highlight can be seen again.
import icons { Icon }
import ../notebook/notebook { Entry }
import ../rules/climb_log { clock }
import ../rules/reel { category_of }
import ../rules/venue { Venue }
import ../show/fair_copy
import ../state/broadcast
import ../state/saved_notebook
import ./notebook as pages

pub view Results() {
  live time = clock(broadcast.on_air.tape.live.time())
  live feats = broadcast.on_air.reel.highlights.map(highlight => highlight.feat)
  live entry = broadcast.on_air.booking.entry()
  live next = Venue.all[(Int(broadcast.on_air.tape.live.venue) + 1) % Venue.all.size]

  // Going on can't be undone, so a press that was meant for the highlights mustn't do it. That's
  // also why the heading takes the focus.
  var can_go_on = false

  task let_the_result_be_seen {
    await sleep(1s)
    @can_go_on = true
  }

  <div class="results">
    <h2 id="result" tabindex="-1" autofocus>"Out and away in {@time}"</h2>
    <div class="details">
      if @entry is some(entry) { <Honors entry={entry}/> }
      <p class="again">"A lifetime best. Watch any moment again:"</p>
      <ul>
        for i, feat in @feats key i {
          <li>
            <button on.click={broadcast.play([category_of(feat)])}>
              <Icon name={icons.play}/>
              <span>{category_of(feat).title}</span>
              if feat.measure() is some(measure) { <small>{measure}</small> }
            </button>
          </li>
        }
      </ul>
    </div>
    <div class="onward">
      <button class="primary" disabled={not @can_go_on} on.click={broadcast.new_egg(@next)}>
        "On to {@next.title}"
      </button>
      if @entry is some(entry) and not saved_notebook.binder.torn.has(entry.page) {
        <button on.click={pages.open(entry.page.number)}>
          <Icon name={icons.notebook_pen}/>"Open its page"
        </button>
      }
    </div>
  </div>
}

view Honors(entry: Entry) {
  <p class="placing">
    <b>{entry.page.name()}</b> " came {entry.page.climb.placing()} of the four nests."
  </p>
  <div class="broken">
    for beaten in entry.broken() {
      <p><b>"Record"</b> " {fair_copy.describe(beaten)}"</p>
    }
  </div>
}
