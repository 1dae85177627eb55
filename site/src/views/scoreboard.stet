// The panel beside the picture: how far each nest has got, the split times and our chick's figures.
import icons { Icon }
import extra/data_table
import ../rules/climb { course_cm, full_energy }
import ../show/figures { Marker }
import ../state/broadcast

pub view Scoreboard() {
  <aside aria-label="Scoreboard">
    <Conditions/>
    <Nests/>
    <Splits/>
    <Statistics/>
  </aside>
}

view Conditions() {
  live title = broadcast.on_air.tape.live.venue.title
  live is_raining = broadcast.on_air.tape.live.is_raining()

  <div class="heading">
    <h2>{@title}</h2>
    <span id="weather" class.wet={@is_raining}>
      if @is_raining {
        <Icon name={icons.cloud_rain}/>"Raining"
      } else {
        <Icon name={icons.sun}/>"Fine"
      }
    </span>
  </div>
}

view Nests() {
  live markers = figures.markers(broadcast.on_air.tape.live, broadcast.on_air.nests)
  live is_raining = broadcast.on_air.tape.live.is_raining()

  <ul class="nests" class.raining={@is_raining} aria-label="How far each chick has climbed">
    for marker in @markers { <Shaft marker={marker}/> }
  </ul>
}

view Shaft(marker: Marker) {
  <li>
    <div class="shaft">
      <div class="dug" style.height="{F64(100 * marker.risen_cm) / F64(course_cm)}%">
        <span class="bubble">
          <Icon name={if marker.is_dozing { icons.moon } else { icons.bird }}/>
        </span>
      </div>
    </div>
    <b>{marker.nest}</b>
    <small>"{marker.risen_cm} cm"</small>
  </li>
}

view Splits() {
  live columns = [
    data_table.column("nest", "Splits", sortable: false),
    data_table.column("first_split", "50 cm", sortable: false, numeric: true),
    data_table.column("second_split", "100 cm", sortable: false, numeric: true),
    data_table.column("finish", "Out", sortable: false, numeric: true),
  ]
  live rows = figures.standings(broadcast.on_air.tape.live, broadcast.on_air.nests)
    + figures.quickest_of(broadcast.on_air.all_earlier())
  live splits = data_table.table(@rows, row => row.nest, @columns)

  <data_table.Table table={@splits} label="Split times" cards={false} class="splits"/>
}

view Statistics() {
  live shown = figures.statistics(broadcast.on_air.tape.live)
  live energy = broadcast.on_air.tape.live.energy

  <dl>
    for figure in @shown {
      <div><dt>{figure.label}</dt><dd>{figure.value}</dd></div>
    }
  </dl>
  <label class="energy">
    "Spring in the legs" <progress max={full_energy} value={@energy}></progress>
  </label>
}
