// Live from Under the Ash: a megapode chick's climb to daylight, covered as a major sporting event.
import icons { Icon }
import widgets/dialog
import widgets/toasts
import ./rules/climb { course_cm }
import ./rules/climb_log { clock }
import ./show/coverage { Coverage }
import ./state/broadcast { RandomSeeds, Seeds }
import ./state/coaxing
import ./state/saved_notebook
import ./views/commentators { Booth, Transcript }
import ./views/lobby { Lobby }
import ./views/notebook { NotebookButton, NotebookDialog, question_about }
import ./views/replays { Highlights, Inset }
import ./views/results { Results }
import ./views/scoreboard { Scoreboard }
import ./views/screens { MainScreen }

with Seeds = RandomSeeds {}

// No handler discards a climb without a yes, unless it hasn't begun or its result has been shown.
claim before broadcast.go_to(_) {
  dialog.confirm returned true or Coverage.has_result_to_come returned false
}

// No handler tears out a page without a yes to a question that names that page's chick.
claim before saved_notebook.tear_out(its) {
  dialog.confirm(title: question_about(its)) returned true
}

view Page() {
  <main
    class="studio dark"
    on.keydown={coaxing.press_key(event)}
    on.keyup={coaxing.release_key(event)}
  >
    <header>
      <h1>"Live from " <em>"Under the Ash"</em></h1>
      <Controls/>
    </header>
    <div class="stage">
      <MainScreen/>
      match broadcast.segment {
        :lobby => <Lobby/>
        :climbing => <LiveBadge/>
        :highlights => <Highlights/>
        :results => <Results/>
      }
    </div>
    <Booth/>
    <Inset/>
    <Scoreboard/>
    <NotebookDialog/>
    <dialog.ConfirmDialog/>
    <toasts.ToastList/>
  </main>
}

view Controls() {
  <div class="controls">
    <label>
      <input
        type="checkbox"
        role="switch"
        checked={broadcast.is_just_watching}
        on.change={broadcast.set_just_watching(checked)}
      />
      "Just watch"
    </label>
    <Transcript/>
    <NotebookButton/>
    <button
      class="ghost small"
      disabled={broadcast.segment == :lobby}
      on.click={broadcast.toggle_pause()}
    >
      if broadcast.is_paused {
        <Icon name={icons.play}/>"Resume"
      } else {
        <Icon name={icons.pause}/>"Pause"
      }
    </button>
    <button
      class="ghost small"
      disabled={broadcast.segment == :lobby}
      on.click={broadcast.new_egg(broadcast.on_air.tape.live.venue)}
    >
      <Icon name={icons.egg}/>"New egg"
    </button>
  </div>
}

view LiveBadge() {
  live time = clock(broadcast.on_air.tape.live.time())
  live to_go = course_cm - broadcast.on_air.tape.live.risen_cm()

  <p class="bug">
    <b>
      if broadcast.is_paused { "Paused" } else { "Live" }
    </b>
    <span id="clock">{@time}</span>
    <span id="to-go">
      if @to_go == 0 { "Daylight!" } else { "{@to_go} cm to daylight" }
    </span>
  </p>
  if broadcast.can_coax and @to_go > course_cm - 10 {
    <p class="tip">
      "Point above the chick and it will dig that way. Press and hold to keep it going, or use the "
      "arrow keys. Hold still, and it dozes."
    </p>
  }
}
