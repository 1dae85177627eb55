// The commentators' box, with their captions.
import icons { Icon }
import widgets/dialog
import ../booth/captions { Line }
import ../state/broadcast
import ./portraits { Sione, Win }

pub view Booth() {
  live speaker = broadcast.on_air.captions.speaker()
  live latest = last_two(broadcast.on_air.captions.said)

  <section class="booth" aria-label="Commentary">
    <Win is_speaking={@speaker == :win and not broadcast.is_paused}/>
    <div class="captions" role="log">
      for line in @latest key line.text { <Caption line={line}/> }
    </div>
    <Sione is_speaking={@speaker == :sione and not broadcast.is_paused}/>
  </section>
}

fn last_two(said: [Line]) -> List<Line> { said[max(said.size - 2, 0)..] }

view Caption(line: Line) {
  <p class="caption by-{line.speaker.name}">
    <b>{line.speaker.first_name}</b> " " <span>{line.text}</span>
  </p>
}

// It's easy to miss a line while steering. This shows what had been said when it was opened.
pub view Transcript() {
  var lines: List<Line>? = none

  fn open() {
    broadcast.cover()
    @lines = broadcast.on_air.captions.said
  }

  fn close() {
    broadcast.uncover()
    @lines = none
  }

  <button class="ghost small" on.click={open()}>
    <Icon name={icons.captions}/>"Transcript"
  </button>
  if @lines is some(lines) {
    <dialog.Dialog aria-label="Transcript" on.close={close()}>
      <h2>"From the hide"</h2>
      <div class="transcript" tabindex="0">
        <div>
          for i, line in lines key i { <Caption line={line}/> }
        </div>
      </div>
      <footer><button on.click={close()}>"Close"</button></footer>
    </dialog.Dialog>
  }
}
