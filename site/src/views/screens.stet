// The canvases, and the loops that paint them.
import browser
import ../picture/chalk
import ../picture/cues
import ../picture/easel
import ../picture/scene
import ../rules/climb_log { ticks_per_second }
import ../state/broadcast
import ../state/coaxing

// A hidden tab gets no frames, so a long gap counts as a short one.
const longest_frame_ms = 250.0

const ticks_to_chalk_a_route = ticks_per_second

pub view MainScreen() {
  <canvas
    id="picture"
    role="img"
    aria-label="A cutaway of the ash, with the chick in its pocket of air"
    on.mount={await run_main_screen(element)}
    on.pointermove={coaxing.move_pointer(event)}
    on.pointerdown={coaxing.press_pointer(event)}
    on.pointerup={coaxing.release_pointer(event)}
    on.pointercancel={coaxing.cancel_pointer(event)}
    on.pointerleave={coaxing.leave_picture(event)}
  ></canvas>
}

pub view ReplayScreen() {
  <canvas
    role="img"
    aria-label="A slow-motion replay"
    on.mount={await run_replay_screen(element)}
  ></canvas>
}

fn run_replay_screen(canvas: HTMLCanvasElement) {
  sheet = easel.new_sheet()
  loop {
    paint_replay(canvas, sheet)
    _ = await Window.next_frame()
  }
}

fn run_main_screen(canvas: HTMLCanvasElement) {
  sheet = easel.new_sheet()
  var last_frame = await Window.next_frame()
  loop {
    if broadcast.segment == :highlights {
      paint_replay(canvas, sheet)
    } else {
      paint_live(canvas, sheet)
    }

    now = await Window.next_frame()
    broadcast.advance(min(now - last_frame, longest_frame_ms) / 1000.0, easel.size_of(canvas))
    last_frame = now
  }
}

fn paint_live(canvas: HTMLCanvasElement, sheet: OffscreenCanvas) {
  on_air = broadcast.on_air
  camera = on_air.shot.camera(easel.size_of(canvas))
  pen = easel.pen_for(canvas, camera) else return
  ours = on_air.tape.live
  scene.draw(pen, sheet, ours, on_air.shot, camera, has_ruler: on_air.segment == :climbing)
  if ours.activity == :dozing { cues.draw_snores(pen, on_air.shot.puppet) }
  if on_air.hint is some(hint) {
    part_drawn = F64(ours.tick - hint.tick) / F64(ticks_to_chalk_a_route)
    chalk.draw_route(pen, hint.route, part_drawn, on_air.shot.puppet)
  }

  if coaxing.lure is some(lure) and not ours.is_out() {
    cues.draw_lure(pen, lure, on_air.shot.puppet)
  }
}

fn paint_replay(canvas: HTMLCanvasElement, sheet: OffscreenCanvas) {
  playing = broadcast.on_air.replay else return
  camera = playing.shot.camera(easel.size_of(canvas))
  pen = easel.pen_for(canvas, camera) else return
  scene.draw(pen, sheet, playing.highlight.clip.frame, playing.shot, camera)
  board = chalk.Board { bird: playing.shot.puppet, camera, is_underlined: playing.is_underlined }
  chalk.draw_diagram(pen, board, playing.highlight.feat, playing.chalked())
}
