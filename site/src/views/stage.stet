import browser
import ../game
import ../play/layout { Layout }
import ../scene/backdrop { draw_backdrop }
import ../scene/canvas { fresh_pen }
import ../scene/scene { Scene }

fn layout_of(element: HTMLCanvasElement) -> Layout {
  game.stage_of(F64(element.client_width), F64(element.client_height))
}

fn keep_backdrop(element: HTMLCanvasElement) {
  ResizeObserver(_ => {
    if fresh_pen(element) is some(pen) { draw_backdrop(pen, layout_of(element)) }
  }).observe(element)
}

fn animate(element: HTMLCanvasElement) {
  var shown = Scene(game.current, layout_of(element), game.materials)
  var last_frame = await Window.next_frame()
  loop {
    now = await Window.next_frame()

    // A hidden tab gets no frames, so the gap is limited.
    seconds = min(now - last_frame, 250.0) / 1000.0
    last_frame = now
    pen = fresh_pen(element) else continue
    stage = layout_of(element)
    shown.advance(game.current, stage, seconds)
    shown.draw(pen, game.current, stage)
  }
}

pub view Stage() {
  <div class="stage">
    <canvas aria-hidden="true" on.mount={keep_backdrop(element)}></canvas>
    <canvas
      id="stage"
      role="img"
      aria-label="The ghost of the pot, with its loose shards on the ground"
      on.mount={await animate(element)}
    ></canvas>
  </div>
}
