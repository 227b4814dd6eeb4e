import browser
import extra/gestures
import ../game
import ../play/grip { Grip }
import ../play/layout { Layout, is_narrow }
import ../scene/backdrop { draw_backdrop }
import ../scene/canvas { fresh_pen }
import ../scene/scene { Scene }
import ./inspector { Turntable }

// The wheel spins a shard one step for this many pixels.
const wheel_notch = 50.0

fn layout_of(element: HTMLCanvasElement) -> Layout {
  game.stage_of(F64(element.client_width), F64(element.client_height))
}

fn animate(element: HTMLCanvasElement) {
  is_calm = Window.matches_media("(prefers-reduced-motion: reduce)")
  var shown = Scene(game.current, layout_of(element), game.materials, is_calm)
  var last_frame = await Window.next_frame()
  loop {
    now = await Window.next_frame()

    // A hidden tab gets no frames, so the gap is limited.
    seconds = min(now - last_frame, 250.0) / 1000.0
    last_frame = now
    game.pass_time(seconds)
    pen = fresh_pen(element) else continue
    stage = layout_of(element)
    shown.advance(game.current, stage, seconds)
    shown.draw(pen, game.current, stage)
  }
}

pub view Stage() {
  var pointers = gestures.Pointers()
  var holder: (Int, Grip)? = none
  var wheeled = 0.0
  var is_upright = false

  fn redraw_backdrop(element: HTMLCanvasElement) {
    stage = layout_of(element)
    @is_upright = is_narrow(stage.width, stage.height)
    if fresh_pen(element) is some(pen) { draw_backdrop(pen, stage) }
  }

  // It's wiped by a resize, and when the browser resets its graphics.
  fn keep_backdrop(element: HTMLCanvasElement) {
    ResizeObserver(_ => redraw_backdrop(element)).observe(element)
    element.on_contextrestored(_ => redraw_backdrop(element))
  }

  // Only the first finger counts, so that a second can't snatch the shard.
  fn press(event: PointerEvent) {
    if event.button != 0 or (@holder is some((id, _)) and id != event.id) { return }
    @pointers.press(event)
    @holder = (event.id, game.grab(event))
  }

  fn grip_of(event: PointerEvent) -> Grip? {
    (id, held) = try @holder
    if id == event.id { held } else { none }
  }

  fn move(event: PointerEvent) {
    held = grip_of(event) else return
    if @pointers.move(event) is some(motion) { game.drag(held, event, motion.dx) }
  }

  fn lift(event: PointerEvent) {
    held = grip_of(event) else return
    @holder = none
    game.let_go(held, @pointers.lift(event))
  }

  fn cancel(event: PointerEvent) {
    if grip_of(event) is none { return }
    @holder = none
    @pointers.cancel(event)
    game.drop_carried()
  }

  fn wheel(event: PointerEvent) {
    if event.ctrl or game.current.hand is none { return }
    event.prevent_default()
    @wheeled += event.dy
    if @wheeled.abs() < wheel_notch { return }
    game.make(if @wheeled > 0.0 { :spin_right } else { :spin_left })
    @wheeled = 0.0
  }

  <div class="stage" class.calling={game.current.awaits_call()} class.upright={@is_upright}>
    <canvas aria-hidden="true" on.mount={keep_backdrop(element)}></canvas>
    <canvas
      id="stage"
      role="img"
      aria-label="The ghost of the pot, with its loose shards on the ground"
      on.mount={await animate(element)}
      on.pointerdown={press(event)}
      on.pointermove={move(event)}
      on.pointerup={lift(event)}
      on.pointercancel={cancel(event)}
      on.wheel={wheel(event)}
    ></canvas>
    if game.current.awaits_call() and game.current.hand is some(hand) {
      <div class="reading" on.wheel={wheel(event)}>
        <h2>"Call its height"</h2>
        <Turntable shard={hand.shard} key={hand.shard}/>
      </div>
    }
  </div>
}
