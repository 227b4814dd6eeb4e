// A close look at the shard in the hand, which can be turned any way without moving it on the pot.
import browser
import math { pi }
import extra/gestures
import ../game
import ../play/pose { face_on, twist_angle }
import ../render/space { Camera, Point, Rotation, pitch, roll, yaw }
import ../rules/shape { wall_at }
import ../scene/canvas { Pen, keep_drawing }
import ../scene/sprite { Frame, Sprite }
import ../scene/vessel { draw_shard }

const radians_a_pixel = 0.014

// An arrow key turns the shard as far as a drag of this many pixels.
const key_pixels = 20.0

table Aspect | label: Str | angle: F64 {
  paint      | "Paint"    | 0.0
  edge       | "Edge"     | pi / 2.0
  inside     | "Inside"   | pi
}

pub view Inspector() {
  live held = game.current.hand?.shard

  <section class="inspector">
    <h2>
      if game.current.mend.is_whole() { "The tale" } else { "In your hand" }
    </h2>
    // A shard that's waiting for its call is shown on the stage, and has no figures.
    if @held is some(shard) and not game.current.awaits_call() {
      <Turntable shard={shard} key={shard}/>
      <Calipers shard={shard}/>
    } else if game.current.mend.is_whole() {
      <Tale/>
    } else {
      <div class="clues">
        <p>
          if @held is none {
            "Pick up a shard, and turn it over here. "
          } else {
            "Turn it over, and make your call. "
          }
          "It tells you its height in three ways."
        </p>
        <p><strong>"Its bend. "</strong> "The belly is wide and gentle, and the neck is tight."</p>
        <p><strong>"Its wall. "</strong> "The clay is thick at the foot and thin at the rim."</p>
        <p><strong>"Its paint. "</strong> "The ghost remembers the color of each band."</p>
      </div>
    }
  </section>
}

view Tale() {
  <div class="clues">
    <p>
      "Anansi gathered all the world’s wisdom in a pot, and went to hide it up a tree. "
      "He tied it to his belly, and couldn’t climb."
    </p>
    <p>
      "“Tie it on your back,” called his son Ntikuma. So the pot didn’t hold it all! "
      "Anansi let it fall in a temper, and wisdom ran out to everyone."
    </p>
  </div>
}

pub view Turntable(shard: Int) {
  var tumble = Rotation {}
  var pointers = gestures.Pointers()

  fn turn(across: F64, down: F64) {
    @tumble = @tumble.then(yaw(across * radians_a_pixel)).then(pitch(down * radians_a_pixel))
  }

  fn turn_by_key(event: KeyEvent) {
    if event.alt or event.ctrl or event.meta { return }
    match event.key {
      "ArrowLeft" => turn(-key_pixels, 0.0)
      "ArrowRight" => turn(key_pixels, 0.0)
      "ArrowUp" => turn(0.0, -key_pixels)
      "ArrowDown" => turn(0.0, key_pixels)
      else => return
    }

    event.prevent_default()
    event.stop_propagation()
  }

  fn animate(element: HTMLCanvasElement) {
    var shown = Sprite<Camera>()
    await keep_drawing(element, (pen, width, height) => {
      frame = Frame { center: Point { x: width / 2.0, y: height / 2.0 }, width, height }
      draw_close_up(pen, edit shown, frame, shard, @tumble)
    })
  }

  // A drag doesn't give it the focus, so that the arrows go on moving the shard on the ghost.
  <canvas
    id="close-up"
    role="application"
    tabindex="0"
    aria-label="The shard in your hand. Drag it or use the arrow keys to turn it over."
    on.keydown={turn_by_key(event)}
    on.mousedown={event.prevent_default()}
    on.mount={await animate(element)}
    on.pointerdown={@pointers.press(event)}
    on.pointermove={if @pointers.move(event) is some(motion) { turn(motion.dx, motion.dy) }}
    on.pointerup={@pointers.lift(event)}
    on.pointercancel={@pointers.cancel(event)}
  ></canvas>
  <div class="aspects">
    <small>"Drag it, or see"</small>
    for aspect in Aspect.all {
      <button class="small" on.click={@tumble = yaw(aspect.angle)}>{aspect.label}</button>
    }
  </div>
}

fn draw_close_up(pen: Pen, edit shown: Sprite<Camera>, frame: Frame, shard: Int, tumble: Rotation) {
  solid = game.current.models[shard]
  look = Camera {
    rotation: face_on(solid).then(roll(twist_angle(game.current.twists[shard]))).then(tumble),
    pivot: solid.pivot,
    center: frame.center,
    scale: min(frame.width, frame.height) / (2.0 * solid.reach),
  }

  shown.update(
    look,
    look,
    frame,
    (edit picture, camera) => draw_shard(edit picture, camera, solid, game.materials),
  )
  shown.show(pen)
}

// Measures the shard at its middle, and the ghost just under that.
view Calipers(shard: Int) {
  live row = game.current.models[shard].middle.row

  <dl class="calipers">
    <Measure name="Shard" row={@row}/>
    if not game.current.is_wagering() and game.current.trial() is some(trial) {
      <Measure name="Ghost" row={@row + F64(trial.at.rise)}/>
    }
  </dl>
}

view Measure(name: Str, row: F64) {
  live across = 2.0 * game.current.mend.shape.ring_at(row).radius / 10.0

  <div>
    <dt>{name}</dt>
    <dd>"{@across.to_fixed(0)} cm across"</dd>
    <dd>"{wall_at(row).to_fixed(1)} mm wall"</dd>
  </div>
}
