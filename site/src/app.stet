import browser
import ./play/layout { Layout }
import ./render/mesh { draw_mesh }
import ./render/model { build_models }
import ./render/paint { Materials }
import ./rules/cracks { shatter }
import ./rules/pots { Pot }
import ./scene/sprite { Frame, Sprite }

fn draw(canvas: HTMLCanvasElement, pot: Pot) {
  pen = canvas.get_context("2d") else return
  (shape, materials) = (pot.shape(), Materials(pot))
  stage = Layout(400.0, 800.0, shape, pot.loose_shards)
  frame = Frame { center: stage.axis_at(shape.height() / 2.0), width: 400.0, height: 440.0 }
  var whole = Sprite()
  whole.redraw(stage.camera(0.0), frame, 2.0, (edit picture, camera) => {
    for shard in build_models(shape, shatter(shape, pot.loose_shards, 1)) {
      draw_mesh(edit picture, camera, shard.outside, materials.outside)
      draw_mesh(edit picture, camera, shard.inside, materials.inside)
      draw_mesh(edit picture, camera, shard.edges, materials.edge)
      for _, seam in shard.seams { draw_mesh(edit picture, camera, seam, materials.silk) }
    }
  })

  whole.show(pen)
}

view Page() {
  <main class="row">
    for pot in Pot.all {
      <canvas
        width="400"
        height="540"
        role="img"
        aria-label={pot.title}
        on.mount={draw(element, pot)}
      ></canvas>
    }
  </main>
}
