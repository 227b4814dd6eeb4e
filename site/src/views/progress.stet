import browser
import ../game
import ../play/proverbs { proverbs_in }
import ../rules/grid { rows }
import ../scene/canvas { keep_drawing }
import ../scene/section { draw_section }

pub view Progress() {
  live shape = game.current.mend.shape
  live water_row = game.current.mend.water_row()

  <section class="gauge">
    <h2>"Water held"</h2>
    <p class="liters">
      <strong>{@shape.liters_below(@water_row).to_fixed(1)}</strong>
      " of {@shape.liters_below(F64(rows)).to_fixed(1)} liters"
    </p>
    <canvas
      id="section"
      role="img"
      aria-label="The pot cut in half, with its water and the curve of the shard"
      on.mount={
        await keep_drawing(
          element,
          (pen, width, height) => draw_section(pen, game.current, width, height),
        )
      }
    ></canvas>
  </section>
  <section>
    <h2>"Wisdom regained"</h2>
    <ul class="proverbs">
      for proverb in proverbs_in(game.current.pot).reversed() {
        if @water_row >= F64(proverb.row) {
          <li class="regained">{proverb.words}</li>
        } else if proverb.row == rows {
          <li>"A proverb waits at the rim."</li>
        } else {
          <li>
            "A proverb waits at {(@shape.ring_at(F64(proverb.row)).height / 10.0).to_fixed(1)} cm."
          </li>
        }
      }
    </ul>
  </section>
}
