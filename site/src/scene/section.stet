// The pot cut in half, as an archaeologist would draw it, with the shard held against its wall.
import browser
import ../play/play { Play, Trial }
import ../render/space { Point }
import ../rules/grid { rows }
import ../rules/shape { Ring, Shape }
import ./canvas { Pen }

pub fn draw_section(pen: Pen, game: Play, width: F64, height: F64) {
  shape = game.mend.shape
  scale = 0.88 * height / shape.height()
  pen.translate(width / 2.0, 0.95 * height)
  pen.scale(scale, -scale)

  draw_level(pen, shape, game.mend.water_row())
  wall = wall_between(shape, 0, rows)
  fill_outline(pen, wall, "#86728c")
  fill_outline(pen, mirrored(wall), "#86728c")
  if game.trial() is some(trial) { draw_trial(pen, game, trial) }
}

// The wall is drawn afterward, and covers the water's sides.
fn draw_level(pen: Pen, shape: Shape, row: F64) {
  side = List.filled_by(rows + 1, i => point_on(shape.ring_at(min(F64(i), row))))
  fill_outline(pen, side + mirrored(side).reversed(), "#3ea6e0")
}

// The shard keeps its own curve, and touches the wall at its middle.
fn draw_trial(pen: Pen, game: Play, trial: Trial) {
  shape = game.mend.shape
  own_rows = game.mend.fracture.shards[trial.shard].map(patch => patch.row)
  (some(lowest), some(highest)) = (own_rows.min(), own_rows.max()) else return
  middle = game.models[trial.shard].middle.row
  (own, under) = (shape.ring_at(middle), shape.ring_at(middle + F64(trial.at.rise)))
  pen.translate(under.radius, under.height)
  pen.rotate(under.lean - own.lean)
  pen.translate(-own.radius, -own.height)
  fill_outline(
    pen,
    wall_between(shape, lowest, highest + 1),
    if trial.at.rise == 0 { "#a5e8b0" } else { "#ff9466" },
  )
}

fn point_on(ring: Ring) -> Point { Point { x: ring.radius, y: ring.height } }

fn mirrored(points: [Point]) -> List<Point> { points.map(it => Point { x: -it.x, y: it.y }) }

fn wall_between(shape: Shape, low: Int, high: Int) -> List<Point> {
  up = List.filled_by(high - low + 1, i => shape.ring_at(F64(low + i)))
  down = List.filled_by(high - low + 1, i => shape.inner_ring_at(F64(high - i)))
  (up + down).map(point_on)
}

fn fill_outline(pen: Pen, points: [Point], color: Str) {
  pen.fill_style = color
  pen.begin_path()
  for point in points { pen.line_to(point.x, point.y) }
  pen.fill()
}
