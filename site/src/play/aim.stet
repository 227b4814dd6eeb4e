// Converts between the screen and the near side of the pot. A spot's column here is counted from
// whichever one faces the viewer.
import ../render/space { Point }
import ../render/surface { Spot, column_at, vertex_on }
import ../rules/grid { rows }
import ../rules/shape { Shape }
import ./layout { Layout }

// Below this row, and beyond this share of the way to its outline, the pot is seen almost edge on.
pub const lowest_row = 12
const furthest_across = 0.92

// A shard that's carried this close to the ghost lies down on it.
const pull_millimeters = 30.0

pub fn point_of(stage: Layout, shape: Shape, spot: Spot) -> Point {
  seen = stage.camera(0.0).project(vertex_on(shape.ring_at(spot.row), spot).position)
  Point { x: seen.x, y: seen.y }
}

pub fn spot_under(stage: Layout, shape: Shape, point: Point) -> Spot? {
  var nearest: Spot? = none, least = pull_millimeters * stage.scale
  for row in lowest_row..rows {
    across = (point.x - stage.base.x) / (shape.ring_at(F64(row)).radius * stage.scale)
    angle = across.clamp(-furthest_across, furthest_across).asin()
    spot = Spot { row: F64(row), column: column_at(angle) }
    distance = point_of(stage, shape, spot).distance_to(point)
    if distance < least { (nearest, least) = (some(spot), distance) }
  }

  nearest
}
