// What a pointer does on the stage.
import ../render/space { Point, Rotation }
import ../render/surface { column_at }
import ./aim { spot_under }
import ./layout { Layout }
import ./play { Play }
import ./pose { resting_pose }

// A shard that's gripped on the ghost keeps its `offset` from the pointer, so that it doesn't jump.
pub type Grip = pot | from_ground(shard: Int) | on_ghost(offset: Point)

const fingertip = 14.0

pub fn take_hold(edit game: Play, stage: Layout, point: Point) -> Grip {
  if offset_from_held(game, stage, point) is some(offset) { return :on_ghost(offset) }
  shard = shard_on_ground(game, stage, point) else return :pot
  game.pick_up(shard)
  game.move_to(:carried(point))
  :from_ground(shard)
}

fn offset_from_held(game: Play, stage: Layout, point: Point) -> Point? {
  shard = try game.hand?.shard
  camera = resting_pose(game, stage, shard).camera(game.models[shard], Rotation {})
  is_touched = game.models[shard].outside.vertices.any(vertex => {
    seen = camera.project(vertex.position)
    point.distance_to(Point { x: seen.x, y: seen.y }) < fingertip
  })

  if not is_touched { return none }
  Point { x: camera.center.x - point.x, y: camera.center.y - point.y }
}

fn shard_on_ground(game: Play, stage: Layout, point: Point) -> Int? {
  var nearest: Int? = none, least = 0.62 * stage.bed_size
  for bed, shard in game.scattered {
    distance = stage.beds[bed].distance_to(point)
    is_there = game.mend.is_loose(shard) and game.hand?.shard != shard
    if is_there and distance < least { (nearest, least) = (some(shard), distance) }
  }

  nearest
}

// The pointer has moved to `point`, going `across` pixels to the right.
pub fn Grip.drag(self, edit game: Play, stage: Layout, point: Point, across: F64) {
  match self {
    :pot => game.turn_pot(column_at(across / (game.mend.shape.widest_radius() * stage.scale)))
    :from_ground(_) => carry(edit game, stage, point)
    :on_ghost(offset) =>
      carry(edit game, stage, Point { x: point.x + offset.x, y: point.y + offset.y })
  }
}

fn carry(edit game: Play, stage: Layout, point: Point) {
  spot = spot_under(stage, game.mend.shape, point)
  game.move_to(if spot is some(found) { :laid(found) } else { :carried(point) })
}
