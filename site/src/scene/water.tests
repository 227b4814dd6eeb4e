import ../play/mender { leaky_stages, spill, try_to_seat }
import ../render/surface { column_at, repeats }
import ../rules/grid { rows }
import ../rules/pots { Pot }

fn middles_of(mesh: Mesh) -> List<Vector> {
  mesh.quads.map(quad => {
    (a, b) = (mesh.vertices[quad[0]].position, mesh.vertices[quad[2]].position)
    Vector { x: mix(a.x, b.x, 0.5), y: mix(a.y, b.y, 0.5), z: mix(a.z, b.z, 0.5) }
  })
}

// Of 61 rows that are `step` apart, finds the one for which `miss` is least.
fn best_row(middle: F64, step: F64, miss: fn(F64) -> F64) -> F64 {
  tried = List.filled_by(61, i => middle + step * F64(i - 30))
  tried.min_by(row => (1e6 * miss(row)).to_int_clamped()) else panic("no rows")
}

// The spot on the outside of the pot that a point is straight in or out from, as a broken face
// runs, and how far out it is.
fn over_wall(shape: Shape, point: Vector) -> (Spot, F64) {
  radius = point.x.hypot(point.z)
  nearest = best_row(30.0, 1.0, tried => {
    ring = shape.ring_at(tried)
    (radius - ring.radius).hypot(point.y - ring.height)
  })

  row = best_row(nearest, 0.02, tried => {
    ring = shape.ring_at(tried)
    ((radius - ring.radius) * ring.lean.sin() - (point.y - ring.height) * ring.lean.cos()).abs()
  })

  spot = Spot { row, column: column_at(point.x.atan2(point.z).floor_mod(tau)) }
  wall = vertex_on(shape.ring_at(row), spot)
  (spot, point.minus(wall.position).dot(wall.normal))
}

// Whether a spot is in a shard's place as it's drawn, with its cracks smoothed.
fn is_in_place(game: Play, shard: Int, spot: Spot) -> Bool {
  face = game.models[shard].outside
  (u, v) = (repeats * spot.column / F64(columns), spot.row / F64(rows))
  face.quads.any(quad => [0, 1, 2, 3].all(i => {
    (a, b) = (face.vertices[quad[i]], face.vertices[quad[(i + 1) % 4]])
    (b.u - a.u) * (v - a.v) >= (b.v - a.v) * (u - a.u)
  }))
}

// The missing shard through whose place a stream crosses the wall, level with the water. It's none
// if any of the stream is inside the pot anywhere else.
fn way_out(game: Play, stream: Mesh) -> Int? {
  inside = middles_of(stream).map(it => over_wall(game.mend.shape, it)).filter(it => it.1 < 0.0)
  is_level = inside.all(it => it.0.row.floor() == game.mend.water_row())
  if inside.is_empty() or not is_level { return none }
  game.scattered.first_where(shard => {
    game.mend.is_loose(shard) and inside.all(it => is_in_place(game, shard, it.0))
  })
}

test "water leaves the wall at the bottom of each leak and nowhere else, and falls to the ground" {
  set_time_limit(120s)

  // Seed 44 puts a sloping sill in the double gourd's waist.
  for game in leaky_stages(each(Pot.all), each(0, 1, 2, 3, 4, 5, 44)) {
    flowing = streams(game, game.mend.water_row() / 7.0)
    expect flowing.map(stream => way_out(game, stream)) == game.mend.leaks().map(it => some(it))
    expect flowing.all(stream => stream.vertices.any(vertex => vertex.position.y == 0.0))
  }
}

test "no water leaves the wall while it's climbing, or once its leaks have been mended" {
  set_time_limit(120s)
  var stages = leaky_stages(each(Pot.all), 1)
  for edit game in stages {
    game.start_pouring()
    expect streams(game, 0.0).is_empty()
    spill(edit game)
    for shard in game.mend.leaks() { expect try_to_seat(edit game, shard) }
    expect streams(game, 0.0).is_empty()
    spill(edit game)
    expect streams(game, 0.0).is_empty() == game.mend.is_whole()
  }
}
