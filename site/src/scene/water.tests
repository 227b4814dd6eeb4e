import ../play/mender { leaky_stages, spill, try_to_seat }
import ../render/space { Point, pitch }
import ../render/surface { column_at, repeats }
import ../rules/grid { rows }
import ../rules/pots { Pot }

fn middles_of(mesh: Mesh) -> List<Vector> {
  mesh.quads.map(quad => {
    (a, b) = (mesh.vertices[quad[0]].position, mesh.vertices[quad[2]].position)
    Vector { x: mix(a.x, b.x, 0.5), y: mix(a.y, b.y, 0.5), z: mix(a.z, b.z, 0.5) }
  })
}

// Of 61 rows that are `step` apart, finds the one for which `miss` is least.
fn best_row(middle: F64, step: F64, miss: fn(F64) -> F64) -> F64 {
  tried = List.filled_by(61, i => middle + step * F64(i - 30))
  tried.min_by(row => (1e6 * miss(row)).to_int_clamped()) else panic("no rows")
}

// The spot on the outside of the pot that a point is straight in or out from, as a broken face
// runs, and how far out it is.
fn over_wall(shape: Shape, point: Vector) -> (Spot, F64) {
  radius = point.x.hypot(point.z)
  nearest = best_row(30.0, 1.0, tried => {
    ring = shape.ring_at(tried)
    (radius - ring.radius).hypot(point.y - ring.height)
  })

  row = best_row(nearest, 0.02, tried => {
    ring = shape.ring_at(tried)
    ((radius - ring.radius) * ring.lean.sin() - (point.y - ring.height) * ring.lean.cos()).abs()
  })

  spot = Spot { row, column: column_at(point.x.atan2(point.z).floor_mod(tau)) }
  wall = vertex_on(shape.ring_at(row), spot)
  (spot, point.minus(wall.position).dot(wall.normal))
}

// Whether a spot is in a shard's place as it's drawn, with its cracks smoothed.
fn is_in_place(game: Play, shard: Int, spot: Spot) -> Bool {
  face = game.models[shard].outside
  (u, v) = (repeats * spot.column / F64(columns), spot.row / F64(rows))
  face.quads.any(quad => [0, 1, 2, 3].all(i => {
    (a, b) = (face.vertices[quad[i]], face.vertices[quad[(i + 1) % 4]])
    (b.u - a.u) * (v - a.v) >= (b.v - a.v) * (u - a.u)
  }))
}

// The missing shard through whose place a stream crosses the wall, level with the water. It's none
// if any of the stream is inside the pot anywhere else.
fn way_out(game: Play, stream: Mesh) -> Int? {
  inside = middles_of(stream).map(it => over_wall(game.mend.shape, it)).filter(it => it.1 < 0.0)
  is_level = inside.all(it => it.0.row.floor() == game.mend.water_row())
  if inside.is_empty() or not is_level { return none }
  game.scattered.first_where(shard => {
    game.mend.is_loose(shard) and inside.all(it => is_in_place(game, shard, it.0))
  })
}

test "water leaves the wall at the bottom of each leak and nowhere else, and falls to the ground" {
  set_time_limit(120s)

  // Seed 44 puts a sloping sill in the double gourd's waist.
  for game in leaky_stages(each(Pot.all), each(0, 1, 2, 3, 4, 5, 44)) {
    flowing = streams(game, game.mend.water_row() / 7.0)
    expect flowing.map(stream => way_out(game, stream)) == game.mend.leaks().map(it => some(it))
    expect flowing.all(stream => stream.vertices.any(vertex => vertex.position.y == 0.0))
  }
}

test "no water leaves the wall while it's climbing, or once its leaks have been mended" {
  set_time_limit(120s)
  var stages = leaky_stages(each(Pot.all), 1)
  for edit game in stages {
    game.start_pouring()
    expect streams(game, 0.0).is_empty()
    spill(edit game)
    for shard in game.mend.leaks() { expect try_to_seat(edit game, shard) }
    expect streams(game, 0.0).is_empty()
    spill(edit game)
    expect streams(game, 0.0).is_empty() == game.mend.is_whole()
  }
}

// Draws the water at a pixel to the millimeter, looking down by `degrees`, behind a screen that's
// `depth` nearer than the pot's base. Gives how far right of the base, and up, each wet pixel is.
fn wet_pixels(game: Play, degrees: F64, depth: F64) -> List<Vector> {
  var picture = Picture(480, 760)
  picture.depths.fill(F32(depth))
  center = Point { x: 240.0, y: 520.0 }
  camera = Camera { rotation: pitch(degrees.to_radians()), center, scale: 1.0 }
  draw_water(edit picture, camera, game, 0.3)

  var wet = List<Vector>()
  for y in 0..picture.height {
    for x in 0..picture.width {
      if picture.pixels[(y * picture.width + x) * 4 + 3] == 0 { continue }
      wet.push(Vector { x: F64(x) + 0.5 - center.x, y: center.y - F64(y) - 0.5 })
    }
  }

  wet
}

fn seen_from_side(game: Play) -> List<Vector> { wet_pixels(game, 0.0, -1000.0) }

// A flat pool can't be seen from the side, so this looks straight down at what's above a height.
fn seen_above(game: Play, height: F64) -> List<Vector> { wet_pixels(game, 90.0, height) }

// Read from the missing shards themselves, so as not to share a mistake with the rules.
fn lowest_missing_row(game: Play) -> F64 {
  missing = game.scattered.filter(shard => not game.mend.seated[shard])
  patches = missing.flat_map(shard => game.mend.fracture.shards[shard])
  F64(patches.map(patch => Int(patch.row)).min() else rows)
}

fn expect_drawn_at(game: Play, row: F64) {
  level = game.mend.shape.ring_at(row)
  expect seen_above(game, level.height + 0.01).size == 0
  expect seen_from_side(game).count(it => it.y > level.height) == 0
  expect seen_from_side(game).any(it => it.y > level.height - 1.0)

  // Just under the level, the pool reaches from wall to wall and no further.
  surface = seen_above(game, level.height - 0.01)
  inside = game.mend.shape.inner_ring_at(row).radius
  expect F64(surface.count(it => it.length() < inside)) > 0.99 * tau / 2.0 * inside * inside
  expect surface.count(it => it.length() > level.radius + 2.0) == 0
}

test "standing water is drawn level with the lowest hole, and none is drawn above it" {
  set_time_limit(120s)
  var stages = leaky_stages(each(Pot.all), 2)
  for edit game in stages {
    while game.pouring != :idle { game.pour_for(1.0) }
    expect_drawn_at(game, lowest_missing_row(game))
  }
}

test "a dry pot is drawn with no water, and a full one with water to its rim" {
  var game = Play(each(Pot.all), 1)
  expect seen_from_side(game).size == 0 and seen_above(game, -1.0).size == 0
  game.replay(copy game.scattered, 6000)
  expect_drawn_at(game, 60.0)
}

test "climbing water is drawn where it has reached, with only Anansi's jet above it" {
  set_time_limit(120s)
  var game = Play(each(Pot.all), 1)
  game.replay(copy game.scattered, 0)
  game.start_pouring()
  for row in [13.5, 27.0, 40.5, 54.0] {
    game.pour_for(1.125)
    level = game.mend.shape.ring_at(row)
    expect seen_above(game, level.height - 0.01).any(it => 10.0 < it.length() < 20.0)
    expect seen_above(game, level.height + 0.01).count(it => it.length() > 4.0) == 0
    over = seen_from_side(game).filter(it => it.y > level.height)
    expect over.all(it => it.x.abs() < 4.0) and over.any(it => it.y > game.mend.shape.height())
  }
}

// A sill may slope, so a stream can start anywhere in the lowest hole's row. It also covers the
// broken face, which under the belly is higher on the inside of the wall than on the outside.
test "spilling water is drawn no higher than the lowest hole's row, and puddles on the ground" {
  set_time_limit(120s)
  var stages = leaky_stages(each(Pot.all), 3)
  for edit game in stages {
    (in_air, in_all) = (seen_above(game, 0.01).size, seen_above(game, -0.01).size)
    game.pour_for(2.0)
    expect seen_above(game, 0.01).size == in_air and seen_above(game, -0.01).size > in_all

    (shape, row) = (game.mend.shape, lowest_missing_row(game) + 1.0)
    top = max(shape.ring_at(row).height, shape.inner_ring_at(row).height)
    expect seen_above(game, top).count(it => it.length() > 4.0) == 0
    expect seen_from_side(game).count(it => it.y > top and it.x.abs() > 4.0) == 0
  }
}
