import math { tau }
import ../play/play { Play }
import ../render/mesh { Material, Mesh, Vertex, draw_mesh, sheet }
import ../render/model { Sill }
import ../render/raster { Picture }
import ../render/space { Camera, Vector }
import ../render/surface { Spot, angle_of, vertex_on }
import ../render/texture { Color, Texture, rgb }
import ../rules/grid { columns }
import ../rules/shape { Ring, Shape, mix }

// How far above the rim Anansi holds his calabash.
pub const spout_clearance = 50.0

// No spilled water lands further than this from the pot.
pub const spill_reach = 55.0

const jet_radius = 3.4

// A stream keeps this far off the clay, so that its ripples don't dip in.
const wall_clearance = 1.5

const blue = rgb(50, 170, 240, opacity: 0.92)
const foam = rgb(206, 240, 255, opacity: 0.9)

const still_water = Material {
  texture: Texture(64, 1, (u, _) => blue.toward(foam, 0.13 + 0.09 * (tau * u).sin())),
}

const running_water = Material {
  texture: Texture(64, 1, (u, _) => blue.toward(foam, 0.6 + 0.25 * (tau * u).sin())),
  gloss: 90.0,
}

const waterline = Material {
  texture: Texture(1, 64, (_, v) => if v > 0.95 {
    foam
  } else {
    Color { ..blue, opacity: 0.6 * v * v }
  }),
}

// `flow` is the time in seconds, which moves the ripples.
pub fn draw_water(edit picture: Picture, camera: Camera, game: Play, flow: F64) {
  if game.mend.water == 0 { return }
  (shape, row) = (game.mend.shape, game.mend.water_row())
  level = shape.ring_at(row)
  draw_mesh(
    edit picture,
    camera,
    pool(Vector { y: level.height }, level.radius - 2.0, flow),
    still_water,
  )
  draw_mesh(edit picture, camera, damp_band(shape, row), waterline)
  if game.pouring == :idle { return }

  spout = shape.height() + spout_clearance
  poured = jet(flow, along => (Vector { y: mix(spout, level.height, along) }, jet_radius))
  draw_mesh(edit picture, camera, poured, running_water)
  if game.pouring is :spilling(seconds) {
    for sill in wet_sills(game) {
      (landing, _) = spill_at(shape, sill, 1.0)
      draw_mesh(edit picture, camera, pool(landing, 14.0 * seconds.sqrt(), flow), still_water)
    }
  }

  for stream in streams(game, flow) { draw_mesh(edit picture, camera, stream, running_water) }
}

fn wet_sills(game: Play) -> List<Sill> {
  if game.pouring is not :spilling(_) or game.mend.water < game.mend.holds() { return [] }
  game.mend.leaks().map(shard => game.models[shard].sill)
}

// All the water that's leaving the wall.
fn streams(game: Play, flow: F64) -> List<Mesh> {
  wet_sills(game).map(sill => {
    var stream = jet(flow, along => spill_at(game.mend.shape, sill, along))
    stream.add_quad(film_over(game.mend.shape, sill))
    stream
  })
}

// Water crosses the wall just above its broken face, and reaches out to meet the stream.
fn film_over(shape: Shape, sill: Sill) -> [Vertex; 4] {
  (left, right) = (sill.left.row + 0.1, sill.right.row + 0.1)
  var film = [
    vertex_on(shape.ring_at(left).raised(2.0 * wall_clearance), sill.left),
    vertex_on(shape.ring_at(right).raised(2.0 * wall_clearance), sill.right),
    vertex_on(shape.inner_ring_at(right), sill.right),
    vertex_on(shape.inner_ring_at(left), sill.left),
  ]
  for edit vertex in film { vertex.normal = Vector { y: 1.0 } }

  film
}

// Gives the middle and the radius of a stream, on its way from a sill to the ground. It starts as
// narrow as the sill and falls in an arc, but runs over any clay that bulges into its way.
fn spill_at(shape: Shape, sill: Sill, along: F64) -> (Vector, F64) {
  start = Spot {
    row: mix(sill.left.row, sill.right.row, 0.5),
    column: mix(sill.left.column, sill.right.column, 0.5),
  }

  row = start.row * (1.0 - along * along)
  (lip, wall) = (shape.ring_at(start.row), shape.ring_at(row))
  flight = (1.0 - wall.height / lip.height).sqrt()
  sill_width = lip.radius * angle_of(sill.right.column - sill.left.column)
  radius = mix(sill_width / 2.0, jet_radius, min(4.0 * flight, 1.0))
  past_clay = shape.widest_between(row, start.row) + wall_clearance + radius
  arc = Ring { radius: max(lip.radius + 30.0 * flight, past_clay), height: wall.height }
  (vertex_on(arc, start).position, radius)
}

fn pool(center: Vector, radius: F64, flow: F64) -> Mesh {
  sheet(60, 1, (x, y) => {
    reach = radius * F64(1 - y)
    edge = circling(center, reach, F64(x) / 60.0)
    Vertex { ..edge, normal: Vector { y: 0.8, z: 0.6 }, u: reach / 26.0 - 2.0 * flow }
  })
}

// The clay is damp below the water, which shows its level from outside.
fn damp_band(shape: Shape, top: F64) -> Mesh {
  sheet(columns, 8, (x, y) => {
    spot = Spot { row: top - F64(8 - y), column: F64(x) }
    ring = shape.ring_at(spot.row)
    Vertex { ..vertex_on(Ring { ..ring, radius: ring.radius + 1.5 }, spot), v: F64(y) / 8.0 }
  })
}

// A stream that falls along a path, which gives its middle and its radius from 0 to 1.
fn jet(flow: F64, path: fn(F64) -> (Vector, F64)) -> Mesh {
  sheet(8, 30, (x, y) => {
    (center, radius) = path(1.0 - F64(y) / 30.0)
    wave = center.y / 60.0 + 5.0 * flow
    Vertex {
      ..circling(center, radius + 0.5 * (tau * wave).sin(), F64(x) / 8.0),
      u: wave + F64(x) / 4.0,
    }
  })
}

fn circling(center: Vector, radius: F64, turns: F64) -> Vertex {
  normal = Vector { x: (tau * turns).sin(), z: (tau * turns).cos() }
  position = Vector {
    x: center.x + radius * normal.x,
    y: center.y,
    z: center.z + radius * normal.z,
  }

  Vertex { position, normal }
}
