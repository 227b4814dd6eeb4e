import math { tau }
import ../play/play { Play }
import ../render/mesh { Material, Mesh, Vertex, draw_mesh, sheet }
import ../render/raster { Picture }
import ../render/space { Camera, Vector }
import ../render/surface { Spot, vertex_on }
import ../render/texture { Color, Texture, rgb }
import ../rules/grid { columns }
import ../rules/shape { Ring, Shape, mix }

// How far above the rim Anansi holds his calabash.
pub const spout_clearance = 50.0

// No spilled water lands further than this from the pot.
pub const spill_reach = 55.0

const blue = rgb(50, 170, 240, opacity: 0.92)
const foam = rgb(206, 240, 255, opacity: 0.9)

const still_water = Material {
  texture: Texture(64, 1, (u, _) => blue.toward(foam, 0.13 + 0.09 * (tau * u).sin())),
}

const running_water = Material {
  texture: Texture(64, 1, (u, _) => blue.toward(foam, 0.6 + 0.25 * (tau * u).sin())),
  gloss: 90.0,
}

const waterline = Material {
  texture: Texture(1, 64, (_, v) => if v > 0.95 {
    foam
  } else {
    Color { ..blue, opacity: 0.6 * v * v }
  }),
}

// `flow` is the time in seconds, which moves the ripples.
pub fn draw_water(edit picture: Picture, camera: Camera, game: Play, flow: F64) {
  if game.mend.water == 0 { return }
  (shape, row) = (game.mend.shape, game.mend.water_row())
  level = shape.ring_at(row)
  draw_mesh(
    edit picture,
    camera,
    pool(Vector { y: level.height }, level.radius - 2.0, flow),
    still_water,
  )
  draw_mesh(edit picture, camera, damp_band(shape, row), waterline)
  if game.pouring == :idle { return }

  spout = shape.height() + spout_clearance
  draw_mesh(
    edit picture,
    camera,
    jet(flow, along => Vector { y: mix(spout, level.height, along) }),
    running_water,
  )
  if game.pouring is :spilling(seconds) and game.mend.lowest_hole() is some(hole) {
    leak = Spot { row, column: F64(hole.column) + 0.5 }
    draw_mesh(
      edit picture,
      camera,
      pool(spill_at(level, leak, 1.0), 14.0 * seconds.sqrt(), flow),
      still_water,
    )
  }

  for stream in streams(game, flow) { draw_mesh(edit picture, camera, stream, running_water) }
}

// All the water that's leaving the wall.
fn streams(game: Play, flow: F64) -> List<Mesh> {
  if game.pouring is not :spilling(_) { return [] }
  hole = game.mend.lowest_hole() else return []
  leak = Spot { row: game.mend.water_row(), column: F64(hole.column) + 0.5 }
  [jet(flow, along => spill_at(game.mend.shape.ring_at(leak.row), leak, along))]
}

// Water leaves the inside of the wall, and falls in an arc to the ground.
fn spill_at(level: Ring, leak: Spot, along: F64) -> Vector {
  arc = Ring {
    radius: level.radius - 6.0 + 36.0 * along,
    height: level.height * (1.0 - along * along),
  }

  vertex_on(arc, leak).position
}

fn pool(center: Vector, radius: F64, flow: F64) -> Mesh {
  sheet(60, 1, (x, y) => {
    reach = radius * F64(1 - y)
    edge = circling(center, reach, F64(x) / 60.0)
    Vertex { ..edge, normal: Vector { y: 0.8, z: 0.6 }, u: reach / 26.0 - 2.0 * flow }
  })
}

// The clay is damp below the water, which shows its level from outside.
fn damp_band(shape: Shape, top: F64) -> Mesh {
  sheet(columns, 8, (x, y) => {
    spot = Spot { row: top - F64(8 - y), column: F64(x) }
    ring = shape.ring_at(spot.row)
    Vertex { ..vertex_on(Ring { ..ring, radius: ring.radius + 1.5 }, spot), v: F64(y) / 8.0 }
  })
}

// A stream that falls along a path, which runs from 0 to 1.
fn jet(flow: F64, path: fn(F64) -> Vector) -> Mesh {
  sheet(8, 30, (x, y) => {
    center = path(1.0 - F64(y) / 30.0)
    wave = center.y / 60.0 + 5.0 * flow
    Vertex {
      ..circling(center, 3.4 + 0.5 * (tau * wave).sin(), F64(x) / 8.0),
      u: wave + F64(x) / 4.0,
    }
  })
}

fn circling(center: Vector, radius: F64, turns: F64) -> Vertex {
  normal = Vector { x: (tau * turns).sin(), z: (tau * turns).cos() }
  position = Vector {
    x: center.x + radius * normal.x,
    y: center.y,
    z: center.z + radius * normal.z,
  }

  Vertex { position, normal }
}
