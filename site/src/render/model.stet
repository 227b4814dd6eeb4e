// Builds a solid shard from its patches.
import ../rules/fracture { Fracture }
import ../rules/grid { Patch, Side }
import ../rules/shape { Shape }
import ./mesh { Mesh, Vertex }
import ./space { Vector }
import ./surface { Knot, Spot, Surface, angle_of, column_at, ends_of, vertex_on }

// A short stretch of a shard's lowest edge, where water runs out if the shard is a leak.
pub data Sill { left: Spot, right: Spot }

// A shard is held by its `middle`, which is at `pivot` in the whole pot, and none of it is further
// than `reach` from there. `seams` has the silk that joins it to each neighbor.
pub data Model {
  middle: Spot,
  pivot: Vector,
  lean: F64,
  reach: F64,
  sill: Sill,
  outside: Mesh,
  inside: Mesh,
  edges: Mesh,
  seams: Map<Int, Mesh>,
}

pub fn build_models(shape: Shape, fracture: Fracture) -> List<Model> {
  smoothed = Surface(fracture)
  List.filled_by(fracture.shards.size, shard => build_model(shape, fracture, smoothed, shard))
}

fn build_model(shape: Shape, fracture: Fracture, smoothed: Surface, shard: Int) -> Model {
  patches = fracture.shards[shard]
  var edges = Mesh {}, seams = Map<Int, Mesh>()
  for patch in patches {
    for side in Side.all {
      neighbor = patch.beside(side).map(it => fracture.owner(it))
      is_middle_of_base = patch.row == 0 and side == :below
      if neighbor == shard or is_middle_of_base { continue }
      ends = ends_of(patch, side)
      (from, to) = (smoothed.spot_of(ends.0), smoothed.spot_of(ends.1))
      edges.add_quad(broken_face(shape, from, to))
      if neighbor is some(other) {
        seams.get_or_insert(other, Mesh {}).add_quad(seam(shape, from, to))
      }
    }
  }

  (outside, inside) = faces(shape, smoothed, patches)
  middle = middle_of(patches)
  pivot = outer(shape, middle).position
  var reach = 0.0
  for vertex in outside.vertices + inside.vertices {
    reach = max(reach, vertex.position.minus(pivot).length())
  }

  Model {
    middle,
    pivot,
    lean: shape.ring_at(middle.row).lean,
    reach,
    sill: sill_of(smoothed, patches),
    outside,
    inside,
    edges,
    seams,
  }
}

// Columns wrap round, so they're averaged as directions.
fn middle_of(patches: [Patch]) -> Spot {
  angles = patches.map(patch => angle_of(F64(patch.column) + 0.5))
  Spot {
    row: (patches.sum(patch => F64(patch.row) + 0.5) / F64(patches.size)).round(),
    column: column_at(angles.sum(it => it.sin()).atan2(angles.sum(it => it.cos()))).round(),
  }
}

fn sill_of(smoothed: Surface, patches: [Patch]) -> Sill {
  lowest = patches.map(patch => patch.row).min()
  bottom = patches.filter(patch => patch.row == lowest)
  (left, right) = ends_of(bottom[bottom.size / 2], :below)
  Sill { left: smoothed.spot_of(left), right: smoothed.spot_of(right) }
}

fn faces(shape: Shape, smoothed: Surface, patches: [Patch]) -> (Mesh, Mesh) {
  var numbers = Map<Knot, Int>(), quads = List<[Int; 4]>()
  for patch in patches {
    var quad = [0; 4]
    for i, side in Side.all {
      next = numbers.size
      quad[i] = numbers.get_or_insert(ends_of(patch, side).0, next)
    }

    quads.push(quad)
  }

  spots = numbers.keys().map(knot => smoothed.spot_of(knot))
  inside = Mesh {
    vertices: spots.map(spot => inner(shape, spot)),
    quads: quads.map(quad => [quad[0], quad[3], quad[2], quad[1]]),
  }

  (Mesh { vertices: spots.map(spot => outer(shape, spot)), quads }, inside)
}

fn outer(shape: Shape, spot: Spot) -> Vertex { vertex_on(shape.ring_at(spot.row), spot) }

fn inner(shape: Shape, spot: Spot) -> Vertex {
  vertex = vertex_on(shape.inner_ring_at(spot.row), spot)
  Vertex { ..vertex, normal: Vector {}.minus(vertex.normal) }
}

fn broken_face(shape: Shape, from: Spot, to: Spot) -> [Vertex; 4] {
  var quad = [outer(shape, from), inner(shape, from), inner(shape, to), outer(shape, to)]
  start = quad[0].position
  normal = quad[1].position.minus(start).cross(quad[3].position.minus(start)).unit()
  for edit vertex in quad { vertex.normal = normal }

  quad
}

// A strip a millimeter wide along the shard's side of a crack, lifted just clear of the clay.
fn seam(shape: Shape, from: Spot, to: Spot) -> [Vertex; 4] {
  a = vertex_on(shape.ring_at(from.row).raised(0.4), from)
  b = vertex_on(shape.ring_at(to.row).raised(0.4), to)
  outward = b.position.minus(a.position).cross(a.normal).unit()
  [
    a,
    b,
    Vertex { ..b, position: b.position.minus(outward) },
    Vertex { ..a, position: a.position.minus(outward) },
  ]
}
