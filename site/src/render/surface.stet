// Lays the grid of patches on a pot's shape.
import math { tau }
import ../rules/fracture { Fracture }
import ../rules/grid { Patch, Side, all_patches, columns, rows }
import ../rules/shape { Ring }
import ./mesh { Vertex }
import ./space { Vector }

// The paintwork goes round the pot this many times.
pub const repeats = 3.0

// A place on the grid, which may be between its lines.
pub data Spot { row: F64, column: F64 }

// Where two of the grid's lines cross. The column isn't wrapped, so that it can be one past the
// last.
pub data Knot { row: Int, column: Int }

fn Knot.index(self) -> Int { @row * columns + @column % columns }

pub fn angle_of(column: F64) -> F64 { tau * column / F64(columns) }

pub fn column_at(angle: F64) -> F64 { angle * F64(columns) / tau }

// The two ends of one side of a patch, in counterclockwise order.
pub fn ends_of(patch: Patch, side: Side) -> (Knot, Knot) {
  (low, high, left, right) = (patch.row, patch.row + 1, patch.column, patch.column + 1)
  match side {
    :below => (Knot { row: low, column: left }, Knot { row: low, column: right })
    :right => (Knot { row: low, column: right }, Knot { row: high, column: right })
    :above => (Knot { row: high, column: right }, Knot { row: high, column: left })
    :left => (Knot { row: high, column: left }, Knot { row: low, column: left })
  }
}

// Column 0 faces the viewer.
pub fn vertex_on(ring: Ring, spot: Spot) -> Vertex {
  angle = angle_of(spot.column)
  (sin, cos, outward) = (angle.sin(), angle.cos(), ring.lean.cos())
  Vertex {
    position: Vector { x: ring.radius * sin, y: ring.height, z: ring.radius * cos },
    normal: Vector { x: outward * sin, y: ring.lean.sin(), z: outward * cos },
    u: repeats * spot.column / F64(columns),
    v: spot.row / F64(rows),
  }
}

// A crack that followed the grid would be a staircase, so each knot on one drifts toward the two
// beside it. The shards on both sides share the knot, and so they still meet exactly.
pub type Surface { drifts: List<Spot> }

data Link { index: Int, step: Spot }

pub fn Surface.new(fracture: Fracture) -> Surface {
  links = crack_links(fracture)
  var drifts = List.filled(links.size, Spot { row: 0.0, column: 0.0 })
  for _ in 0..3 {
    drifts = List.filled_by(links.size, i => relaxed(drifts, i, links[i]))
  }

  Surface { drifts }
}

// For each knot, lists those that a crack joins it to.
fn crack_links(fracture: Fracture) -> List<List<Link>> {
  var links = List.filled((rows + 1) * columns, List<Link>())
  for patch in all_patches() {
    for side in [Side.below, Side.left] {
      neighbor = patch.beside(side) else continue
      if fracture.owner(neighbor) == fracture.owner(patch) { continue }
      (from, to) = ends_of(patch, side)
      links[from.index()].push(link(from, to))
      links[to.index()].push(link(to, from))
    }
  }

  links
}

fn link(from: Knot, to: Knot) -> Link {
  step = Spot { row: F64(to.row - from.row), column: F64(to.column - from.column) }
  Link { index: to.index(), step }
}

// A knot where cracks meet stays put, which keeps a shard's corners sharp.
fn relaxed(drifts: [Spot], index: Int, links: [Link]) -> Spot {
  [a, b] = links else return drifts[index]
  pulls = [drifts[index], drifts[index], a.step, drifts[a.index], b.step, drifts[b.index]]
  Spot { row: pulls.sum(it => it.row) / 4.0, column: pulls.sum(it => it.column) / 4.0 }
}

pub fn Surface.spot_of(self, knot: Knot) -> Spot {
  drift = @drifts[knot.index()]
  Spot { row: F64(knot.row) + drift.row, column: F64(knot.column) + drift.column }
}
