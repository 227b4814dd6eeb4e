import ../rules/cracks { shatter }
import ../rules/pots { Pot }

fn area_in_patches(mesh: Mesh) -> F64 {
  var twice = 0.0
  for quad in mesh.quads {
    for i in 0..4 {
      (a, b) = (mesh.vertices[quad[i]], mesh.vertices[quad[(i + 1) % 4]])
      twice += a.u * b.v - b.u * a.v
    }
  }

  twice / 2.0 * 40.0 * 60.0
}

test "smoothed shards still tile the pot, and none dips below the row that it leaks at" {
  pot = each(Pot.all)
  broken = shatter(pot.shape(), pot.loose_shards, each(0..3))
  models = build_models(pot.shape(), broken)
  expect models.sum(it => area_in_patches(it.outside)).is_near(7200.0, 1e-6)
  for shard, solid in models {
    lowest = broken.shards[shard].map(patch => patch.row).min() else panic("an empty shard")
    leak = pot.shape().ring_at(F64(lowest)).height
    expect solid.outside.vertices.all(vertex => vertex.position.y >= leak)
  }
}

test "the middle of a shard that lies across column 0 is on the shard" {
  patches = [118, 119, 0, 1, 2, 3].map(column => Patch { row: 20, column })
  expect middle_of(patches).column == 1.0
}

test "every vertex has a place and a direction" {
  pot = each(Pot.all)
  for solid in build_models(pot.shape(), shatter(pot.shape(), pot.loose_shards, each(0..6))) {
    for mesh in [solid.outside, solid.inside, solid.edges] + solid.seams.values() {
      for vertex in mesh.vertices {
        expect vertex.position.length().is_finite() and vertex.normal.length().is_near(1.0, 1e-9)
      }
    }
  }
}

test "a shard is as thick as the wall where it came from: 17 mm at the base, and 5 at the rim" {
  pot = each(Pot.all)
  for solid in build_models(pot.shape(), shatter(pot.shape(), pot.loose_shards, 1))[1..] {
    for i, vertex in solid.outside.vertices {
      thickness = vertex.position.minus(solid.inside.vertices[i].position).dot(vertex.normal)
      expect thickness.is_near(17.0 - 12.0 * vertex.v, 1e-6)
    }
  }
}
