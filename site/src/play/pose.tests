import ../render/space { Vector }
import ../rules/pots { Pot }
import ./mender { lowest_shard }

test "a shard that will seat is drawn exactly over its hole" {
  var game = Play(:wine, 2)
  shard = lowest_shard(game)
  solid = game.models[shard]
  game.pick_up(shard)
  game.spin(-game.twists[shard])
  game.turn_pot(9.0 - solid.middle.column)
  game.move_to(:laid(Spot { row: solid.middle.row + 1.0, column: 11.0 }))

  stage = Layout(900.0, 600.0, game.mend.shape, 16)
  held = resting_pose(game, stage, shard).camera(solid, rocking_at(0, 1.0))
  for vertex in solid.outside.vertices {
    in_pot = stage.camera(game.facing).project(vertex.position)
    seen = held.project(vertex.position)
    expect seen.x.is_near(in_pot.x, 1e-6) and seen.y.is_near(in_pot.y, 1e-6)
  }
}

expect ease_angle(tau - 0.2, 0.2, 0.25).is_near(-0.1, 1e-9)

// Each frame of a second of rocking.
fn rocked(degrees: Int, start: F64) -> List<Rotation> {
  List.filled_by(60, frame => rocking_at(degrees, start + F64(frame) / 60.0))
}

test "in any second, a rocking shard's face tips up and down by all of its degrees" {
  degrees = each(4, 9, 16)
  faces = rocked(degrees, each(0.0, 0.4, 86_400.0)).map(it => it.apply(Vector { z: 1.0 }))
  for tip in [F64(degrees), F64(-degrees)] {
    expect faces.any(face => face.y.asin().to_degrees().is_near(tip, 0.1))
  }

  // It goes no further, and sways too smoothly to be taken for a flicker.
  expect faces.all(face => face.z.acos().to_degrees() < F64(degrees) + 0.1)
  for i in 1..faces.size {
    expect faces[i].dot(faces[i - 1]).acos().to_degrees() < F64(degrees) / 4.0
  }
}

// The furthest that any part of a shard moves on the screen, in pixels, at its gentlest rocking.
fn travel_of(solid: Model, pose: Pose) -> F64 {
  cameras = rocked(4, 0.0).map(rocking => pose.camera(solid, rocking))
  var furthest = 0.0
  for vertex in solid.edges.vertices {
    path = cameras.map(camera => camera.project(vertex.position))
    for i in 0..path.size by 5 {
      for seen in path {
        furthest = max(furthest, (seen.x - path[i].x).hypot(seen.y - path[i].y))
      }
    }
  }

  furthest
}

test "the gentlest rocking moves every shard by 3 pixels on a laptop, and 1 on the smallest phone" {
  set_time_limit(120s)
  game = Play(each(Pot.all), 1)
  (width, height, pixels) = each((980.0, 580.0, 3.0), (320.0, 272.0, 1.0), (320.0, 233.0, 1.0))
  stage = Layout(width, height, game.mend.shape, game.pot.loose_shards)
  for shard in game.scattered {
    solid = game.models[shard]
    too_low = pose_on_pot(game, stage, Spot { row: solid.middle.row - 3.0, column: 0.0 })
    expect travel_of(solid, too_low) >= pixels
  }
}
