import math { pi, tau }
import ./aim { point_of }
import ./layout { Layout, view_pitch }
import ./play { Play }
import ../render/model { Model }
import ../render/space { Camera, Point, Rotation, pitch, roll, yaw }
import ../render/surface { Spot, angle_of }
import ../rules/curve { twist_steps }
import ../rules/shape { mix }

// How a loose shard is seen. It starts face on, and is twisted, leaned back, swung round the pot's
// axis and looked down on, in that order.
pub data Pose { center: Point, scale: F64, twist: F64 = 0.0, lean: F64 = 0.0, swing: F64 = 0.0 }

// Turns a shard from how it sat in the pot to face the viewer, upright.
pub fn face_on(shard: Model) -> Rotation {
  yaw(-angle_of(shard.middle.column)).then(pitch(shard.lean))
}

pub fn twist_angle(twist: Int) -> F64 { tau * F64(twist) / F64(twist_steps) }

pub fn Pose.camera(self, shard: Model, rocking: Rotation) -> Camera {
  in_hand = face_on(shard).then(roll(@twist)).then(rocking)
  rotation = in_hand.then(pitch(-@lean)).then(yaw(@swing)).then(pitch(view_pitch))
  Camera { rotation, pivot: shard.pivot, center: @center, scale: @scale }
}

// Where a loose shard is heading: the ghost, the pointer or its bed.
pub fn resting_pose(game: Play, stage: Layout, shard: Int) -> Pose {
  twist = twist_angle(game.twists[shard])
  if game.hand is some(hand) and hand.shard == shard {
    if hand.place is :carried(center) { return Pose { center, scale: 0.85 * stage.scale, twist } }
    if game.trial() is some(trial) {
      middle = game.models[shard].middle
      spot = Spot {
        row: middle.row + F64(trial.at.rise),
        column: middle.column + F64(trial.at.turn) - game.facing,
      }

      return Pose { ..pose_on_pot(game, stage, spot), twist }
    }
  }

  bed = game.scattered.find(shard) else panic("the foot has no bed")
  Pose { center: stage.beds[bed], scale: ground_scale(game, stage), twist, lean: 0.65 }
}

pub fn pose_on_pot(game: Play, stage: Layout, spot: Spot) -> Pose {
  Pose {
    center: point_of(stage, game.mend.shape, spot),
    scale: stage.scale,
    lean: game.mend.shape.ring_at(spot.row).lean,
    swing: angle_of(spot.column),
  }
}

// The shards on the ground share one scale, so that their sizes can be compared.
fn ground_scale(game: Play, stage: Layout) -> F64 {
  var scale = 0.8 * stage.scale
  for shard in game.scattered {
    scale = min(scale, 0.6 * stage.bed_size / game.models[shard].reach)
  }

  scale
}

pub fn Pose.toward(self, goal: Pose, share: F64) -> Pose {
  Pose {
    center: Point {
      x: ease(@center.x, goal.center.x, share, 0.3),
      y: ease(@center.y, goal.center.y, share, 0.3),
    },
    scale: ease(@scale, goal.scale, share, 0.002),
    twist: ease_angle(@twist, goal.twist, share),
    lean: ease_angle(@lean, goal.lean, share),
    swing: ease_angle(@swing, goal.swing, share),
  }
}

// A value that's within `near` of its goal lands on it, so that a still thing needn't be redrawn.
pub fn ease(from: F64, goal: F64, share: F64, near: F64) -> F64 {
  next = mix(from, goal, share)
  if next.is_near(goal, near) { goal } else { next }
}

// Takes the shorter way round.
pub fn ease_angle(from: F64, goal: F64, share: F64) -> F64 {
  ease(goal + (from - goal + pi).floor_mod(tau) - pi, goal, share, 0.002)
}

// How a shard that's rocking by so many degrees is tipped at this moment.
pub fn rocking_at(degrees: Int, seconds: F64) -> Rotation {
  if degrees == 0 { return Rotation {} }
  (reach, beat) = (F64(degrees).to_radians(), 9.0 * seconds)
  pitch(reach * beat.sin()).then(yaw(0.8 * reach * beat.cos())).then(roll(0.3 * reach * beat.cos()))
}
