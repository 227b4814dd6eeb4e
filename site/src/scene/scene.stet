// What's on the stage. It follows the play a moment behind, so that things glide.
import browser
import math { tau }
import ../play/layout { Layout, view_pitch }
import ../play/play { Play }
import ../render/paint { Materials }
import ../render/space { Camera, Point }
import ../render/surface { angle_of, column_at }
import ../rules/curve { rocking_degrees }
import ../rules/grid { rows }
import ./anansi { draw_anansi }
import ./canvas { Pen, glow }
import ../play/pose { Pose, ease, ease_angle, resting_pose, rocking_at }
import ./sprite { Frame, Sprite }
import ./vessel { draw_ghost, draw_mended, draw_shard }
import ./water { draw_water, spill_reach, spout_clearance }

// All that the pot's picture depends on.
data PotLook { camera: Camera, seated: List<Bool>, water: Int, flow: F64 }

data LooseShard { number: Int, pose: Pose, sprite: Sprite<Camera> }

pub type Scene {
  materials: Frozen<Materials>,
  pot: Sprite<PotLook>,
  shards: List<LooseShard>,
  angle: F64 = 0.0,
  calabash_tilt: F64 = 0.0,
  clock: F64 = 0.0,
}

pub fn Scene.new(game: Play, stage: Layout, materials: Frozen<Materials>) -> Scene {
  shards = game.scattered.map(number => LooseShard {
    number,
    pose: resting_pose(game, stage, number),
    sprite: Sprite(),
  })

  Scene { materials, pot: Sprite(), shards }
}

pub fn Scene.advance(edit self, game: Play, stage: Layout, seconds: F64) {
  @clock += seconds
  share = 1.0 - (-16.0 * seconds).exp()
  @angle = ease_angle(@angle, angle_of(game.facing), share)
  @calabash_tilt = ease(@calabash_tilt, if game.pouring == :idle { 0.0 } else { 1.0 }, share, 0.01)
  for edit shard in @shards {
    shard.pose = shard.pose.toward(resting_pose(game, stage, shard.number), share)
  }
}

pub fn Scene.draw(edit self, pen: Pen, game: Play, stage: Layout) {
  draw_ghost_mouth(pen, game, stage)
  @draw_pot(pen, game, stage)
  spout = stage.axis_at(game.mend.shape.height() + spout_clearance)
  draw_anansi(pen, spout, stage.height / 640.0, @calabash_tilt, @clock)
  held = game.hand?.shard
  for edit shard in @shards {
    if game.mend.is_loose(shard.number) and held != shard.number {
      shard.draw(pen, game, @materials, 0, @clock)
    }
  }

  // The shard in the hand is drawn over the rest.
  for edit shard in @shards {
    if held == shard.number { shard.draw(pen, game, @materials, rocking_of(game), @clock) }
  }
}

fn rocking_of(game: Play) -> Int {
  trial = game.trial() else return 0
  rocking_degrees(game.mend.shape, game.mend.fracture.shards[trial.shard], trial.at)
}

fn draw_ghost_mouth(pen: Pen, game: Play, stage: Layout) {
  rim = game.mend.shape.ring_at(F64(rows))
  (center, radius) = (stage.axis_at(rim.height), rim.radius * stage.scale)
  pen.begin_path()
  pen.ellipse(center.x, center.y, radius, radius * view_pitch.sin(), 0, 0, tau)
  pen.fill_style = "#c4d6ff22"
  pen.fill()
  pen.stroke_style = "#c4d6ff88"
  pen.line_width = 1
  pen.stroke()
}

fn Scene.draw_pot(edit self, pen: Pen, game: Play, stage: Layout) {
  shape = game.mend.shape
  flow = if game.pouring == :idle { 0.0 } else { @clock }
  look = PotLook {
    camera: stage.camera(column_at(@angle)),
    seated: game.mend.seated,
    water: game.mend.water,
    flow,
  }

  frame = Frame {
    center: stage.axis_at(shape.height() / 2.0),
    width: (2.0 * shape.widest_radius() + 2.0 * spill_reach) * stage.scale,
    height: (shape.height() + 2.4 * spout_clearance) * stage.scale,
  }

  @pot.update(look, look.camera, frame, (edit picture, camera) => {
    draw_mended(edit picture, camera, game, @materials)
    draw_water(edit picture, camera, game, flow)
    draw_ghost(edit picture, camera, game, @materials)
  })

  @pot.show(pen)
}

fn LooseShard.draw(
  edit self,
  pen: Pen,
  game: Play,
  materials: Materials,
  rocking: Int,
  clock: F64,
) {
  solid = game.models[@number]
  size = 2.0 * solid.reach * @pose.scale + 4.0
  look = @pose.camera(solid, rocking_at(rocking, clock))
  frame = Frame { center: @pose.center, width: size, height: size }
  @sprite.update(
    look,
    look,
    frame,
    (edit picture, camera) => draw_shard(edit picture, camera, solid, materials),
  )

  shadow = Point { x: @pose.center.x + 0.04 * size, y: @pose.center.y + 0.13 * size }
  if game.hand?.shard != @number { glow(pen, shadow, 0.52 * size, 0.34 * size, "8 4 10", 0.8) }
  @sprite.show(pen)
}
