// What's on the stage. It follows the play a moment behind, so that things glide.
import browser
import math { pi, tau }
import ../play/layout { Layout, view_pitch }
import ../play/play { Play }
import ../play/pose { Pose, ease, ease_angle, pose_on_pot, resting_pose, rocking_at }
import ../render/paint { Materials }
import ../render/space { Camera, Point, Rotation }
import ../render/surface { angle_of, column_at }
import ../rules/curve { rocking_degrees }
import ../rules/grid { rows }
import ../rules/shape { Shape }
import ./anansi { draw_anansi }
import ./canvas { Pen, glow }
import ./marks { draw_marks, draw_zone_names }
import ./sparks { draw_fireflies, draw_stitches, stitching_seconds }
import ./sprite { Frame, Sprite }
import ./vessel { draw_ghost, draw_mended, draw_shard }
import ./water { draw_water, spill_reach, spout_clearance }

const falling_seconds = 1.0
const bursting_seconds = 0.7
const twirling_seconds = 5.0

// All that the pot's picture depends on.
data PotLook { camera: Camera, seated: List<Bool> = [], water: Int = 0, flow: F64 = 0.0 }

data Shard { number: Int, pose: Pose, sprite: Sprite<Camera>, seconds_seated: F64 }

// `clock` counts seconds from when the pot hit the ground. A calm scene has no motion that's only
// for show.
pub type Scene {
  materials: Frozen<Materials>,
  pot: Sprite<PotLook>,
  shards: List<Shard>,
  is_calm: Bool,
  clock: F64,
  angle: F64 = 0.0,
  calabash_tilt: F64 = 0.0,
  seconds_full: F64 = 0.0,
}

pub fn Scene.new(game: Play, stage: Layout, materials: Frozen<Materials>, is_calm: Bool) -> Scene {
  falls = not is_calm and not game.is_begun()
  var shards = game.scattered.map(number => {
    unbroken = pose_on_pot(game, stage, game.models[number].middle)
    Shard {
      number,
      pose: if falls { unbroken } else { resting_pose(game, stage, number) },
      sprite: Sprite(),
      seconds_seated: if game.mend.seated[number] { stitching_seconds } else { 0.0 },
    }
  })

  // Those from the far side are drawn first, so that they burst out behind the rest.
  shards.sort_with((a, b) => a.pose.swing.cos() < b.pose.swing.cos())
  clock = if falls { -falling_seconds } else { bursting_seconds }
  Scene { materials, pot: Sprite(), shards, is_calm, clock }
}

pub fn Scene.advance(edit self, game: Play, stage: Layout, seconds: F64) {
  @clock += seconds
  if @clock < 0.0 { return }

  quickness = if @clock < bursting_seconds { 5.0 } else { 16.0 }
  share = 1.0 - (-quickness * seconds).exp()
  @angle = ease_angle(@angle, angle_of(game.facing), share)
  tilt = if game.pouring == :idle { 0.0 } else { 1.0 }
  @calabash_tilt = ease(@calabash_tilt, tilt, share, 0.01)

  // Starting over empties the pot and unseats its shards, which then glide back to the ground.
  @seconds_full = if game.mend.is_full() and not @is_calm { @seconds_full + seconds } else { 0.0 }
  for edit shard in @shards {
    is_seated = game.mend.seated[shard.number]
    shard.seconds_seated = if is_seated { shard.seconds_seated + seconds } else { 0.0 }
    shard.pose = shard.pose.toward(resting_pose(game, stage, shard.number), share)
  }
}

pub fn Scene.draw(edit self, pen: Pen, game: Play, stage: Layout) {
  height = game.mend.shape.height()
  spout = stage.axis_at(height + spout_clearance)
  draw_anansi(pen, spout, stage.height / 640.0, @calabash_tilt, if @is_calm { 0.0 } else { @clock })
  if @clock < 0.0 {
    @draw_falling_pot(pen, game, stage)
    return
  }

  // A pot that's just been filled turns round once, to show off its seams.
  twirl = pi * (1.0 - (pi * min(@seconds_full / twirling_seconds, 1.0)).cos())
  camera = stage.camera(column_at(@angle + twirl))
  if not game.mend.is_whole() { draw_ghost_mouth(pen, game, stage) }
  @draw_pot(pen, game, stage, camera)
  if game.is_wagering() and not game.mend.is_whole() { draw_marks(pen, game.mend.shape, stage) }
  if game.awaits_call() { draw_zone_names(pen, game.mend.shape, stage) }
  @draw_shards(pen, game, camera)
  if @seconds_full > 0.0 {
    draw_fireflies(pen, stage.axis_at(height), stage.width / 2.0, @seconds_full)
  }
}

fn frame_around(shape: Shape, stage: Layout) -> Frame {
  Frame {
    center: stage.axis_at(shape.height() / 2.0),
    width: 2.0 * (shape.widest_radius() + spill_reach) * stage.scale,
    height: (shape.height() + 2.4 * spout_clearance) * stage.scale,
  }
}

fn Scene.draw_falling_pot(edit self, pen: Pen, game: Play, stage: Layout) {
  look = PotLook { camera: stage.camera(0.0) }
  @pot.update(look, look.camera, frame_around(game.mend.shape, stage), (edit picture, camera) => {
    for shard in game.models.value { draw_shard(edit picture, camera, shard, @materials) }
  })

  fallen = (1.0 + @clock / falling_seconds).powi(2)
  pen.save()
  pen.translate(0, (fallen - 1.0) * stage.base.y)
  @pot.show(pen)
  pen.restore()
}

fn Scene.draw_pot(edit self, pen: Pen, game: Play, stage: Layout, seen_by: Camera) {
  flow = if game.pouring == :idle { 0.0 } else { @clock }
  look = PotLook { camera: seen_by, seated: game.mend.seated, water: game.mend.water, flow }
  @pot.update(look, seen_by, frame_around(game.mend.shape, stage), (edit picture, camera) => {
    draw_mended(edit picture, camera, game, @materials)
    draw_water(edit picture, camera, game, flow)
    draw_ghost(edit picture, camera, game, @materials)
  })

  @pot.show(pen)
}

fn draw_ghost_mouth(pen: Pen, game: Play, stage: Layout) {
  rim = game.mend.shape.ring_at(F64(rows))
  (center, radius) = (stage.axis_at(rim.height), rim.radius * stage.scale)
  pen.begin_path()
  pen.ellipse(center.x, center.y, radius, radius * view_pitch.sin(), 0, 0, tau)
  pen.fill_style = "#c4d6ff22"
  pen.fill()
  pen.stroke_style = "#c4d6ff88"
  pen.line_width = 1
  pen.stroke()
}

fn Scene.draw_shards(edit self, pen: Pen, game: Play, camera: Camera) {
  held = game.hand?.shard
  for edit shard in @shards {
    if game.mend.is_loose(shard.number) {
      if held != shard.number { shard.draw(pen, game, @materials, Rotation {}) }
    } else if shard.seconds_seated < stitching_seconds {
      draw_stitches(pen, camera, game.models[shard.number], game.mend.seated, shard.seconds_seated)
    }
  }

  // The shard in the hand is drawn over the rest.
  rocking = rocking_at(rocking_of(game), @clock)
  for edit shard in @shards {
    if held == shard.number { shard.draw(pen, game, @materials, rocking) }
  }
}

fn rocking_of(game: Play) -> Int {
  claim if game.trial()?.fit == some(:rocks) { result >= 4 } else { result == 0 }

  trial = game.trial() else return 0
  rocking_degrees(game.mend.shape, game.mend.fracture.shards[trial.shard], trial.at)
}

fn Shard.draw(edit self, pen: Pen, game: Play, materials: Materials, rocking: Rotation) {
  solid = game.models[@number]
  size = 2.0 * solid.reach * @pose.scale + 4.0
  look = @pose.camera(solid, rocking)
  frame = Frame { center: @pose.center, width: size, height: size }
  @sprite.update(look, look, frame, (edit picture, camera) => {
    draw_shard(edit picture, camera, solid, materials)
  })

  pen.save()
  if game.hand?.shard == @number {
    // A halo tells the shard in the hand from the mended clay under it.
    pen.shadow_color = "#fff0d0cc"
    pen.shadow_blur = 10
  } else {
    shadow = Point { x: @pose.center.x + 0.04 * size, y: @pose.center.y + 0.13 * size }
    glow(pen, shadow, 0.52 * size, 0.34 * size, "8 4 10", 0.8)
  }

  @sprite.show(pen)
  pen.restore()
}
