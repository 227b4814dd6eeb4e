// The clearing at dusk, under the tree that the pot fell from.
import browser
import math { tau }
import random { Rng }
import ../play/layout { Layout, view_pitch }
import ../render/space { Point }
import ./canvas { Pen, fill_oval, glow }

const bark = "#1b1220"

pub fn draw_backdrop(pen: Pen, stage: Layout) {
  var rng = random.new(7)
  horizon = 0.31 * stage.height
  draw_sky(pen, stage.width, horizon, edit rng)
  draw_forest(pen, stage.width, horizon, 0.075 * stage.height, "#693650", edit rng)
  draw_forest(pen, stage.width, horizon, 0.04 * stage.height, "#35203a", edit rng)
  draw_ground(pen, stage, horizon, edit rng)
  draw_tree(pen, stage, edit rng)
  draw_mat(pen, stage)
}

fn draw_sky(pen: Pen, width: F64, horizon: F64, edit rng: Rng) {
  sky = pen.create_linear_gradient(0, 0, 0, horizon)
  sky.add_color_stop(0, "#2c2654")
  sky.add_color_stop(0.5, "#7d4466")
  sky.add_color_stop(0.92, "#ee9a5c")
  pen.fill_style = sky
  pen.fill_rect(0, 0, width, horizon)
  for _ in 0..50 {
    (x, y, size) = (width * rng.float(), 0.45 * horizon * rng.float(), 0.4 + 0.7 * rng.float())
    fill_oval(pen, x, y, size, size, "#ffeedd99")
  }

  sun = Point { x: 0.8 * width, y: 0.76 * horizon }
  glow(pen, sun, 1.4 * horizon, 0.7 * horizon, "255 200 120", 0.5)
  fill_oval(pen, sun.x, sun.y, 0.13 * horizon, 0.13 * horizon, "#ffe2a8")
}

fn draw_forest(pen: Pen, width: F64, horizon: F64, tallest: F64, color: Str, edit rng: Rng) {
  var x = 0.0
  while x < width + tallest {
    size = tallest * (0.35 + 0.65 * rng.float())
    for _ in 0..6 {
      (across, up) = (size * (rng.float() - 0.5) * 1.4, size * 0.6 * rng.float())
      fill_oval(pen, x + across, horizon - up, 0.55 * size, 0.4 * size, color)
    }

    x += 0.6 * size
  }
}

fn draw_ground(pen: Pen, stage: Layout, horizon: F64, edit rng: Rng) {
  earth = pen.create_linear_gradient(0, horizon, 0, stage.height)
  earth.add_color_stop(0, "#35203a")
  earth.add_color_stop(1, "#211419")
  pen.fill_style = earth
  pen.fill_rect(0, horizon - 1.0, stage.width, stage.height)
  glow(pen, stage.base, 0.62 * stage.width, 0.5 * stage.height, "200 124 72", 0.42)
  for _ in 0..260 {
    nearness = rng.float()
    (x, size) = (stage.width * rng.float(), 0.8 + 2.6 * nearness * rng.float())
    fill_oval(pen, x, horizon + (stage.height - horizon) * nearness, size, 0.45 * size, "#f0b48018")
  }
}

// The trunk and the bough are drawn in hundredths of the stage.
fn draw_tree(pen: Pen, stage: Layout, edit rng: Rng) {
  pen.save()
  pen.scale(stage.width / 100.0, stage.height / 100.0)
  pen.fill_style = bark
  pen.fill(Path2D("M3 0 Q6 24 -2 35 L4 34 L6 36 L9 34 L17 35 Q9 29 9.5 14 Q10 6 12 0 Z"))
  pen.fill(Path2D("M8 18 Q18 6 34 5.5 T66 1.5 Q50 3 36 2 T8 9 Z"))
  pen.restore()
  for i in 0..420 {
    along = rng.float()
    y = stage.height * rng.float() * rng.float() * (0.15 - 0.11 * along)
    pen.fill_style = if i % 3 == 0 { "#232a33" } else { bark }
    pen.begin_path()
    pen.ellipse(
      0.7 * stage.width * along,
      y,
      0.02 * stage.height,
      0.006 * stage.height,
      tau * rng.float(),
      0,
      tau,
    )
    pen.fill()
  }
}

// The pot stands on a mat of coiled grass.
fn draw_mat(pen: Pen, stage: Layout) {
  (base, squash) = (stage.base, view_pitch.sin())
  for coil in reverse 1..=13 {
    radius = 11.5 * F64(coil) * stage.scale
    fill_oval(pen, base.x, base.y + 1.5 * stage.scale, radius + 1.5, radius * squash, "#3d2716")
    fill_oval(
      pen,
      base.x,
      base.y,
      radius,
      radius * squash,
      if coil % 4 == 0 { "#7c3526" } else { "#a37b43" },
    )
  }

  glow(pen, base, 150.0 * stage.scale, 150.0 * stage.scale * squash, "16 8 10", 0.95)
}
