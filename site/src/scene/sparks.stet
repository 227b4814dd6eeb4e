import browser
import ../render/model { Model }
import ../render/space { Camera, Point }
import ./canvas { Pen, fill_oval, glow }

pub const stitching_seconds = 0.9

const gold = "255 214 120"

// Light runs along the seams of a shard that was seated `age` seconds ago.
pub fn draw_stitches(pen: Pen, camera: Camera, shard: Model, seated: [Bool], age: F64) {
  strength = 1.0 - age / stitching_seconds
  for neighbor, seam in shard.seams {
    if not seated[neighbor] { continue }
    for i, quad in seam.quads {
      vertex = seam.vertices[quad[0]]
      if camera.rotation.apply(vertex.normal).z < 0.0 { continue }
      seen = camera.project(vertex.position)
      flicker = 0.7 + 0.3 * (F64(i) - 24.0 * age).sin()
      draw_spark(pen, Point { x: seen.x, y: seen.y }, strength * flicker)
    }
  }
}

// Wisdom drifts out of the mouth of a pot that's been full for this long, as far as `spread`.
pub fn draw_fireflies(pen: Pen, mouth: Point, spread: F64, seconds: F64) {
  for i in 0..70 {
    flown = seconds / 7.0 - F64(i) / 70.0
    if flown < 0.0 { continue }
    (age, heading) = (flown.floor_mod(1.0), (2.4 * F64(i)).sin())
    rise = mouth.y * age.sqrt() * (0.65 + 0.35 * (1.7 * F64(i)).cos())
    sink = spread * (age * heading).powi(2)
    drift = spread * age * heading + 30.0 * age * (8.0 * age + F64(i)).sin()
    draw_spark(pen, Point { x: mouth.x + drift, y: mouth.y - rise + sink }, 1.0 - age.powi(4))
  }
}

fn draw_spark(pen: Pen, center: Point, strength: F64) {
  glow(pen, center, 11.0, 11.0, gold, 0.5 * strength)
  fill_oval(pen, center.x, center.y, 2.0 * strength, 2.0 * strength, "#fff4d0")
}
