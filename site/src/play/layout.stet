// Where the pot stands and its shards lie, on a stage of any size.
import ../render/space { Camera, Point, pitch, yaw }
import ../render/surface { angle_of }
import ../rules/shape { Shape }

// How far the viewer looks down on the pot, in radians.
pub const view_pitch = 0.27

// The pot stands at `base`, and has `scale` pixels to a millimeter. Each loose shard has a square
// of ground, whose middle is in `beds`.
pub data Layout {
  width: F64,
  height: F64,
  base: Point,
  scale: F64,
  beds: List<Point>,
  bed_size: F64,
}

data Area { left: F64, top: F64, width: F64, height: F64 }

pub fn is_narrow(width: F64, height: F64) -> Bool { width < 1.1 * height }

// The shards lie on both sides of the pot, or in front of it if the stage is narrow.
pub fn Layout.new(width: F64, height: F64, shape: Shape, loose_shards: Int) -> Layout {
  girth = 2.0 * shape.widest_radius()
  if is_narrow(width, height) {
    front = Area {
      left: 0.02 * width,
      top: 0.67 * height,
      width: 0.96 * width,
      height: 0.32 * height,
    }

    (beds, bed_size) = fill_with_beds(front, loose_shards)
    scale = min(0.44 * height / shape.height(), 0.8 * width / girth)
    base = Point { x: width / 2.0, y: 0.62 * height }
    return Layout { width, height, base, scale, beds, bed_size }
  }

  side = Area {
    left: 0.015 * width,
    top: 0.35 * height,
    width: 0.275 * width,
    height: 0.63 * height,
  }

  (left, bed_size) = fill_with_beds(side, loose_shards.ceil_div(2))
  beds = left + left.map(bed => Point { x: width - bed.x, y: bed.y })
  scale = min(0.66 * height / shape.height(), 0.41 * width / girth)
  base = Point { x: width / 2.0, y: 0.56 * height + scale * shape.height() / 2.0 }
  Layout { width, height, base, scale, beds, bed_size }
}

// Finds the grid whose squares are largest, and returns their middles and their size.
fn fill_with_beds(area: Area, count: Int) -> (List<Point>, F64) {
  var across = 1, size = 0.0
  for tried in 1..=count {
    fitted = min(area.width / F64(tried), area.height / F64(count.ceil_div(tried)))
    if fitted > size { (across, size) = (tried, fitted) }
  }

  beds = List.filled_by(count, i => Point {
    x: area.left + area.width * (F64(i % across) + 0.5) / F64(across),
    y: area.top + area.height * (F64(i / across) + 0.5) / F64(count.ceil_div(across)),
  })

  (beds, size)
}

// Shows the pot with the column `facing` toward the viewer.
pub fn Layout.camera(self, facing: F64) -> Camera {
  Camera { rotation: yaw(-angle_of(facing)).then(pitch(view_pitch)), center: @base, scale: @scale }
}

// Where a point on the pot's axis is seen.
pub fn Layout.axis_at(self, height: F64) -> Point {
  Point { x: @base.x, y: @base.y - height * view_pitch.cos() * @scale }
}
