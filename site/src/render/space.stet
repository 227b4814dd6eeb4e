// A place on the screen, where y runs down.
pub data Point { x: F64, y: F64 }

pub fn Point.distance_to(self, other: Point) -> F64 { (other.x - @x).hypot(other.y - @y) }

// In space, x runs to the right, y runs up, and z runs toward the viewer.
pub data Vector { x: F64 = 0.0, y: F64 = 0.0, z: F64 = 0.0 }

pub fn Vector.minus(self, other: Vector) -> Vector {
  Vector { x: @x - other.x, y: @y - other.y, z: @z - other.z }
}

pub fn Vector.dot(self, other: Vector) -> F64 { @x * other.x + @y * other.y + @z * other.z }

pub fn Vector.cross(self, other: Vector) -> Vector {
  Vector {
    x: @y * other.z - @z * other.y,
    y: @z * other.x - @x * other.z,
    z: @x * other.y - @y * other.x,
  }
}

pub fn Vector.length(self) -> F64 { @dot(self).sqrt() }

pub fn Vector.unit(self) -> Vector {
  size = @length()
  Vector { x: @x / size, y: @y / size, z: @z / size }
}

// Each field is the direction that ends up along that axis.
pub data Rotation {
  x: Vector = Vector { x: 1.0 },
  y: Vector = Vector { y: 1.0 },
  z: Vector = Vector { z: 1.0 },
}

// Turns what's nearest to the right.
pub fn yaw(angle: F64) -> Rotation {
  (cos, sin) = (angle.cos(), angle.sin())
  Rotation { x: Vector { x: cos, z: sin }, z: Vector { x: -sin, z: cos } }
}

// Turns what's nearest downward.
pub fn pitch(angle: F64) -> Rotation {
  (cos, sin) = (angle.cos(), angle.sin())
  Rotation { y: Vector { y: cos, z: -sin }, z: Vector { y: sin, z: cos } }
}

// Turns clockwise.
pub fn roll(angle: F64) -> Rotation {
  (cos, sin) = (angle.cos(), angle.sin())
  Rotation { x: Vector { x: cos, y: sin }, y: Vector { x: -sin, y: cos } }
}

pub fn Rotation.apply(self, vector: Vector) -> Vector {
  Vector { x: @x.dot(vector), y: @y.dot(vector), z: @z.dot(vector) }
}

pub fn Rotation.inverse(self) -> Rotation {
  Rotation {
    x: Vector { x: @x.x, y: @y.x, z: @z.x },
    y: Vector { x: @x.y, y: @y.y, z: @z.y },
    z: Vector { x: @x.z, y: @y.z, z: @z.z },
  }
}

pub fn Rotation.then(self, next: Rotation) -> Rotation {
  back = @inverse()
  Rotation { x: back.apply(next.x), y: back.apply(next.y), z: back.apply(next.z) }
}

// Turns a thing about its `pivot`, and shows that at `center`, with `scale` pixels to a millimeter.
// There's no perspective, so a shard is the same size all over the pot.
pub data Camera { rotation: Rotation, pivot: Vector = Vector {}, center: Point, scale: F64 }

// Gives a place on the screen as x and y, and how near it is as z.
pub fn Camera.project(self, position: Vector) -> Vector {
  turned = @rotation.apply(position.minus(@pivot))
  Vector { x: @center.x + turned.x * @scale, y: @center.y - turned.y * @scale, z: turned.z }
}
