// Compares a shard's curve with the part of the pot that it's laid on.
import ./grid { Column, Patch, Row, rows }
import ./shape { Shape, wall_microns }

pub const twist_steps = 12
pub type Twist = Int where 0 <= it < twist_steps

// Where a shard lies, counted from where it broke off: `rise` rows higher, `turn` columns further
// round, and spun clockwise on the spot by `twist` twelfths.
pub data Placement { rise: Int = 0, turn: Column = 0, twist: Twist = 0 }

pub const home = Placement {}

// What a hand can feel of one row. The radius and the wall are in microns, and the lean is in
// thousandths of a radian.
pub data Bend { radius: Int, lean: Int, wall: Int }

pub fn bend_at(shape: Shape, row: Int) -> Bend {
  ring = shape.ring_at(F64(row) + 0.5)
  Bend {
    radius: (ring.radius * 1000.0).to_int_clamped(),
    lean: (ring.lean * 1000.0).to_int_clamped(),
    wall: wall_microns(row),
  }
}

// A shard's curve agrees if it's upright, and each patch lies on a row that bends just as it does.
pub fn curve_agrees(shape: Shape, patches: [Patch], at: Placement) -> Bool {
  claim result == (at.twist == 0 and (at.rise == 0 or patches.is_empty()))

  at.twist == 0 and patches.all(patch => bend_agrees(shape, patch.row, patch.row + at.rise))
}

fn bend_agrees(shape: Shape, row: Row, under: Int) -> Bool {
  // No two rows feel alike, so a shard's bend is always enough to find its height.
  claim result == (row == under)

  0 <= under < rows and bend_at(shape, row) == bend_at(shape, under)
}

// How far a shard rocks each way.
pub fn rocking_degrees(shape: Shape, patches: [Patch], at: Placement) -> Int {
  claim if curve_agrees(shape, patches, at) { result == 0 } else { 4 <= result <= 16 }

  if curve_agrees(shape, patches, at) { return 0 }
  misfit =
    patches.sum(patch => misfit_degrees(shape, patch.row, patch.row + at.rise)) / patches.size
  (4 + misfit + min(at.twist, twist_steps - at.twist) / 2).clamp(4, 16)
}

fn misfit_degrees(shape: Shape, row: Row, under: Int) -> Int {
  (own, other) = (bend_at(shape, row), bend_at(shape, under))
  (own.radius - other.radius).abs() / 12_000
    + (own.lean - other.lean).abs() / 250
    + (own.wall - other.wall).abs() / 800
}
