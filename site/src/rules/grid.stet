// The pot's surface is a grid of patches. Its rows climb from the middle of the base to the rim,
// and its columns go round.

pub const rows = 60
pub const columns = 120
pub const patch_count = rows * columns

pub type Row = Int where 0 <= it < rows
pub type Column = Int where 0 <= it < columns
pub type Side = below | right | above | left

pub data Patch { row: Row, column: Column }

pub fn Patch.index(self) -> Int { @row * columns + @column }

// Lists every patch, with the lowest first.
pub fn all_patches() -> List<Patch> {
  claim result.size == patch_count
  claim every patch: Patch { result[patch.index()] == patch }

  List.filled_by(patch_count, index => Patch { row: index / columns, column: index % columns })
}

pub fn Patch.turned(self, turn: Column) -> Patch {
  Patch { row: @row, column: (@column + turn) % columns }
}

// There's nothing above the rim, or below the middle of the base.
pub fn Patch.beside(self, side: Side) -> Patch? {
  match side {
    :below => Patch { row: try Row.of(@row - 1), column: @column }
    :above => Patch { row: try Row.of(@row + 1), column: @column }
    :right => @turned(1)
    :left => @turned(columns - 1)
  }
}
