// The pot's surface is a grid of patches. Its rows climb from the middle of the base to the rim,
// and its columns go round.

pub const rows = 60
pub const columns = 120
pub const patch_count = rows * columns

pub type Row = Int where 0 <= it < rows
pub type Column = Int where 0 <= it < columns
pub type Side = below | right | above | left

pub data Patch { row: Row, column: Column }

pub fn Patch.index(self) -> Int { @row * columns + @column }

// Lists every patch, with the lowest first.
pub fn all_patches() -> List<Patch> {
  claim result.size == patch_count
  claim every patch: Patch { result[patch.index()] == patch }

  List.filled_by(patch_count, index => Patch { row: index / columns, column: index % columns })
}

pub fn Patch.turned(self, turn: Column) -> Patch {
  Patch { row: @row, column: (@column + turn) % columns }
}

spec fn is_next_column(column: Column, next: Column) -> Bool {
  next == column + 1 or (column == columns - 1 and next == 0)
}

// There's nothing above the rim, or below the middle of the base.
pub fn Patch.beside(self, side: Side) -> Patch? {
  claim (result is none)
    == ((side == :below and @row == 0) or (side == :above and @row == rows - 1))
  claim if result is some(next) {
    match side {
      :below => next.column == @column and next.row + 1 == @row
      :above => next.column == @column and next.row == @row + 1
      :right => next.row == @row and is_next_column(@column, next.column)
      :left => next.row == @row and is_next_column(next.column, @column)
    }
  }

  match side {
    :below => Patch { row: try Row.of(@row - 1), column: @column }
    :above => Patch { row: try Row.of(@row + 1), column: @column }
    :right => @turned(1)
    :left => @turned(columns - 1)
  }
}
