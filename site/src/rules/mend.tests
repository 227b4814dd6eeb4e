import ./grid { all_patches }
import ./pots { Pot }

// The foot is rows 0 to 9. On it, shards 1, 2 and 3 reach row 19, and are 10, 50 and 60 columns
// wide. Shard 4 is a band up to row 39, and shard 5 is the rest.
fn stacked() -> Mend {
  owners = all_patches().map(patch => some(match (patch.row, patch.column) {
    (0..=9, _) => 0
    (10..=19, 0..=9) => 1
    (10..=19, 10..=59) => 2
    (10..=19, _) => 3
    (20..=39, _) => 4
    else => 5
  }))

  Mend(Pot.water.shape(), Fracture(owners, 5))
}

test "each way of not fitting is told apart" {
  var mend = stacked()
  expect mend.press(2, home)
  expect mend.fit(1, Placement { rise: 1 }) == :rocks
  expect mend.fit(1, Placement { twist: 6 }) == :rocks
  expect mend.fit(1, Placement { turn: 1 }) == :overlaps
  expect mend.fit(1, Placement { turn: 119 }) == :clashes
  expect mend.fit(5, home) == :adrift
  expect mend.fit(1, home) == :seats
}

test "a shard seats once, and only beside one that's seated" {
  var mend = stacked()
  expect not mend.press(4, home)
  expect mend.press(1, home) and mend.press(4, home)
  expect not mend.press(4, home) and not mend.press(6, home) and not mend.press(-1, home)
  expect mend.seated == [true, true, false, false, true, false]
}

test "water climbs to the lowest hole, however much is mended above it" {
  var mend = stacked()
  mend.pour(250)
  expect mend.water_row() == 2.5

  for (shard, row) in [(2, 10.0), (4, 10.0), (3, 10.0), (1, 40.0), (5, 60.0)] {
    expect not mend.is_full() and mend.press(shard, home)
    mend.pour(1_000_000)
    expect mend.water_row() == row
  }

  expect mend.is_full() and mend.is_whole()
}

test "the leaks are the missing shards that reach lowest" {
  var mend = stacked()
  expect mend.leaks() == [1, 2, 3]
  expect mend.press(2, home) and mend.press(4, home) and mend.leaks() == [1, 3]
  expect mend.press(3, home) and mend.press(1, home) and mend.leaks() == [5]
  expect mend.press(5, home) and mend.leaks().is_empty()
}
