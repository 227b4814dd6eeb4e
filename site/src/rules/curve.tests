import ./pots { Pot }

test "a shard lies still only when it's upright at its own height, and rocks more further off" {
  shape = Pot.water.shape()
  shard = [Patch { row: 20, column: 0 }, Patch { row: 21, column: 0 }]
  expect rocking_degrees(shape, shard, Placement { turn: 50 }) == 0
  expect rocking_degrees(shape, shard, Placement { twist: 1 }) == 4
  expect rocking_degrees(shape, shard, Placement { twist: 6 }) == 7
  expect rocking_degrees(shape, shard, Placement { rise: -1 }) == 4
  expect 4 < rocking_degrees(shape, shard, Placement { rise: 10 }) < 16
  expect rocking_degrees(shape, shard, Placement { rise: 28 }) == 16
}
