test "the columns join up round the pot" {
  expect Patch { row: 5, column: 119 }.beside(:right) == Patch { row: 5, column: 0 }
  expect Patch { row: 5, column: 0 }.beside(:left) == Patch { row: 5, column: 119 }
}

test "the rows end at the base and the rim" {
  expect Patch { row: 0, column: 7 }.beside(:below) is none
  expect Patch { row: 59, column: 7 }.beside(:above) is none
  expect Patch { row: 58, column: 7 }.beside(:above) == Patch { row: 59, column: 7 }
}
