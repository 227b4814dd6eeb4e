import ../rules/pots { Pot }

test "the pointer can reach every row of every pot" {
  shape = each(Pot.all).shape()
  stage = Layout(900.0, 600.0, shape, 8)
  for row in lowest_row..rows {
    for column in [-15.0, 0.0, 8.0] {
      found = spot_under(stage, shape, point_of(stage, shape, Spot { row: F64(row), column }))
      expect found is some(spot) and spot.row == F64(row) and spot.column.is_near(column, 1e-6)
    }
  }

  expect spot_under(stage, shape, Point { x: 100.0, y: 400.0 }) is none
}
