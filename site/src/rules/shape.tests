import ./pots { Pot }

// The rule about water compares rows, so it relies on this.
test "on every pot, a later row is higher" {
  shape = each(Pot.all).shape()
  for row in 0..rows {
    expect shape.ring_at(F64(row)).height < shape.ring_at(F64(row + 1)).height
  }
}

test "a cone has the rings and the volume that geometry gives it" {
  cone = Shape([(0.0, 0.0), (3000.0, 4000.0)])
  middle = cone.ring_at(30.0)
  expect middle.radius.is_near(1500.0, 0.01) and middle.height.is_near(2000.0, 0.01)
  expect middle.lean.to_degrees().is_near(-36.87, 0.01)

  // Its lower half takes up 4,712 liters, of which 11.8 square meters of 13 mm wall are 152.
  expect cone.liters_below(30.0).is_near(4560.0, 5.0)
  expect cone.liters_below(0.0) == 0.0
}

expect wall_at(0.0) == 17.0 and wall_at(30.0) == 11.0 and wall_at(60.0) == 5.0
