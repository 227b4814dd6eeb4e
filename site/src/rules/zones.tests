import ./pots { Pot }

// The right calls for a shard that has so many patches in each of these rows.
fn right_calls(counts: [(Int, Int)]) -> List<Zone> {
  patches = counts.flat_map(((row, count)) => List.filled(count, Patch { row, column: 0 }))
  Zone.all.filter(zone => zone.is_right_for(patches))
}

test "a call is right if at least a quarter of the shard lies in its zone" {
  expect right_calls([(29, 50), (30, 75), (44, 75)]) == [:low, :middle]
  expect right_calls([(29, 49), (30, 76), (44, 75)]) == [:middle]
  expect right_calls([(44, 50), (45, 75), (59, 75)]) == [:middle, :high]
  expect right_calls([(44, 49), (45, 151)]) == [:high]
  expect right_calls([(0, 1), (30, 2), (59, 1)]) == [:low, :middle, :high]
}

test "the water pot's marks are at 14.6 and 24.6 cm" {
  heights = [Zone.middle, Zone.high].map(zone => Pot.water.shape().ring_at(F64(zone.bottom)).height)
  expect heights.map(height => (height / 10.0).to_fixed(1)) == ["14.6", "24.6"]
}
