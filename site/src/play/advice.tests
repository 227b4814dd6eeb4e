import ../render/surface { Spot }
import ../rules/grid { Patch }

// The advice when the water pot's shard that has this row is laid `rise` rows too high.
fn advice_at(row: Int, rise: F64, twist: Int = 0) -> Text {
  var game = Play(:water, 1)
  shard = game.mend.fracture.owner(Patch { row, column: 0 })
  game.pick_up(shard)
  game.spin(twist - game.twists[shard])
  game.move_to(:laid(Spot { row: game.models[shard].middle.row + rise, column: 0.0 }))
  advice_for(game)
}

test "the advice points a shard the right way" {
  expect advice_at(59, -22.0).ends_with("from a narrower part.")
  expect advice_at(22, 28.0).ends_with("from a wider part.")
  expect advice_at(22, 3.0).ends_with("from lower down.")
  expect advice_at(22, -3.0).ends_with("from higher up.")
  expect advice_at(22, 0.0, twist: 6).contains("upside down")
  expect advice_at(22, 0.0, twist: 11).contains("Spin it")
  expect advice_at(59, 0.0).contains("no neighbor")
}
