import ../render/surface { Spot }
import ./aim { point_of }

test "a shard that's gripped away from its middle moves just as far as the pointer" {
  var game = Play(:water, 1)
  stage = Layout(900.0, 600.0, game.mend.shape, 10)
  game.hint()
  from = point_of(stage, game.mend.shape, Spot { row: 30.0, column: 0.0 })
  to = point_of(stage, game.mend.shape, Spot { row: 36.0, column: 6.0 })
  held = take_hold(edit game, stage, Point { x: from.x + 30.0, y: from.y + 20.0 })
  held.drag(edit game, stage, Point { x: to.x + 30.0, y: to.y + 20.0 }, to.x - from.x)
  expect game.hand?.place is some(:laid(spot))
    and spot.row == 36.0
    and spot.column.is_near(6.0, 1e-6)
}
