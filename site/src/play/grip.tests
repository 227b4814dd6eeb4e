import ../render/surface { Spot }
import ../rules/pots { Pot }
import ./aim { point_of }

test "a shard that's gripped away from its middle moves just as far as the pointer" {
  var game = Play(:water, 1)
  stage = Layout(900.0, 600.0, game.mend.shape, 10)
  game.hint()
  from = point_of(stage, game.mend.shape, Spot { row: 30.0, column: 0.0 })
  to = point_of(stage, game.mend.shape, Spot { row: 36.0, column: 6.0 })
  held = take_hold(edit game, stage, Point { x: from.x + 30.0, y: from.y + 20.0 })
  held.drag(edit game, stage, Point { x: to.x + 30.0, y: to.y + 20.0 }, to.x - from.x)
  expect game.hand?.place is some(:laid(spot))
    and spot.row == 36.0
    and spot.column.is_near(6.0, 1e-6)
}

test "the pointer can carry every shard of any break from its bed to its place" (
  pot: Pot,
  seed: u32,
  is_phone: Bool,
) {
  set_time_limit(120s)
  var game = Play.dropped(pot, seed)
  (width, height) = if is_phone { (320.0, 272.0) } else { (980.0, 580.0) }
  stage = Layout(width, height, game.mend.shape, pot.loose_shards)
  while game.mend.leaks().first() is some(shard) {
    middle = game.models[shard].middle
    game.turn_pot(game.facing - middle.column)
    held = take_hold(edit game, stage, stage.beds[game.scattered.find(shard) else panic("no bed")])
    game.spin(-game.twists[shard])
    held.drag(
      edit game,
      stage,
      point_of(stage, game.mend.shape, Spot { ..middle, column: 0.0 }),
      0.0,
    )
    expect game.press() and game.mend.seated[shard]
  }
}
