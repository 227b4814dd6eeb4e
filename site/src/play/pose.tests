test "a shard that will seat is drawn exactly over its hole" {
  var game = Play(:wine, 2)
  shard = game.mend.fracture.owner(game.mend.lowest_hole() else panic("a whole pot"))
  solid = game.models[shard]
  game.pick_up(shard)
  game.spin(-game.twists[shard])
  game.turn_pot(9.0 - solid.middle.column)
  game.move_to(:laid(Spot { row: solid.middle.row + 1.0, column: 11.0 }))

  stage = Layout(900.0, 600.0, game.mend.shape, 16)
  held = resting_pose(game, stage, shard).camera(solid, rocking_at(0, 1.0))
  for vertex in solid.outside.vertices {
    in_pot = stage.camera(game.facing).project(vertex.position)
    seen = held.project(vertex.position)
    expect seen.x.is_near(in_pot.x, 1e-6) and seen.y.is_near(in_pot.y, 1e-6)
  }
}

expect ease_angle(tau - 0.2, 0.2, 0.25).is_near(-0.1, 1e-9)
