import ./mender { lowest_shard }

// Lays the shard that goes on the foot upright, this far from its place.
fn laid_off_by(rise: F64, turn: F64) -> Play {
  var game = Play(:water, 1)
  shard = lowest_shard(game)
  middle = game.models[shard].middle
  game.pick_up(shard)
  game.spin(-game.twists[shard])
  game.turn_pot(-middle.column)
  game.move_to(:laid(Spot { row: middle.row + rise, column: turn }))
  game
}

test "a shard that's nearly in its place slides in, once" {
  var game = laid_off_by(each(-2.0, 2.0), each(-4.0, 4.0))
  expect game.press() and game.hand is none
  expect not game.press()
}

test "one that's further off, or askew, stays in the hand" {
  (rise, turn, twist) =
    each((3.0, 0.0, 0), (-3.0, 0.0, 0), (0.0, 5.0, 0), (0.0, -5.0, 0), (0.0, 0.0, 1))
  var game = laid_off_by(rise, turn)
  game.spin(twist)
  expect not game.press() and game.hand is not none
}

test "the next shard is each loose one in turn" {
  var game = laid_off_by(0.0, 0.0)
  expect game.press()
  var seen = Set<Int>()
  for _ in 0..9 {
    game.pick_next()
    seen.add(game.hand?.shard else panic("an empty hand"))
  }

  expect seen.size == 9 and seen.all(shard => game.mend.is_loose(shard))
}

// Searches as a player with a keyboard would: upward until the shard is still, and then round.
fn search_by_steps(edit game: Play) {
  game.slide(-60.0)
  for _ in 0..20 {
    if game.trial()?.fit == some(:rocks) { game.slide(row_step) }
  }

  for _ in 0..24 {
    if not game.press() { game.turn_pot(column_step) }
  }
}

test "every pot can be finished in the steps that the keys take" {
  var game = Play(each(Pot.all), each(0..4))
  while game.mend.lowest_hole() is some(hole) {
    shard = game.mend.fracture.owner(hole)
    game.pick_up(shard)
    game.spin(-game.twists[shard])
    search_by_steps(edit game)
    expect game.mend.seated[shard]
  }
}

test "if the leak is mended while it's spilling, the water climbs on to the next" {
  var game = Play(:water, 1)
  game.start_pouring()
  game.pour_for(5.0)
  expect game.pouring is :spilling(_)
  while game.mend.water == game.mend.holds() {
    game.pick_next()
    game.spin(-game.twists[game.hand?.shard else panic("an empty hand")])
    search_by_steps(edit game)
  }

  game.pour_for(0.01)
  expect game.pouring == :filling
  for _ in 0..10 { game.pour_for(1.0) }
  expect game.pouring == :idle and game.mend.water == game.mend.holds()
}
