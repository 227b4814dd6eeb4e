fn mended(shards: [Int], seed: Int = 1) -> Play {
  var game = Play(:water, seed)
  game.replay(shards, 6000)
  game
}

test "a pot comes back as it was left, whatever order its shards are numbered in" {
  game = mended(List.filled_by(each(0, 4, 8, 10), i => i + 1))
  var kept = Shelf()
  kept.keep(game)
  kept.keep(Play(:wine, 5))
  expect kept.resume(:water).mend == game.mend and kept.chosen == :wine
}

test "a stale tab doesn't undo another's work, but a new break does" {
  var kept = Shelf()
  kept.keep(mended(List.filled_by(10, i => i + 1)))
  kept.keep(mended([]))
  expect kept.resume(:water).mend.is_full()
  kept.keep(Play(:water, 2))
  expect kept.resume(:water) == Play(:water, 2)
}

// Shard 1 is part of the rim.
test "a forged save can't hang a shard in the air, or hold water over a hole" {
  forged = `{"repairs": {"water": {"seed": 1, "seated": [1, -4, 99], "water": 999999}}}`
  game = json.decode<Shelf>(forged).resume(:water)
  expect game.mend.loose_count() == 10 and game.mend.water_row() == 13.0
}
