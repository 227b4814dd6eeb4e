import ./mender { leaky_stages, try_to_seat }

fn mended(shards: [Int], seed: Int = 1) -> Play {
  var game = Play(:water, seed)
  game.replay(shards, 6000)
  game
}

test "a pot comes back as it was left, whatever order its shards are numbered in" {
  game = mended(List.filled_by(each(0, 4, 8, 10), i => i + 1))
  var kept = Shelf()
  kept.keep(game)
  kept.keep(Play(:wine, 5))
  expect kept.resume(:water).mend == game.mend and kept.chosen == :wine
}

test "every stage of a mend in a random order comes back as it was left" {
  set_time_limit(120s)
  for game in leaky_stages(each(Pot.all), each(0..3)) {
    var kept = Shelf()
    kept.keep(game)
    expect kept.resume(game.pot).mend == game.mend
  }
}

test "a stale tab doesn't undo another's work, until the pot is broken again" {
  var kept = Shelf()
  kept.keep(mended(List.filled_by(10, i => i + 1)))
  kept.keep(mended([]))
  kept.keep(Play(:water, 2))
  expect kept.resume(:water).mend.is_full()
  kept.forget(:water)
  kept.keep(Play(:water, 2))
  kept.keep(mended(List.filled_by(10, i => i + 1)))
  expect kept.resume(:water) == Play(:water, 2)
}

test "catching up leaves a shard in the hand, unless the other tab has seated that one" {
  var game = Play(:water, 1), kept = Shelf()
  [first, second] = game.mend.leaks() else panic("the water pot starts with two leaks")
  game.pick_up(second)
  for shard in [first, second] {
    kept.keep(mended([shard]))
    kept.catch_up(edit game)
    expect game.mend.seated[shard] and (game.hand is none) == (shard == second)
  }
}

type Deed = seat(u8) | pour(u8) | break_again | catch_up
type Deeds = List<(Bool, Deed)> where it.size <= 16

// The model is one mend, which takes the work of any tab that has its break.
test "two tabs that act in any order lose nothing of the newest break" (deeds: Deeds) {
  set_time_limit(120s)
  var model = Play(:water, 1), kept = Shelf()
  var tabs = [model, model]
  kept.keep(model)
  for (is_first, deed) in deeds {
    edit game = tabs[if is_first { 0 } else { 1 }]
    match deed {
      :seat(choice) => {
        shard = 1 + Int(choice) % 10
        if try_to_seat(edit game, shard) and game.seed == model.seed { model.replay([shard], 0) }
      }
      :pour(steps) => {
        game.replay([], 10 * Int(steps))
        if game.seed == model.seed { model.replay([], game.mend.water - model.mend.water) }
      }
      :break_again => {
        model = Play(:water, model.seed + 1)
        game = copy model
        kept.forget(:water)
      }
      :catch_up => {
        kept.catch_up(edit game)
        expect game.mend == model.mend
      }
    }

    kept.keep(game)
  }

  expect kept.resume(:water).mend == model.mend
}

test "a break that passed over a sliver comes back as it was" {
  game = Play.dropped(:wisdom, 20557)
  var kept = Shelf()
  kept.keep(game)
  expect game.seed == 20558 and kept.resume(:wisdom) == game
}

test "a mend that was saved with a sliver keeps its break, and can be finished" {
  older = `{"repairs": {"wisdom": {"seed": 20557}}}`
  var game = json.decode<Shelf>(older).resume(:wisdom)
  expect game.mend.fracture.shards.map(patches => patches.size).min() == 42
  while game.mend.leaks().first() is some(shard) { expect try_to_seat(edit game, shard) }
  expect game.mend.is_whole()
}

// Shard 1 is part of the rim.
test "a forged save can't hang a shard in the air, or hold water over a hole" {
  forged = `{"repairs": {"water": {"seed": 1, "seated": [1, -4, 99], "water": 999999}}}`
  game = json.decode<Shelf>(forged).resume(:water)
  expect game.mend.loose_count() == 10 and game.mend.water_row() == 13.0
}
