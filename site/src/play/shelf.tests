import ./mender {
  lay, leaky_stages, mend_to, miscall, shelf_of, spill, threads_of, through_json, try_to_seat,
  wager_on,
}

fn mended(shards: [Int], seed: Int = 1) -> Play {
  var game = Play(:water, seed)
  game.replay(shards, 6000)
  game
}

test "a pot comes back as it was left, whatever order its shards are numbered in" {
  game = mended(List.filled_by(each(0, 4, 8, 10), i => i + 1))
  var kept = Shelf()
  kept.keep(game)
  kept.keep(Play(:wine, 5))
  expect kept.resume(:water).mend == game.mend
}

test "every stage of a mend in a random order comes back as it was left" {
  set_time_limit(120s)
  for game in leaky_stages(each(Pot.all), each(0..3)) {
    expect shelf_of(game).resume(game.pot).mend == game.mend
  }
}

test "a stale tab doesn't undo another's work, until the pot is broken again" {
  var kept = Shelf()
  kept.keep(mended(List.filled_by(10, i => i + 1)))
  kept.keep(mended([]))
  kept.keep(Play(:water, 2))
  expect kept.resume(:water).mend.is_full()
  kept.break_again(:water, 2)
  kept.keep(Play(:water, 2))
  kept.keep(mended(List.filled_by(10, i => i + 1)))
  expect kept.resume(:water) == Play(:water, 2)
}

test "catching up leaves a shard in the hand, unless the other tab has seated that one" {
  var game = Play(:water, 1), kept = Shelf()
  [first, second] = game.mend.leaks() else panic("the water pot starts with two leaks")
  game.pick_up(second)
  for shard in [first, second] {
    kept.keep(mended([shard]))
    kept.catch_up(edit game)
    expect game.mend.seated[shard] and (game.hand is none) == (shard == second)
  }
}

type Deed = seat(u8) | pour(u8) | break_again | start_over | catch_up
type Deeds = List<(Bool, Deed)> where it.size <= 16

// The model is one mend, which takes the work of any tab that has seen it since it was last broken
// or started over.
test "two tabs that act in any order lose nothing of the newest mend, and bring back no older one" (
  deeds: Deeds,
) {
  set_time_limit(120s)
  var model = Play(:water, 1), kept = Shelf()
  var tabs = [model, model], has_seen = [true, true]
  kept.keep(model)
  for (is_first, deed) in deeds {
    mover = if is_first { 0 } else { 1 }
    edit game = tabs[mover]
    match deed {
      :seat(choice) => {
        shard = 1 + Int(choice) % 10
        if try_to_seat(edit game, shard) and has_seen[mover] { model.replay([shard], 0) }
      }
      :pour(steps) => {
        game.replay([], game.mend.water + 10 * Int(steps))
        if has_seen[mover] { model.replay([], game.mend.water) }
      }
      :break_again => {
        model = Play(:water, model.seed + 1)
        game = copy model
        kept.break_again(:water, model.seed)
        has_seen = [is_first, not is_first]
      }
      :start_over => {
        if game.seed == model.seed {
          model = Play(:water, model.seed)
          has_seen = [false, false]
        }

        kept.start_over(game)
        kept.catch_up(edit game)
        has_seen[mover] = true
        expect game.mend == model.mend
      }
      :catch_up => {
        kept.catch_up(edit game)
        has_seen[mover] = true
        expect game.mend == model.mend
      }
    }

    kept.keep(game)
  }

  expect kept.resume(:water).mend == model.mend
}

test "a break that passed over a sliver comes back as it was" {
  game = Play.dropped(:wisdom, 20557)
  expect game.seed == 20558 and shelf_of(game).resume(:wisdom) == game
}

test "a mend that was saved with a sliver keeps its break, and can be finished" {
  older = `{"repairs": {"wisdom": {"seed": 20557}}}`
  var game = json.decode<Shelf>(older).resume(:wisdom)
  expect game.mend.fracture.shards.map(patches => patches.size).min() == 42
  while game.mend.leaks().first() is some(shard) { expect try_to_seat(edit game, shard) }
  expect game.mend.is_whole()
}

// Shard 1 is part of the rim.
test "a forged save can't hang a shard in the air, or hold water over a hole" {
  forged = `{"repairs": {"water": {"seed": 1, "seated": [1, -4, 99], "water": 999999}}}`
  game = json.decode<Shelf>(forged).resume(:water)
  expect game.mend.loose_count() == 10 and game.mend.water_row() == 13.0
}

fn reloaded(game: Play) -> Play { through_json(shelf_of(game)).resume(game.pot) }

test "a save from before the wager opens as an ordinary mend" {
  kept = json.decode<Shelf>(
    `{"chosen":"water","repairs":{"water":{"seed":1,"seated":[4,8],"water":1400}}}`
  )
  game = kept.resume(:water)
  expect game.mend.loose_count() == 8 and game.mend.water == 1400
  expect game.wager is none and kept.best(:water) is none
}

test "a wager comes back with its calls and its threads, and a lost one stays lost" {
  var game = wager_on(:water)
  expect reloaded(game).is_wagering()
  for shard in 1..=4 {
    miscall(edit game, shard)
    game = reloaded(game)
    game.pick_up(shard)
    expect not game.awaits_call()
    expect threads_of(game) == (if shard < 4 { some(3 - shard) } else { none })
  }

  mend_to(edit game, 60)
  spill(edit game)
  expect reloaded(game).score() is none
}

test "a thread that was earned and then spent isn't earned again after a reload" {
  var game = wager_on(:water)
  for shard in 1..=3 { miscall(edit game, shard) }
  mend_to(edit game, 20)
  spill(edit game)
  lay(edit game, 1, aside: 60.0)
  expect threads_of(game) == 1 and not game.press()
  game = reloaded(game)
  spill(edit game)
  expect threads_of(game) == 0
}

fn won_with(score: Int, seed: Int) -> Play {
  var game = wager_on(:water, seed: seed)
  for shard in 1..=5 - score { miscall(edit game, shard) }
  mend_to(edit game, 60)
  spill(edit game)
  game
}

test "a pot's best score outlasts new breaks, and gives way only to a higher one" {
  var kept = Shelf()
  for seed, (score, best) in [(2, 2), (5, 5), (4, 5)] {
    game = won_with(score, seed)
    kept.break_again(:water, game.seed)
    kept.keep(game)
    expect kept.best(:water) == best
  }

  kept.break_again(:water, 9)
  kept.keep(Play(:water, 9))
  expect Pot.all.map(pot => through_json(kept).best(pot)) == [some(5), none, none]
}

test "a tab that fills the pot without hearing of another's costs scores only what's left" {
  var kept = Shelf(), spender = wager_on(:water), filler = won_with(5, 1)
  (mistakes, best) = each((1, some(4)), (4, none))
  for shard in 1..=mistakes { miscall(edit spender, shard) }
  kept.keep(spender)
  kept.keep(filler)
  expect kept.best(:water) is none
  kept.catch_up(edit filler)
  kept.keep(filler)
  expect kept.best(:water) == best
}

test "a shard that's waiting goes on the ghost when another tab calls it, or loses the wager" {
  var kept = Shelf(), other = wager_on(:water), game = wager_on(:water)
  game.pick_up(each(1, 9))
  for shard in 1..=4 { miscall(edit other, shard) }
  kept.keep(other)
  kept.catch_up(edit game)
  expect game.trial() is not none
}

fn start_over(edit kept: Shelf, edit game: Play) {
  kept.start_over(game)
  kept.catch_up(edit game)
}

// What the player can see or feel of a play.
fn expect_alike(game: Play, first: Play) {
  expect game.mend == first.mend and game.models == first.models
  expect (game.scattered, game.twists, game.facing) == (first.scattered, first.twists, first.facing)
  expect game.hand is none and game.pouring == :idle and not game.has_just_seated
  expect game.wager is none
}

test "starting over gives any break back as it first lay, to be mended and filled again" (
  pot: Pot,
  seed: u32,
  is_wager: Bool,
  row: u8,
) {
  set_time_limit(180s)
  first = Play.dropped(pot, seed, is_wager: is_wager)
  var game = copy first, kept = Shelf()
  for height in [Int(row) % 60, 60] {
    mend_to(edit game, height)
    spill(edit game)
    game.pick_next()
    game.spin(5)
    game.turn_pot(15.0)
    kept.keep(game)
    expect game.mend.water >= 100 * height
    start_over(edit kept, edit game)
    expect_alike(game, first)
  }

  expect through_json(kept).resume(pot) == game
}

test "starting over keeps a break that was saved with a sliver, and one that was never saved" {
  var kept = json.decode<Shelf>(each(`{"repairs": {"wisdom": {"seed": 20557}}}`, `{}`))
  first = kept.resume(:wisdom)
  var game = copy first
  mend_to(edit game, 20)
  start_over(edit kept, edit game)
  expect_alike(game, first)
}

test "a pot can be started over again after its save has been cleared" {
  var game = Play(:water, 7)
  for _ in 0..2 {
    var kept = Shelf()
    mend_to(edit game, 20)
    start_over(edit kept, edit game)
    expect_alike(game, Play(:water, 7))
  }
}

test "starting over keeps the best score, and no tab can bring the wager back or win it later" {
  var kept = Shelf(), game = wager_on(:water)
  kept.keep(won_with(2, 9))
  kept.break_again(:water, game.seed)
  for shard in 1..=each(0, 1, 4) { miscall(edit game, shard) }
  kept.keep(game)
  var sleeper = copy game
  start_over(edit kept, edit game)
  mend_to(edit sleeper, 60)
  spill(edit sleeper)
  kept.keep(sleeper)
  expect not kept.lacks_part_of_wager(sleeper)
  expect_alike(kept.resume(:water), wager_on(:water))

  mend_to(edit game, 60)
  spill(edit game)
  kept.keep(game)
  expect kept.best(:water) == 2
}

fn sum_of(first: Shelf, second: Shelf) -> Shelf {
  var sum = copy first
  sum.add(second)
  sum
}

test "copies that were saved at once give the same pot, whichever is read first" {
  start = shelf_of(wager_on(:water))
  var seater = copy start, spender = copy start, restarter = copy start
  var breaker = copy start, other_breaker = copy start, game = wager_on(:water)
  seater.keep(mended([4, 8]))
  miscall(edit game, 1)
  spender.keep(game)
  for _ in 0..2 { restarter.start_over(game) }
  breaker.break_again(:water, 0)
  other_breaker.break_again(:water, 7)

  // Each pair has the seed, the loose shards and any threads that are right.
  for (first, second, right) in [
    (seater, spender, (1, 8, 2)),
    (spender, restarter, (1, 10, 0)),
    (seater, breaker, (0, 10, 0)),
    (restarter, breaker, (0, 10, 0)),
    (breaker, other_breaker, (7, 10, 0)),
  ] {
    for sum in [sum_of(first, second), sum_of(second, first)] {
      pot = sum.resume(:water)
      expect (pot.seed, pot.mend.loose_count(), threads_of(pot) else 0) == right
    }
  }
}
