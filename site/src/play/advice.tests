import ../render/surface { Spot }
import ../rules/grid { Patch, Side }
import ../rules/pots { Pot }
import ./mender { lay, leaky_stages, miscall, try_to_seat, wager_on }

// The advice when the water pot's shard that has this row is laid `rise` rows too high.
fn advice_at(row: Int, rise: F64, twist: Int = 0) -> Text {
  var game = Play(:water, 1)
  shard = game.mend.fracture.owner(Patch { row, column: 0 })
  game.pick_up(shard)
  game.spin(twist - game.twists[shard])
  game.move_to(:laid(Spot { row: game.models[shard].middle.row + rise, column: 0.0 }))
  advice_for(game)
}

test "the advice points a shard the right way" {
  expect advice_at(59, -22.0).ends_with("from a narrower part.")
  expect advice_at(22, 28.0).ends_with("from a wider part.")
  expect advice_at(22, 3.0).ends_with("from lower down.")
  expect advice_at(22, -3.0).ends_with("from higher up.")
  expect advice_at(22, 0.0, twist: 6).contains("upside down")
  expect advice_at(22, 0.0, twist: 11).contains("Spin it")
  expect advice_at(59, 0.0).contains("no neighbor")
}

test "at its own height, a shard is told what's wrong with each other place round the pot" {
  var game = Play(:water, 1), told = Set<Text>()
  for shard in 1..=10 {
    middle = game.models[shard].middle
    game.pick_up(shard)
    game.spin(-game.twists[shard])
    for turn in 5..=115 {
      game.move_to(:laid(Spot { row: middle.row, column: middle.column + F64(turn) }))
      fault = fault_of(game.mend, game.mend.fracture.shards[shard].map(patch => patch.turned(turn)))
      expect advice_for(game).contains(fault)
      told.add(fault)
    }
  }

  expect told.size == 3
}

fn fault_of(mend: Mend, place: [Patch]) -> Text {
  if place.any(patch => mend.covers(patch)) { return "mended clay is in its way" }
  around = place.flat_map(patch => Side.all.filter_map(side => patch.beside(side)))
  if around.any(patch => mend.covers(patch)) { "edges don’t match" } else { "no neighbor" }
}

test "the news that a shard is in lasts until another is taken, or water is poured" {
  var game = Play(:water, 1)
  expect try_to_seat(edit game, game.mend.leaks()[0])
  game.turn_pot(5.0)
  expect advice_for(game).starts_with("It’s in!")
  if each(false, true) {
    game.start_pouring()
  } else {
    game.pick_next()
    game.put_down()
  }

  expect not advice_for(game).starts_with("It’s in!")
}

// The number that the advice has just before these words.
fn number_before(words: Str, game: Play) -> Int? {
  advice = advice_for(game)
  (before, some(_)) = advice.cut_text(" {words}") else return none
  (try before.split(' ').list().last()).to_int()
}

fn climbs_with(game: Play, shards: [Int]) -> Bool {
  var later = copy game
  later.replay(shards, game.mend.water + 1)
  later.mend.water > game.mend.water
}

// Finds by trial the shards without which the water won't climb, whatever else is seated.
fn needed_shards(game: Play) -> List<Int> {
  loose = game.scattered.filter(shard => game.mend.is_loose(shard))
  loose.filter(shard => not climbs_with(game, loose.filter(other => other != shard)))
}

test "the water climbs with as many shards as the advice promises, and with no fewer" {
  set_time_limit(120s)
  for game in leaky_stages(each(Pot.all), each(0..4)) {
    needed = needed_shards(game)
    expect number_before("shard", game) == needed.size and climbs_with(game, needed)
  }
}

// The water is standing, spilling, climbing or not yet poured as each shard goes in.
test "every shard that seats is announced, whatever the water is doing then or does next" {
  set_time_limit(120s)
  var game = Play(each(Pot.all), each(0..2))
  seconds = each(9.0, 0.5, 0.01, 0.0)
  for _ in game.scattered {
    for shard in copy game.scattered {
      if game.mend.seated[shard] { continue }
      if seconds > 0.0 { game.start_pouring() }
      for _ in 0..3 { game.pour_for(seconds) }
      if not try_to_seat(edit game, shard) { continue }
      expect_announced(game)
      for _ in 0..3 { game.pour_for(seconds) }
      if not game.mend.is_full() { expect_announced(game) }
    }
  }

  expect game.mend.is_whole()
}

fn expect_announced(game: Play) {
  expect advice_for(game).starts_with("It’s in!")
  expect number_before("shard", game) == game.scattered.count(it => not game.mend.seated[it])
  leaks = if climbs_with(game, []) { none } else { some(needed_shards(game).size) }
  expect number_before("leak", game) == leaks
}

test "in a wager a shard only rocks or lies still, and the full advice comes back with a loss" {
  var game = wager_on(:water)
  expect advice_for(game).starts_with("The wager is on.")
  game.pick_up(4)
  expect advice_for(game) == "Call its height: Low, Middle or High."
  for turn in 0..120 {
    lay(edit game, 4, aside: F64(turn))
    expect advice_for(game) == "It lies still."
  }

  game.spin(6)
  expect advice_for(game) == "It rocks."
  for shard in 5..=8 { miscall(edit game, shard) }
  lay(edit game, 4)
  expect advice_for(game).ends_with("Press it in!")
}
