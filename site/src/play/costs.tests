// What each move costs or earns in a wager.
import ../render/space { Point }
import ./mender {
  lay, lowest_shard, mend_to, miscall, spill, threads_of, try_to_seat, wager_on, zone_of,
}
import ./play { Play }

test "a shard can't be laid or pressed until it's called, and putting it down is free" {
  var game = wager_on(:water)
  game.pick_next()
  game.move_to(:carried(Point { x: 0.0, y: 0.0 }))
  game.slide(3.0)
  expect game.awaits_call() and game.trial() is none and not game.press()
  game.put_down()
  expect threads_of(game) == 3 and not game.is_begun()
}

test "a wrong call costs 1, and either call lays the shard on the ghost for good" {
  var game = wager_on(:water)
  is_right = each(true, false)
  for _ in 0..2 {
    game.pick_up(1)
    game.call(zone_of(game, 1, is_right: is_right))
    game.call(zone_of(game, 1, is_right: false))
    expect game.trial()?.shard == 1 and game.is_begun()
    expect threads_of(game) == (if is_right { 3 } else { 2 })
    game.put_down()
  }
}

test "a press that fails costs 1, but not again until something has moved" {
  var game = wager_on(:wine)
  shard = lowest_shard(game)
  lay(edit game, shard, aside: 60.0)
  expect not game.press() and not game.press() and threads_of(game) == 3
  game.turn_pot(5.0)
  expect not game.press() and threads_of(game) == 2
  expect try_to_seat(edit game, shard) and threads_of(game) == 2
}

test "a shard that's moved and brought back has moved, but pouring or touching it moves nothing" {
  var game = wager_on(:wine)
  game.pick_up(1)
  game.call(zone_of(game, 1))
  expect not game.press()
  game.start_pouring()
  game.slide(0.0)
  game.turn_pot(0.0)
  expect not game.press() and threads_of(game) == 3

  match each(0..5) {
    0 => for way in [1, -1] { game.spin(way) }
    1 => for way in [3.0, -3.0] { game.slide(way) }
    2 => for way in [5.0, -5.0] { game.turn_pot(way) }
    3 => game.put_down()
    else => game.pick_next()
  }

  if game.hand?.shard != 1 { game.pick_up(1) }
  expect not game.press() and threads_of(game) == 2
}

test "pressing a shard that's being carried is free, since it touches nothing" {
  var game = wager_on(:water)
  lay(edit game, 1)
  game.move_to(:carried(Point { x: 0.0, y: 0.0 }))
  expect not game.press() and threads_of(game) == 3
}

test "Anansi asks 2 for each shard, and hands it over even when that loses the wager" {
  var game = wager_on(:wisdom)
  for left in [3, 1] {
    for cost in [2, 0] {
      game.put_down()
      expect game.hint_cost() == cost
      game.hint()
      expect threads_of(game) == left and game.trial()?.shard == lowest_shard(game)
    }

    expect try_to_seat(edit game, lowest_shard(game))
  }

  game.hint()
  expect not game.is_wagering() and game.trial()?.shard == lowest_shard(game)
  expect game.mend.loose_count() == 22
}

test "Anansi's shard costs the same if it's waiting for its call, or has had it" {
  var game = wager_on(:water)
  if each(false, true) {
    lay(edit game, lowest_shard(game))
  } else {
    game.pick_up(lowest_shard(game))
  }

  game.hint()
  expect threads_of(game) == 1 and game.trial() is not none
}

test "the call that loses the wager still lays its shard, and no more are called" {
  var game = wager_on(:water)
  for shard in 1..=3 { miscall(edit game, shard) }
  expect threads_of(game) == 0 and game.is_wagering()
  miscall(edit game, 4)
  expect not game.is_wagering() and game.trial()?.shard == 4
  game.pick_up(5)
  expect game.trial()?.shard == 5
  mend_to(edit game, 60)
  spill(edit game)
  expect game.mend.is_full() and threads_of(game) is none and game.score() is none
}

test "a proverb earns its thread just as the water reaches it, and only once" {
  var game = wager_on(:water)
  mend_to(edit game, 60)
  game.start_pouring()
  while game.is_wagering() {
    expect game.score() is none
    game.pour_for(1.0 / 12.0)
    expect threads_of(game) == 3 + [2000, 4000].count(level => game.mend.water >= level)
  }

  spill(edit game)
  expect game.score() == 5
}

test "a wager that came down to no threads can earn more, and be won with them or without" {
  var game = wager_on(:water)
  for shard in 1..=3 { miscall(edit game, shard) }
  mend_to(edit game, 40)
  spill(edit game)
  expect threads_of(game) == 2 and game.score() is none
  asks = each(false, true)
  if asks { game.hint() }
  mend_to(edit game, 60)
  spill(edit game)
  expect game.score() == (if asks { 0 } else { 2 })
}

test "an ordinary mend has no calls, no costs and no score" {
  var game = Play(:water, 1)
  game.hint()
  expect game.hint_cost() == 0 and not game.awaits_call() and not game.press()
  mend_to(edit game, 60)
  spill(edit game)
  expect game.wager is none and game.score() is none
}
