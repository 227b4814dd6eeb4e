// Several tabs of one browser, which share its save.
import test_tabs { css, wait }
import ./play/mender { lowest_shard, mend_to, miscall, shelf_of, wager_on }
import ./play/play { Play }
import ./player { Player }

with test_tabs

// Saves what another tab would, once it has seated six shards of this break of the water pot.
fn mend_elsewhere(ama: Player, seed: Int, is_heard: Bool = true) {
  var game = Play(:water, seed)
  for _ in 0..6 { game.replay(game.mend.leaks()[..1], 0) }
  ama.save_elsewhere(game, is_heard: is_heard)
}

fn seated_in_save(ama: Player) -> Int { 10 - ama.saved().resume(:water).mend.loose_count() }

test "pouring in a tab that was left on an old break doesn't lose the mend of the new one" {
  set_time_limit(120s)
  var ama = Player()
  mend_elsewhere(ama, 2, is_heard: each(true, false))
  ama.pour(watching: 1s)
  expect seated_in_save(ama) == 6

  // It has gone on to the new break, which holds enough water for a proverb.
  ama.pour(watching: 3s)
  expect ama.tab.count(css(".regained")) == 1
}

test "a tab that was left before the mend began still asks before it breaks the pot" {
  set_time_limit(120s)
  ama = Player()
  mend_elsewhere(ama, each(1, 2), is_heard: each(true, false))
  ama.tab.click("Break it again")
  expect seated_in_save(ama) == 6

  // The answer holds, even if the other tab saves again meanwhile.
  mend_elsewhere(ama, 3, is_heard: false)
  ama.tab.click("Drop it")
  wait(1s)
  expect seated_in_save(ama) == 0 and ama.advice().starts_with("Anansi’s pot has fallen")
}

test "two tabs that pour and seat at the same time both show all of the work" {
  set_time_limit(180s)
  var kofi = Player(), ama = Player()
  kofi.pour(watching: 500ms)
  ama.pour(watching: 0s)
  for _ in 0..2 { ama.seat_lowest() }
  wait(5s)
  for player in [kofi, ama] {
    expect player.liters() == "0.2 of 13.4 liters"
    expect player.color_at(player.bed_of(lowest_shard(kofi.twin))).a == 0
  }

  kofi.tab.click("Break it again")
  kofi.tab.click("Drop it")
  expect ama.advice().starts_with("Anansi’s pot has fallen")
}

test "when nothing more can be saved, a tab keeps its own work and its own new break" {
  set_time_limit(180s)
  var ama = Player()
  ama.resume(:water, 3)
  ama.tab.set_storage_full(true)
  ama.seat_lowest()
  ama.tab.click("Palm-wine jar")
  ama.tab.click("Break it again")
  ama.tab.click("Water pot")
  expect ama.advice().ends_with(" 6 shards to go.")

  ama.tab.click("Break it again")
  ama.tab.click("Drop it")
  ama.pour(watching: 500ms)
  for pot in ["Palm-wine jar", "Water pot"] { ama.tab.click(pot) }
  expect ama.advice().starts_with("Anansi’s pot has fallen")
}

test "two tabs share a wager's costs, and earn one thread when they pour at the same time" {
  set_time_limit(240s)
  var kofi = Player()
  kofi.resume_wager(:wisdom)
  var ama = Player()
  ama.twin = copy kofi.twin
  kofi.call(1, is_right: false)
  ama.call(2)
  ama.tab.click("Press in")
  expect [kofi.threads(), ama.threads()] == ["3 threads", "3 threads"]

  var game = ama.saved().resume(:wisdom)
  mend_to(edit game, 21)
  expect game.mend.holds() < 4000
  ama.save_elsewhere(game)
  kofi.pour(watching: 0s)
  ama.pour(watching: 4s)
  expect [kofi.threads(), ama.threads()] == ["4 threads", "4 threads"]
  ama.tab.reload()
  expect ama.threads() == "4 threads"
}

test "a tab that was asleep can't call a shard again, or play on in a wager that's lost" {
  set_time_limit(120s)
  var ama = Player()
  ama.resume_wager(:water)
  ama.tap(4)
  var game = copy ama.twin
  (first, threads) = each((4, "2 threads"), (1, "Wager lost"))
  for shard in first..=4 { miscall(edit game, shard) }
  ama.save_elsewhere(game, is_heard: false)
  ama.tab.press("1")
  expect ama.threads() == threads and ama.news().starts_with("A wrong call cost")
  expect ama.saved().resume(:water).wager == game.wager
}

test "a tab that was asleep spends nothing of a newer wager" {
  set_time_limit(120s)
  var ama = Player()
  ama.resume_wager(:water)
  ama.save_elsewhere(wager_on(:water, seed: 2), is_heard: false)
  ama.tab.press("h")
  expect ama.threads() == "3 threads" and ama.saved().resume(:water).seed == 2
}

test "a cost is kept, though another tab saves in the same instant without it" {
  set_time_limit(120s)
  var ama = Player()
  ama.resume_wager(:water)
  ama.call(1, is_right: false)
  var game = copy ama.twin
  miscall(edit game, 2)
  is_heard = each(true, false)
  ama.leave_copy(shelf_of(game), is_heard: is_heard)
  if not is_heard { ama.tab.click("Palm-wine jar") }
  ama.tab.reload()
  ama.tab.click("Water pot")
  expect ama.threads() == "1 thread"
}

test "when nothing more can be saved, a tab keeps its wager's costs" {
  set_time_limit(120s)
  var ama = Player()
  ama.resume_wager(:water)
  ama.tab.set_storage_full(true)
  for shard in 1..=2 { ama.call(shard, is_right: false) }
  for pot in ["Palm-wine jar", "Water pot"] { ama.tab.click(pot) }
  expect ama.threads() == "1 thread"
}

test "starting over in one tab empties another that's pouring, and both go on with the new mend" {
  set_time_limit(180s)
  var kofi = Player()
  kofi.resume(:water, 10)
  var ama = Player()
  kofi.pour(watching: 2s)
  expect kofi.tab.count(css(".recital p")) == 1
  ama.start_over()
  wait(5s)
  for player in [kofi, ama] {
    expect player.liters() == "0.0 of 13.4 liters"
    expect player.tab.count(css(".recital p, .regained")) == 0
  }

  ama.seat_lowest()
  expect kofi.advice().ends_with(" 9 shards to go.") and seated_in_save(ama) == 1
}

test "a tab that slept through a start over brings back no shard, water or wager" {
  set_time_limit(120s)
  var ama = Player()
  if each(false, true) { ama.resume_wager(:water, row: 29) } else { ama.resume(:water, 6) }
  var kept = ama.saved()
  kept.start_over(ama.twin)
  ama.leave_copy(kept, is_heard: false)
  ama.pour(watching: 3s)
  expect ama.tab.count(css(".regained")) == 0 and ama.threads() == ""
  expect seated_in_save(ama) == 0 and ama.saved().resume(:water).wager is none
}

test "a tab that was left before the mend began still asks before it starts over" {
  set_time_limit(120s)
  ama = Player()
  seed = each(1, 2)
  mend_elsewhere(ama, seed, is_heard: each(true, false))
  ama.tab.click("Start over")
  expect seated_in_save(ama) == 6
  ama.tab.click("Take it apart")
  expect ama.saved().resume(:water).mend == Play(:water, seed).mend
}

test "agreeing to start over leaves alone a break that another tab has made meanwhile" {
  set_time_limit(120s)
  var ama = Player()
  ama.resume(:water, 1)
  ama.tab.click("Start over")
  mend_elsewhere(ama, 2, is_heard: each(true, false))
  ama.tab.click("Take it apart")
  expect seated_in_save(ama) == 6 and ama.advice().ends_with(" 4 shards to go.")
}

test "when nothing more can be saved, a tab can still start over" {
  set_time_limit(120s)
  var ama = Player()
  ama.resume(:water, 3)
  ama.tab.set_storage_full(true)
  ama.start_over()
  ama.seat_lowest()
  for pot in ["Palm-wine jar", "Water pot"] { ama.tab.click(pot) }
  expect ama.advice().ends_with(" 9 shards to go.")
}

test "two tabs that spend the last thread in the same instant lose the wager, for good" {
  set_time_limit(120s)
  var ama = Player()
  ama.resume_wager(:water)
  var game = copy ama.twin
  for shard in 1..=2 { ama.call(shard, is_right: false) }
  for shard in 3..=4 { miscall(edit game, shard) }
  ama.leave_copy(shelf_of(game))
  expect ama.threads() == "Wager lost"
  ama.tab.reload()
  expect ama.threads() == "Wager lost"
}

test "a tab hears at once of a save by an older page, under the one key that it used" {
  set_time_limit(120s)
  ama = Player()
  ama.tab.store(:local, "shelf", `{"repairs":{"water":{"seed":1,"seated":[4,8]}}}`)
  expect ama.advice().ends_with(" 8 shards to go.")
}
