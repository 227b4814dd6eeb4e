// Several tabs of one browser, which share its save.
import json
import test_tabs { css, wait }
import ./play/play { Play }
import ./play/shelf { Shelf }
import ./player { Player }

with test_tabs

// Saves what another tab would, once it has seated six shards of this break of the water pot. A tab
// that's asleep isn't told.
fn mend_elsewhere(ama: Player, seed: Int, is_asleep: Bool) {
  var game = Play(:water, seed), kept = Shelf()
  for _ in 0..6 { game.replay(game.mend.leaks()[..1], 0) }
  kept.keep(game)
  ama.tab.store(:local, "shelf", json.encode(kept), is_heard: not is_asleep)
}

fn seated_in_save(ama: Player) -> Int {
  saved = ama.tab.stored(:local, "shelf") else panic("nothing was saved")
  10 - json.decode<Shelf>(saved).resume(:water).mend.loose_count()
}

test "pouring in a tab that was left on an old break doesn't lose the mend of the new one" {
  set_time_limit(120s)
  var ama = Player()
  mend_elsewhere(ama, 2, each(false, true))
  ama.pour(watching: 1s)
  expect seated_in_save(ama) == 6

  // It has gone on to the new break, which holds enough water for a proverb.
  ama.pour(watching: 3s)
  expect ama.tab.count(css(".regained")) == 1
}

test "a tab that was left before the mend began still asks before it breaks the pot" {
  set_time_limit(120s)
  ama = Player()
  mend_elsewhere(ama, each(1, 2), each(false, true))
  ama.tab.click("Break it again")
  expect seated_in_save(ama) == 6

  // The answer holds, even if the other tab saves again meanwhile.
  mend_elsewhere(ama, 3, true)
  ama.tab.click("Drop it")
  wait(1s)
  expect seated_in_save(ama) == 0 and ama.advice().starts_with("Anansi’s pot has fallen")
}

test "two tabs that pour and seat at the same time both show all of the work" {
  set_time_limit(180s)
  var kofi = Player(), ama = Player()
  kofi.pour(watching: 500ms)
  ama.pour(watching: 0s)
  for _ in 0..2 { ama.seat_lowest() }
  wait(5s)
  for player in [kofi, ama] {
    expect player.tab.texts(css(".liters")) == ["0.2 of 13.4 liters"]
    expect player.color_at(player.bed_of(kofi.lowest_shard())).a == 0
  }

  kofi.tab.click("Break it again")
  kofi.tab.click("Drop it")
  expect ama.advice().starts_with("Anansi’s pot has fallen")
}

test "when nothing more can be saved, a tab keeps its own work and its own new break" {
  set_time_limit(180s)
  var ama = Player()
  ama.resume(:water, 3)
  ama.tab.set_storage_full(true)
  ama.seat_lowest()
  ama.tab.click("Palm-wine jar")
  ama.tab.click("Break it again")
  ama.tab.click("Water pot")
  expect ama.advice().ends_with(" 6 shards to go.")

  ama.tab.click("Break it again")
  ama.tab.click("Drop it")
  ama.pour(watching: 500ms)
  for pot in ["Palm-wine jar", "Water pot"] { ama.tab.click(pot) }
  expect ama.advice().starts_with("Anansi’s pot has fallen")
}
