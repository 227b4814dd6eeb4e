// Several tabs of one browser, which share its save.
import json
import test_tabs
import ./play/play { Play }
import ./play/shelf { Shelf }
import ./player { Player }

with test_tabs

// Saves what another tab would, once it has seated six shards of this break of the water pot. A tab
// that's asleep isn't told.
fn mend_elsewhere(ama: Player, seed: Int, is_asleep: Bool) {
  var game = Play(:water, seed), kept = Shelf()
  for _ in 0..6 { game.replay(game.mend.leaks()[..1], 0) }
  kept.keep(game)
  ama.tab.store(:local, "shelf", json.encode(kept), is_heard: not is_asleep)
}

fn seated_in_save(ama: Player) -> Int {
  saved = ama.tab.stored(:local, "shelf") else panic("nothing was saved")
  10 - json.decode<Shelf>(saved).resume(:water).mend.loose_count()
}

test "pouring in a tab that was left on an old break doesn't lose the mend of the new one" {
  set_time_limit(120s)
  var ama = Player()
  mend_elsewhere(ama, 2, each(false, true))
  ama.pour(watching: 1s)
  expect seated_in_save(ama) == 6
}

test "a tab that was left before the mend began still asks before it breaks the pot" {
  set_time_limit(120s)
  ama = Player()
  mend_elsewhere(ama, each(1, 2), each(false, true))
  ama.tab.click("Break it again")
  expect seated_in_save(ama) == 6
  ama.tab.click("Drop it")
  expect seated_in_save(ama) == 0
}
