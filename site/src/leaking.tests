import test_tabs { css }
import ./player { Player }

with test_tabs

fn expect_runs_out(ama: Player, height: Str, liters: Str, needed: Str) {
  expect ama.advice()
    == "The water runs out {height} up. Seat {needed} where it leaks, and it will climb."
  expect ama.tab.texts(css(".liters strong")) == [liters]
}

test "the water pot needs two shards before its water climbs" {
  set_time_limit(120s)
  var ama = Player()
  ama.pour()
  expect_runs_out(ama, "3.1 cm", "0.1", "2 shards")
  ama.seat_lowest()
  expect ama.advice()
    == "It’s in! 9 shards to go. 1 leak is left before the water can climb past 3.1 cm."
  ama.pour()
  expect_runs_out(ama, "3.1 cm", "0.1", "1 shard")
  ama.seat_lowest()
  ama.pour()
  expect_runs_out(ama, "3.7 cm", "0.2", "2 shards")
}

test "a shard that isn't a leak goes in, and leaves both leaks" {
  set_time_limit(120s)
  var ama = Player()
  ama.pour()
  ama.seat(7)  // Its place ends one row above the water.
  expect ama.advice()
    == "It’s in! 9 shards to go. 2 leaks are left before the water can climb past 3.1 cm."
}

test "two leaks that lie side by side are both counted" {
  set_time_limit(120s)
  var ama = Player()
  ama.choose(:wine)
  for needed in ["3 shards", "2 shards", "1 shard"] {
    ama.pour()
    expect_runs_out(ama, "5.4 cm", "0.4", needed)
    ama.seat_lowest()
  }

  ama.pour()
  expect_runs_out(ama, "6.2 cm", "0.5", "1 shard")
}

test "the height and the shards needed are the same after a reload" {
  set_time_limit(180s)
  var ama = Player()
  ama.choose(:wisdom)
  for _ in 0..8 { ama.seat_lowest() }
  ama.pour()
  expect_runs_out(ama, "10.8 cm", "4.3", "4 shards")
  ama.tab.reload()
  expect_runs_out(ama, "10.8 cm", "4.3", "4 shards")
}
