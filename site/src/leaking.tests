import test_tabs { wait }
import ./player { Player }
import ./render/space { Point }

with test_tabs

fn expect_runs_out(ama: Player, height: Str, liters: Str, needed: Str) {
  expect ama.advice()
    == "The water runs out {height} up. Seat {needed} where it leaks, and it will climb."
  expect ama.liters().starts_with("{liters} of ")
}

test "the water pot needs two shards before its water climbs" {
  set_time_limit(120s)
  var ama = Player()
  ama.pour()
  expect_runs_out(ama, "3.1 cm", "0.1", "2 shards")
  ama.seat_lowest()
  expect ama.advice()
    == "It’s in! 9 shards to go. 1 leak is left before the water can climb past 3.1 cm."
  ama.pour()
  expect_runs_out(ama, "3.1 cm", "0.1", "1 shard")
  ama.seat_lowest()
  ama.pour()
  expect_runs_out(ama, "3.7 cm", "0.2", "2 shards")
}

test "a shard that isn't a leak goes in, and leaves both leaks" {
  set_time_limit(120s)
  var ama = Player()
  ama.pour()
  ama.seat(7)  // Its place ends one row above the water.
  expect ama.advice()
    == "It’s in! 9 shards to go. 2 leaks are left before the water can climb past 3.1 cm."
}

test "two leaks that lie side by side are both counted" {
  set_time_limit(120s)
  var ama = Player()
  ama.choose(:wine)
  for needed in ["3 shards", "2 shards", "1 shard"] {
    ama.pour()
    expect_runs_out(ama, "5.4 cm", "0.4", needed)
    ama.seat_lowest()
  }

  ama.pour()
  expect_runs_out(ama, "6.2 cm", "0.5", "1 shard")
}

test "the height and the shards needed are the same after a reload" {
  set_time_limit(180s)
  var ama = Player()
  ama.choose(:wisdom)
  for _ in 0..8 { ama.seat_lowest() }
  ama.pour()
  expect_runs_out(ama, "10.8 cm", "4.3", "4 shards")
  ama.tab.reload()
  expect_runs_out(ama, "10.8 cm", "4.3", "4 shards")
}

fn pour_and_face(edit ama: Player, column: F64) {
  ama.pour(watching: 1500ms)
  ama.turn_to(column)
  wait(750ms)
}

// A stream is a few pixels wide, so this looks along a short line across the front of the pot.
fn stream_crosses(ama: Player, y: F64) -> Bool {
  middle = ama.stage().base.x
  offsets = [0.0, -2.0, 2.0, -4.0, 4.0, -6.0, 6.0, -8.0, 8.0, -10.0, 10.0]
  offsets.any(offset => ama.sees_water_at(Point { x: middle + offset, y }))
}

// Looks under the foot of the water pot.
fn has_stream_near(edit ama: Player, column: F64) -> Bool {
  pour_and_face(edit ama, column)
  stream_crosses(ama, ama.front_of(13.0).y + 30.0 * ama.stage().scale)
}

test "each of the water pot's two leaks has a stream until it's mended" {
  set_time_limit(120s)
  var ama = Player()
  expect has_stream_near(edit ama, 59.5)
  expect has_stream_near(edit ama, 95.0)
  ama.seat_lowest()
  expect not has_stream_near(edit ama, 59.5)
  expect has_stream_near(edit ama, 95.0)
}

test "a stream from the shoulder runs down the outside of the pot" {
  set_time_limit(120s)
  var ama = Player()
  ama.resume(:wisdom, 22)
  pour_and_face(edit ama, 84.5)
  wait(2500ms)
  for row in 14..40 by 2 { expect stream_crosses(ama, ama.front_of(F64(row)).y) }
}
