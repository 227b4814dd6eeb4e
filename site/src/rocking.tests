import test_tabs { wait }
import ./play/mender { lowest_shard }
import ./player { Player }
import ./render/space { Point }

with test_tabs

// How far above a point on the held shard its clay ends. Only the ghost is behind it there.
fn clay_above(ama: Player, start: Point) -> Int {
  List
    .filled_by(127, up => F64(up))
    .partition_point(up => { ama.color_at(Point { ..start, y: start.y - up }).a == 255 })
}

// How many pixels the top of the shard that's laid on this row moves through, in under a second.
fn travel_at(ama: Player, row: F64) -> Int {
  wait(1500ms)
  middle = ama.front_of(row)
  ama.tab.set_frame_rate(10)
  tops = List
    .filled_by(8, _ => {
      wait(100ms)
      clay_above(ama, middle)
    })
    .sorted()

  ama.tab.set_frame_rate(4)
  expect 0 < tops[0] and tops[7] < 127
  tops[7] - tops[0]
}

// The rocking is a clue, so a player who has asked for less motion still gets it.
test "a shard is seen to rock just off its height, more when it's further off, and not at it" {
  set_time_limit(300s)
  ama = Player(width: 1280, height: 800)
  ama.tab.set_reduced_motion(each(false, true))
  ama.tab.reload()
  wait(2s)
  ama.tab.click("Ask Anansi")
  for _ in 0..ama.twin.twists[lowest_shard(ama.twin)] { ama.tab.press("q") }
  expect ama.twin.models[lowest_shard(ama.twin)].middle.row == 22.0

  ama.drag(ama.front_of(30.0), ama.front_of(36.0))
  expect travel_at(ama, 36.0) >= 8
  ama.drag(ama.front_of(36.0), ama.front_of(25.0))
  expect 2 <= travel_at(ama, 25.0) < 8
  ama.tab.press("down")
  expect travel_at(ama, 22.0) == 0
}
