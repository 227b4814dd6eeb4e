import test_tabs { css, wait }
import ./play/aim { point_of }
import ./play/mender { lowest_shard }
import ./player { Player }
import ./render/space { Point }
import ./render/surface { Spot }

with test_tabs

fn is_blue(ama: Player, point: Point) -> Bool {
  color = ama.color_at(point)
  color.a == 255 and color.b > color.r + 15
}

// Looks at the wall a little to the left of the stream and the leak.
fn is_wet(ama: Player, row: F64) -> Bool {
  is_blue(ama, point_of(ama.stage(), ama.twin.mend.shape, Spot { row, column: -4.0 }))
}

// The heights and the volumes here were worked out separately, from the pot's outline.
test "the water is drawn at the lowest hole, and the figures say the same" {
  set_time_limit(120s)
  var ama = Player()
  for _ in 0..5 { ama.seat_lowest() }
  expect ama.twin.mend.lowest_hole()?.row == 20
  expect ama.liters() == "0.0 of 13.4 liters" and not is_wet(ama, 19.2)
  expect ama.tab.texts(css(".proverbs li"))
    == ["A proverb waits at the rim.", "A proverb waits at 22.0 cm.", "A proverb waits at 7.3 cm."]

  // Pouring again changes nothing, and doesn't repeat the proverb's notice.
  for notices in [1, 0] {
    ama.pour(watching: 5s)
    expect ama.tab.count(css(".recital p"), showing: "who fetches the water") == notices
    wait(4s)
    expect ama.advice().starts_with("The water runs out 7.3 cm up.")
    expect ama.liters() == "1.4 of 13.4 liters"
    expect is_wet(ama, 19.2) and not is_wet(ama, 20.8)
    expect ama.tab.texts(css(".regained"))
      == ["It is the one who fetches the water who breaks the pot."]
  }
}

test "the pool shows through the ghost, and ends where the far wall is as high as the lowest hole" {
  set_time_limit(120s)
  var ama = Player()
  ama.resume(:water, 5)
  expect ama.twin.mend.lowest_hole()?.row == 20
  ama.pour()

  // This part of the far wall is seen through the leak's place, and is three pixels thick from
  // here.
  edge = point_of(ama.stage(), ama.twin.mend.shape, Spot { row: 20.0, column: 54.0 })
  expect is_blue(ama, Point { ..edge, y: edge.y + 5.0 })
  expect not is_blue(ama, edge)
}

test "water can be poured with a shard on the ghost, which isn't moved from its place" {
  set_time_limit(120s)
  var ama = Player()
  shard = lowest_shard(ama.twin)
  ama.face(shard)
  ama.hold(ama.bed_of(shard), ama.place_of(shard))
  for _ in 0..ama.twin.twists[shard] { ama.tab.press("q") }
  ama.tab.press("p")
  wait(2s)
  expect ama.liters() != "0.0 of 13.4 liters"
  expect ama.advice().ends_with("Press it in!")
}

test "a shard that's put down during a pour leaves the water climbing to its leak" {
  set_time_limit(120s)
  var ama = Player()
  ama.resume(:water, 6)
  ama.tab.click("Next shard")
  ama.pour(watching: 500ms)
  ama.tab.click("Put down")
  expect ama.advice() == "The water climbs…"
  wait(4s)
  expect ama.advice()
    == "The water runs out 13.8 cm up. Seat 1 shard where it leaks, and it will climb."
  expect ama.liters() == "5.3 of 13.4 liters"
}
