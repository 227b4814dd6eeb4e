import test_tabs { css, wait }
import ./play/mender { lowest_shard }
import ./player { Player }

with test_tabs

test "the example in README.md goes as it's shown" {
  set_time_limit(120s)
  ama = Player()
  ama.tab.click("Ask Anansi")
  expect ama.advice() == "It rocks. Its wall is too thick, so it’s from lower down."
  for _ in 0..2 { ama.tab.click("Slide down") }
  expect ama.advice() == "Its curve and its edges agree. Press it in!"
  ama.tab.click("Press in")
  expect ama.advice() == "It’s in! Anansi’s silk holds it fast. 9 shards to go."
  ama.tab.click("Pour water")
  wait(2s)
  expect ama.advice()
    == "The water runs out 3.1 cm up. Seat 1 shard where it leaks, and it will climb."
}

test "a shard that's dragged to its place leaves the ground, and turns ghost into clay" {
  set_time_limit(120s)
  var ama = Player()
  shard = lowest_shard(ama.twin)
  expect ama.color_at(ama.bed_of(shard)).a == 255
  expect 0 < ama.color_at(ama.front_of(28.0)).a < 128
  ama.seat_lowest()
  wait(1s)
  expect ama.advice().ends_with(" 9 shards to go.")
  expect ama.color_at(ama.bed_of(shard)).a == 0 and ama.color_at(ama.front_of(28.0)).a == 255
}

// Whether the picture changes anywhere along a line up the front of the pot.
fn is_moving(ama: Player) -> Bool {
  wait(3s)
  points = List.filled_by(8, i => ama.front_of(22.0 + 2.0 * F64(i)))
  before = points.map(point => ama.color_at(point))
  wait(250ms)
  points.map(point => ama.color_at(point)) != before
}

test "a shard rocks until it's upright at its height, and seats only where its edges match" {
  set_time_limit(120s)
  var ama = Player()
  shard = lowest_shard(ama.twin)
  ama.face(shard)
  ama.tab.click("Turn the pot left")
  ama.drag(ama.bed_of(shard), ama.front_of(ama.twin.models[shard].middle.row + 6.0))
  for _ in 0..ama.twin.twists[shard] { ama.tab.click("Spin left") }
  ama.tab.click("Slide down")
  ama.tab.click("Press in")
  expect ama.advice().ends_with("from lower down.") and is_moving(ama)

  ama.tab.press("down")
  ama.tab.click("Press in")
  expect ama.advice().starts_with("It lies still") and not is_moving(ama)

  ama.tab.press("right")
  ama.tab.scroll_by(css("#stage"), 0.0, 100.0)
  expect ama.advice().ends_with("bands lie level.") and is_moving(ama)
  ama.tab.press("q")
  expect ama.advice().ends_with("Press it in!")
  ama.tab.press("s")
  ama.tab.press("s")
  expect ama.advice().ends_with(" 9 shards to go.")
}

test "a tap lays a shard on the ghost, and dragging it off or Escape puts it back" {
  set_time_limit(120s)
  ama = Player()
  bed = ama.bed_of(1)
  ama.drag(bed, bed)
  expect ama.advice().starts_with("It rocks.")
  ama.drag(ama.front_of(30.0), ama.bed_of(ama.twin.scattered[0]))
  expect ama.tab.is_disabled("Press in")

  ama.hold(bed, ama.front_of(30.0))
  ama.tab.press("escape")
  ama.point_at(ama.front_of(35.0))
  ama.tab.pointer_up()
  wait(1s)
  expect ama.tab.is_disabled("Press in") and ama.color_at(bed).a == 255
}

test "a second finger can't take the shard, and an interrupted touch drops it" {
  set_time_limit(120s)
  ama = Player()
  (first, second) = (ama.bed_of(1), ama.bed_of(2))
  ama.tab.finger_down(css("#stage"), first.x, first.y)
  ama.tab.finger_down(css("#stage"), second.x, second.y, finger: 2)
  ama.tab.finger_up(finger: 2)
  expect ama.advice() == "Carry it to the ghost of the pot."
  ama.tab.cancel_touch()
  expect ama.tab.is_disabled("Put down")

  ama.tab.finger_down(css("#stage"), second.x, second.y)
  ama.tab.finger_up()
  expect ama.advice().starts_with("It rocks.")
}

test "Anansi hands over a shard that needs only spinning and sliding" {
  set_time_limit(120s)
  ama = Player()
  ama.tab.click("Ask Anansi")
  for _ in 0..ama.twin.twists[lowest_shard(ama.twin)] { ama.tab.press("q") }
  for _ in 0..2 { ama.tab.press("down") }
  ama.tab.click("Ask Anansi")
  ama.tab.click("Press in")
  expect ama.advice().ends_with(" 9 shards to go.")

  // The button that was pressed is now disabled, and that mustn't swallow the keys.
  ama.tab.press("n")
  expect ama.tab.is_enabled("Put down")
}

test "the keys do nothing while the help is open" {
  set_time_limit(120s)
  ama = Player()
  ama.tab.click("How to mend")
  ama.tab.press("n")
  ama.tab.click("Back to the pot")
  expect ama.tab.is_disabled("Put down")
}

test "on a phone the stage and its buttons fit the screen, and a shard can be seated" {
  set_time_limit(120s)
  var ama = Player(width: 360, height: 740)
  expect not ama.tab.overflows_horizontally(css("html"))
  pour = ama.tab.bounding_box("Pour water")
  expect pour.y + pour.height <= 740.0
  ama.seat_lowest()
  expect ama.advice().ends_with(" 9 shards to go.")
}

test "a new pot falls before its shards land, unless the player has asked for less motion" {
  set_time_limit(120s)
  ama = Player()
  for is_reduced in [false, true] {
    ama.tab.set_reduced_motion(is_reduced)
    ama.tab.reload()
    wait(500ms)
    expect ama.color_at(ama.bed_of(lowest_shard(ama.twin))).a == (if is_reduced { 255 } else { 0 })
  }
}

test "the page survives being used at random" {
  set_time_limit(180s)
  Player().tab.run_random_steps(40)
}
