// Starting over with the same shards.
import test_tabs { TestColor, css, wait }
import ./play/play { Play }
import ./player { Player }
import ./render/space { Point }

with test_tabs

// Once all is still, the colors on each shard's bed and up the front of the pot.
fn picture(ama: Player) -> List<TestColor> {
  wait(3s)
  beds = ama.stage().beds.flat_map(bed => [bed, Point { x: bed.x + 9.0, y: bed.y - 6.0 }])
  wall = List.filled_by(12, i => ama.front_of(12.0 + F64(i)))
  (beds + wall).map(point => ama.color_at(point))
}

fn shards_on_ground(ama: Player) -> Int {
  wait(3s)
  ama.stage().beds.count(bed => ama.color_at(bed).a == 255)
}

fn mend_six_and_pour(edit ama: Player) {
  for _ in 0..6 { ama.seat_lowest() }
  ama.pour(watching: 3s)
  expect ama.advice().starts_with("The water runs out 13.8 cm up.")
  expect ama.tab.count(css(".regained")) == 1
  expect ama.tab.has_text(css(".recital"), "who fetches the water")
}

test "a mend that's started over lies as it did at first, and mends and pours as it did before" {
  set_time_limit(300s)
  var ama = Player()
  first = picture(ama)
  mend_six_and_pour(edit ama)
  expect picture(ama) != first
  ama.start_over()
  expect picture(ama) == first and shards_on_ground(ama) == 10
  expect ama.liters() == "0.0 of 13.4 liters"
  expect ama.tab.count(css(".proverbs li"), showing: "A proverb waits") == 3
  ama.pour(watching: 2s)
  expect ama.advice().starts_with("The water runs out 3.1 cm up. Seat 2 shards ")

  // The pour has turned the pot.
  mend_six_and_pour(edit ama)
  (water, saved) = (ama.liters(), ama.saved())
  ama.tab.click("Start over")
  expect ama.tab.is_visible("The shards will be the same, and your mending will be lost.")
  ama.tab.click("Cancel")
  expect shards_on_ground(ama) == 4 and ama.liters() == water and ama.saved() == saved
  expect ama.tab.count(css(".regained")) == 1

  ama.start_over()
  ama.seat_lowest()
  ama.tab.reload()
  expect shards_on_ground(ama) == 9 and ama.liters() == "0.0 of 13.4 liters"
  ama.start_over()
  ama.tab.reload()
  expect picture(ama) == first
}

test "with no shard seated, starting over asks nothing, empties the hand and stops the water" {
  set_time_limit(120s)
  var ama = Player()
  first = picture(ama)
  for key in ["n", "e", "left", "left"] { ama.tab.press(key) }
  ama.pour(watching: 1s)
  expect ama.liters() != "0.0 of 13.4 liters"
  ama.start_over(is_asked: false)
  expect ama.tab.count(css("dialog")) == 0 and ama.tab.is_disabled("Put down")
  wait(5s)
  expect ama.liters() == "0.0 of 13.4 liters" and picture(ama) == first
}

test "declining with Escape leaves the shard in the hand, and the water running" {
  set_time_limit(120s)
  var ama = Player()
  ama.resume(:water, 6)
  for key in ["n", "p"] { ama.tab.press(key) }
  ama.tab.click("Start over")
  ama.tab.press("escape")
  wait(3s)
  expect ama.tab.count(css("dialog")) == 0 and ama.tab.is_enabled("Put down")
  expect ama.tab.count(css(".regained")) == 1
}

fn mend_and_fill(edit ama: Player) {
  while not ama.twin.mend.is_whole() { ama.seat_lowest() }
  ama.pour(watching: 6s)
  expect ama.advice().starts_with("It holds to the rim.")
}

test "a later break that's full starts over with its own shards, and can be filled again" {
  set_time_limit(300s)
  var ama = Player()
  ama.choose(:wine)
  first_break = picture(ama)
  ama.tab.click("Break it again")
  ama.twin = ama.saved().resume(:wine)
  new_break = picture(ama)
  mend_and_fill(edit ama)
  ama.start_over()
  expect picture(ama) == new_break and new_break != first_break
  mend_and_fill(edit ama)
}

test "starting one pot over leaves another's shards and water" {
  set_time_limit(180s)
  var ama = Player()
  ama.choose(:wisdom)
  for _ in 0..2 { ama.seat_lowest() }
  ama.pour(watching: 2s)
  (wisdom, water) = (ama.saved().resume(:wisdom), ama.liters())
  expect wisdom.mend.water > 0 and not water.starts_with("0.0 ")
  ama.choose(:water)
  ama.seat_lowest()
  ama.start_over()
  ama.choose(:wisdom)
  for reloads in [false, true] {
    if reloads { ama.tab.reload() }
    expect shards_on_ground(ama) == 22 and ama.liters() == water
    expect ama.saved().resume(:wisdom) == wisdom
  }
}

// What's shown under the stage in each of the next seconds.
fn recital(ama: Player, seconds: Int) -> List<Text> {
  var each_second = List<Text>()
  for _ in 0..seconds {
    wait(1s)
    each_second.append(ama.tab.texts(css(".recital p")))
  }

  each_second
}

test "starting over ends its pot's proverbs, and each has its full turn when it's regained" {
  set_time_limit(180s)
  var ama = Player()
  ama.resume(:water, 10)
  ama.pour(watching: 5500ms)
  expect ama.tab.count(css(".regained")) == 3 and ama.tab.count(css(".recital p")) == 1
  ama.start_over()
  expect ama.tab.count(css(".recital p")) == 0

  // The first proverb comes back before its old turn would have ended.
  for _ in 0..6 { ama.seat_lowest() }
  ama.pour(watching: 0s)
  expect recital(ama, 16)
    == List.filled(6, "“It is the one who fetches the water who breaks the pot.”")
}

test "starting over leaves another pot's proverbs to take their turns" {
  set_time_limit(180s)
  var ama = Player()
  ama.resume(:wine, 16)
  ama.pour(watching: 5500ms)
  ama.tab.click("Water pot")
  ama.start_over(is_asked: false)
  expect Set.of(recital(ama, 16)).size == 3
}

test "a whole pot's tale gives way to the three clues when it's started over" {
  set_time_limit(120s)
  var ama = Player()
  ama.resume(:water, 10)
  expect ama.tab.texts(css(".inspector h2")) == ["The tale"]
  expect ama.tab.has_text(css(".inspector"), "Ntikuma")
  ama.start_over()
  expect ama.tab.texts(css(".inspector h2")) == ["In your hand"]
  expect ama.tab.texts(css(".inspector strong")) == ["Its bend.", "Its wall.", "Its paint."]
  expect not ama.tab.has_text(css(".inspector"), "Ntikuma")
}

test "the help tells starting over from breaking the pot again" {
  set_time_limit(120s)
  tab = Player().tab
  tab.click("How to mend")
  [step] = tab.texts(css(".help li", showing: "Start over")) else panic("it's in just one step")
  expect step.contains("the same shards") and step.contains("“Break it again”")
}
