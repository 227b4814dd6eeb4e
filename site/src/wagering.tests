import test_tabs { TestColor, css, wait }
import ./play/mender { lowest_shard }
import ./player { Player }

with test_tabs

test "a wager begins unasked, and a shard waits for its call however it's taken" {
  set_time_limit(120s)
  var ama = Player()
  expect ama.threads() == ""
  ama.take_wager()
  expect ama.threads() == "3 threads" and ama.twin.mend.loose_count() == 10
  for way in 0..3 {
    match way {
      0 => ama.drag(ama.bed_of(1), ama.front_of(30.0))
      1 => ama.tap(1)
      else => ama.tab.click("Next shard")
    }

    ama.tab.press("s")
    expect ama.tab.texts(css(".calls button"))
      == ["Low under 14.6 cm", "Middle 14.6 to 24.6 cm", "High over 24.6 cm"]
    expect ama.tab.count(css(".calipers")) == 0 and ama.tab.is_disabled("Press in")
    ama.tab.click("Put down")
    expect ama.threads() == "3 threads" and ama.tab.count(css(".calls")) == 0
  }
}

test "a wrong call costs a thread, and neither a reload nor another pot undoes it" {
  set_time_limit(120s)
  var ama = Player()
  ama.resume_wager(:water)
  ama.call(5, is_right: false)
  expect ama.news() == "A wrong call cost 1 thread. It’s Low or Middle."
  expect ama.threads() == "2 threads" and ama.advice() == "It rocks."
  ama.tab.click("Put down")
  if each(false, true) {
    ama.tab.reload()
  } else {
    for pot in ["Palm-wine jar", "Water pot"] { ama.tab.click(pot) }
  }

  ama.tap(5)
  expect ama.threads() == "2 threads" and ama.advice() == "It rocks."
  expect ama.tab.texts(css(".calipers dt")) == ["Shard"]
}

test "each call's key names its own zone" {
  set_time_limit(120s)
  var ama = Player()
  ama.resume_wager(:water)
  for (shard, key, zone) in [(4, "1", "Low"), (6, "2", "Middle"), (1, "3", "High")] {
    ama.tap(shard)
    ama.tab.press(key)
    expect ama.news() == "A right call! It’s {zone}." and ama.threads() == "3 threads"
  }
}

test "letting go presses nothing in, and the advice doesn't tell a shard's place from another" {
  set_time_limit(120s)
  var ama = Player()
  ama.resume_wager(:wine)
  shard = lowest_shard(ama.twin)
  ama.call(shard)
  ama.tab.click("Put down")
  ama.turn_to(ama.twin.models[shard].middle.column + 60.0)
  ama.bring(shard)
  look = ama.tab.attribute(css(".advice"), "class")
  expect ama.advice() == "It lies still." and ama.threads() == "4 threads"
  for _ in 0..2 { ama.tab.click("Press in") }
  expect ama.threads() == "3 threads"
  ama.tab.click("Turn the pot right")
  ama.twin.turn_pot(5.0)
  ama.tab.click("Press in")
  expect ama.threads() == "2 threads"

  ama.face(shard)
  wait(1s)
  ama.drag(ama.place_of(shard), ama.place_of(shard))
  ama.hold(ama.place_of(shard), ama.front_of(45.0))
  ama.point_at(ama.place_of(shard))
  ama.tab.pointer_up()
  expect ama.advice() == "It lies still." and ama.tab.attribute(css(".advice"), "class") == look
  ama.tab.click("Press in")
  expect ama.advice().ends_with(" 15 shards to go.") and ama.threads() == "2 threads"
}

test "asking Anansi costs what its button says, and a wager that it loses goes on as a mend" {
  set_time_limit(180s)
  var ama = Player()
  ama.resume_wager(:wisdom)
  for left in ["3 threads", "1 thread"] {
    for price in ["for 2 threads", "free again"] {
      ama.tab.click("Ask Anansi {price}")
      expect ama.threads() == left and ama.advice().starts_with("It ")
      ama.tab.click("Put down")
    }

    ama.twin.hint()
    ama.press_in(lowest_shard(ama.twin))
  }

  ama.tab.click("Ask Anansi for 2 threads")
  expect ama.threads() == "Wager lost"
  expect ama.news() == "Asking Anansi cost 2 threads, and you had 1."
  expect ama.advice().starts_with("It rocks. ") and ama.tab.count(css(".calipers dt")) == 2
  ama.tab.reload()
  expect ama.threads() == "Wager lost" and ama.advice().ends_with(" 22 shards to go.")
  ama.twin = ama.saved().resume(:wisdom)
  ama.seat_lowest()
  expect ama.advice().ends_with(" 21 shards to go.")
}

test "a mend that was saved before there were wagers plays as it did" {
  set_time_limit(120s)
  var ama = Player()
  older = `{"chosen":"water","repairs":{"water":{"seed":1,"seated":[4,8],"water":1400}}}`
  ama.tab.store(:local, "shelf", older)
  ama.tab.reload()
  ama.twin.replay([4, 8], 1400)
  expect ama.threads() == "" and ama.liters() == "0.2 of 13.4 liters"
  ama.seat_lowest()
  expect ama.advice().starts_with("It’s in! 7 shards to go.")
}

test "once a shard is called, a new break is asked about, and only the wager's button gives a wager" {
  set_time_limit(120s)
  var ama = Player()
  ama.resume_wager(:water)
  ama.call(5, is_right: false)
  (button, after) = each(("Break it again", ""), ("Take the wager", "3 threads"))
  before = ama.saved()
  ama.tab.click(button)
  ama.tab.click("Cancel")
  expect ama.saved() == before and ama.threads() == "2 threads" and ama.advice() == "It rocks."
  ama.tab.click(button)
  ama.tab.click("Drop it")
  expect ama.threads() == after
}

test "the two marks are drawn under rows 30 and 45, until the wager is lost" {
  set_time_limit(120s)
  var ama = Player(width: 1280, height: 800)
  ama.resume_wager(:water)
  rows = List.filled_by(40, i => F64(15 + i))
  silk = TestColor { r: 255, g: 233, b: 187, a: 255 }
  expect rows.filter(row => ama.color_at(ama.front_of(row)) == silk) == [30.0, 45.0]
  for shard in 1..=4 { ama.call(shard, is_right: false) }
  ama.tab.click("Put down")
  wait(1s)
  expect [30.0, 45.0].all(row => ama.color_at(ama.front_of(row)) != silk)
}

fn colors_across(ama: Player, canvas: Str) -> List<TestColor> {
  wait(2s)
  box = ama.tab.bounding_box(css(canvas))
  List.filled_by(
    24,
    i => ama.tab.color_at(css(canvas), box.width * (0.4 + F64(i) / 70.0), box.height / 2.0),
  )
}

test "a waiting shard can be turned over, and is marked on the cut pot only once it's called" {
  set_time_limit(120s)
  var ama = Player()
  ama.resume_wager(:water)
  bare = colors_across(ama, "#section")
  ama.tap(5)
  painted = colors_across(ama, "#close-up")
  ama.tab.point_at(css("#close-up"), 40.0, 40.0)
  ama.tab.pointer_down()
  ama.tab.point_at(css("#close-up"), 200.0, 90.0)
  ama.tab.pointer_up()
  dragged = colors_across(ama, "#close-up")
  ama.tab.press_in(css("#close-up"), "down")
  expect painted != dragged and colors_across(ama, "#close-up") != dragged
  expect colors_across(ama, "#section") == bare
  ama.tab.press("2")
  expect colors_across(ama, "#section") != bare
}

test "the help explains the wager, and no key makes a call while it's open" {
  set_time_limit(120s)
  var ama = Player()
  ama.resume_wager(:water)
  ama.tap(1)
  ama.tab.click("How to mend")
  expect ama.tab.has_text(css(".help"), "A wrong call costs 1 thread.")
  ama.tab.press("1")
  ama.tab.click("Back to the pot")
  expect ama.threads() == "3 threads" and ama.tab.count(css(".calls")) == 1
}

test "a wager survives being played at random" {
  set_time_limit(180s)
  var ama = Player()
  ama.resume_wager(:water)
  ama.tab.press("n")
  ama.tab.run_random_steps(40)
}

test "on a phone, a finger takes a shard and calls it" {
  set_time_limit(120s)
  var ama = Player(width: 360, height: 740)
  ama.resume_wager(:water)
  (bed, ghost) = (ama.bed_of(4), ama.front_of(22.0))
  ama.tab.finger_down(css("#stage"), bed.x, bed.y)
  if each(false, true) { ama.tab.finger_move(css("#stage"), ghost.x, ghost.y) }
  ama.tab.finger_up()
  expect ama.advice() == "Call its height: Low, Middle or High."
  ama.tab.tap("Low under 14.6 cm")
  expect ama.news() == "A right call! It’s Low." and ama.advice() == "It rocks."
}
