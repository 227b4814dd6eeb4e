import test_tabs { css, wait }
import ./play/mender { lowest_shard }
import ./player { Player }

with test_tabs

test "a whole pot fills to the rim, leads on to the next, and is still full later" {
  set_time_limit(180s)
  var ama = Player()
  for _ in 0..10 { ama.seat_lowest() }
  expect ama.advice()
    == "It’s in! The pot is whole, with 0 shards to go. Pour, and see if it holds."
  expect ama.tab.is_disabled("Next shard") and ama.tab.count(css(".regained")) == 0
  ama.pour()
  expect ama.liters() == "13.4 of 13.4 liters"
  expect ama.advice().starts_with("It holds to the rim.") and ama.tab.count(css(".regained")) == 3

  ama.tab.click("Next pot")
  ama.tab.reload()
  expect ama.tab.attribute("Palm-wine jar", "aria-pressed") == "true"
  expect ama.tab.count(css(".regained")) == 0
  ama.tab.click("Water pot")
  expect ama.liters() == "13.4 of 13.4 liters"
}

test "a full jar leads on to the Pot of wisdom, and is still full when the player goes back" {
  set_time_limit(120s)
  var ama = Player()
  ama.resume(:wine, 16, water: 6000)
  ama.tab.click("Next pot")
  expect ama.tab.texts(css("[aria-pressed=true]")) == ["Pot of wisdom"]
  ama.tab.click("Palm-wine jar")
  expect ama.liters() == "11.1 of 11.1 liters"
}

test "a mend is only broken again if the player agrees" {
  set_time_limit(120s)
  var ama = Player()
  ama.seat_lowest()
  ama.tab.click("Break it again")
  ama.tab.click("Cancel")
  ama.tab.reload()
  expect ama.advice().ends_with(" 9 shards to go.")
  ama.tab.click("Break it again")
  ama.tab.click("Drop it")
  ama.tab.reload()
  expect ama.advice().starts_with("Anansi’s pot has fallen")
}

test "the last pot, once it's full, is only played again if the player agrees" {
  set_time_limit(120s)
  var ama = Player()
  ama.resume(:wisdom, 24, water: 6000)
  ama.tab.click("Play again")
  expect ama.tab.count(css(".regained")) == 3
  ama.tab.click("Cancel")
  ama.tab.reload()
  expect ama.advice().starts_with("It holds to the rim.")
  ama.tab.click("Play again")
  ama.tab.click("Drop it")
  expect ama.advice().starts_with("Anansi’s pot has fallen")
}

test "each drop breaks the pot in a new way" {
  set_time_limit(120s)
  ama = Player()
  seeds = List.filled_by(3, _ => {
    ama.tab.click("Break it again")
    ama.saved().resume(:water).seed
  })

  expect Set.of(seeds).size == 3
}

test "changing pots empties the hand and stops the water" {
  set_time_limit(120s)
  ama = Player()
  ama.tab.click("Pot of wisdom")
  for key in ["n", "n", "p"] { ama.tab.press(key) }
  ama.tab.click("Water pot")
  wait(3s)
  expect ama.tab.is_disabled("Put down") and ama.liters() == "0.0 of 13.4 liters"
}

test "water that's still climbing stays in the pot when the player leaves, and so does its proverb" {
  set_time_limit(120s)
  var ama = Player()
  ama.resume(:water, 10)
  ama.pour(watching: 2s)
  liters = ama.liters()
  expect ama.advice() == "The water climbs…" and ama.tab.count(css(".regained")) == 1
  if each(false, true) {
    ama.tab.reload()
  } else {
    for pot in ["Palm-wine jar", "Water pot"] { ama.tab.click(pot) }
  }

  expect ama.liters() == liters and ama.tab.count(css(".regained")) == 1
}

test "pouring in one tab doesn't lose a shard that was seated in another" {
  set_time_limit(120s)
  var kofi = Player(), ama = Player()
  ama.seat_lowest()
  kofi.pour()
  ama.tab.reload()
  wait(1s)
  expect ama.color_at(ama.bed_of(lowest_shard(kofi.twin))).a == 0
  expect ama.liters() == kofi.liters()
}

test "the sound stays off after a reload" {
  set_time_limit(120s)
  tab = Player().tab
  tab.click("Turn sound off")
  tab.reload()
  tab.click("Turn sound on")
  expect tab.is_visible("Turn sound off")
}

test "a save from when all tabs shared one key opens with all that it has, and is built on" {
  set_time_limit(120s)
  var ama = Player()
  water = `"water":{"seed":1,"attempt":2,"seated":[4,8],"water":1400}`
  wine = `"wine":{"seed":77,"wager":{"entries":[{"favor":3}]}}`
  older = `{"chosen":"water","repairs":{` + "{water},{wine}" + `},"scores":{"wisdom":4}}`
  ama.tab.store(:local, "shelf", older, is_heard: false)
  ama.tab.reload()
  ama.twin.replay([4, 8], 1400)
  ama.seat_lowest()
  expect ama.advice().starts_with("It’s in! 7 shards to go.")
  ama.tab.reload()
  expect ama.saved().resume(:water).mend == ama.twin.mend
  expect ama.liters() == "0.2 of 13.4 liters"
  expect ama.tab.texts(css(".segmented button", showing: "Best")) == ["Pot of wisdom Best: 4"]
  ama.tab.click("Palm-wine jar")
  expect ama.threads() == "2 threads" and ama.saved().resume(:wine).seed == 77
  ama.start_over()
  ama.tab.reload()
  expect ama.threads() == "" and ama.tab.stored(:local, "shelf") == older
}

test "saving leaves one copy however long it goes on, and leaves alone one that it can't read" {
  set_time_limit(120s)
  var ama = Player()
  ama.resume(:water, 10)
  ama.tab.store(:local, "shelf/torn", `{"repairs":`)
  ama.pour(watching: 3s)
  expect ama.copies().size == 2 and ama.copies().has("shelf/torn")
}

const warning = "Your changes couldn't be saved on this device."

test "a save that fails is reported and loses nothing, and the next one that works has it all" {
  set_time_limit(120s)
  var ama = Player()
  ama.resume(:water, 3)
  before = ama.saved()
  ama.tab.set_storage_full(true)
  ama.seat_lowest()
  expect ama.tab.is_visible(warning) and ama.saved() == before
  if each(false, true) {
    ama.tab.click("Dismiss")
    expect not ama.tab.is_visible(warning)
  }

  ama.tab.set_storage_full(false)
  ama.tab.click("Palm-wine jar")
  expect not ama.tab.is_visible(warning) and ama.saved().resume(:water).mend.loose_count() == 6
}

test "a warning that's dismissed stays away, until a save has worked and another has failed" {
  set_time_limit(120s)
  tab = Player().tab
  tab.set_storage_full(true)
  tab.click("Palm-wine jar")
  expect tab.is_visible(warning)
  tab.click("Dismiss")
  tab.click("Water pot")
  expect not tab.is_visible(warning)
  tab.set_storage_full(false)
  tab.click("Palm-wine jar")
  expect not tab.is_visible(warning)
  tab.set_storage_full(true)
  tab.click("Water pot")
  expect tab.is_visible(warning)
}
