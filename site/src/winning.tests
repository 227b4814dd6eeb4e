import test_tabs { css, wait }
import ./play/mender { lowest_shard, mend_to, miscall }
import ./player { Player }

with test_tabs

fn best_scores(ama: Player) -> List<Text> {
  ama.tab.texts(css(".segmented button", showing: "Best"))
}

test "a wager that's down to no threads earns each proverb's once, and is won with what's left" {
  set_time_limit(300s)
  var ama = Player()
  ama.resume_wager(:water)
  for shard in 1..=3 { ama.call(shard, is_right: false) }
  expect ama.threads() == "0 threads"
  for _ in 0..6 { ama.press_in(lowest_shard(ama.twin)) }
  expect ama.twin.mend.lowest_hole()?.row == 29
  for reloads in [false, false, true] {
    if reloads { ama.tab.reload() }
    ama.pour(watching: 3s)
    expect ama.threads() == "1 thread" and best_scores(ama) == []
  }

  for _ in 0..4 { ama.press_in(lowest_shard(ama.twin)) }
  ama.pour(watching: 4s)
  expect ama.threads() == "Wager won" and ama.news().ends_with("You score 2.")
  expect best_scores(ama) == ["Water pot Best: 2"]
}

// Takes a wager, has another tab mend it with so many wrong calls, and fills it.
fn play_wager(edit ama: Player, mistakes: Int) {
  ama.take_wager(is_asked: ama.twin.is_begun())
  for shard in 1..=mistakes { miscall(edit ama.twin, shard) }
  mend_to(edit ama.twin, 60)
  ama.save_elsewhere(ama.twin)
  ama.pour(watching: 6s)
}

test "a best score gives way only to a higher one, and outlasts a new break and a reload" {
  set_time_limit(300s)
  var ama = Player()
  for (mistakes, score, best) in [(3, 2, 2), (0, 5, 5), (1, 4, 5)] {
    play_wager(edit ama, mistakes)
    expect ama.news().ends_with("You score {score}.")
    expect best_scores(ama) == ["Water pot Best: {best}"]
  }

  ama.tab.click("Break it again")
  ama.tab.click("Drop it")
  ama.tab.reload()
  expect ama.threads() == "" and best_scores(ama) == ["Water pot Best: 5"]
}

test "a lost wager can be filled, for no win and no score, and playing again is an ordinary mend" {
  set_time_limit(180s)
  var ama = Player()
  ama.choose(:wisdom)
  play_wager(edit ama, 6)
  expect ama.advice().starts_with("It holds to the rim.")
  expect ama.threads() == "Wager lost" and best_scores(ama) == []
  ama.tab.click("Play again")
  ama.tab.click("Drop it")
  expect ama.threads() == ""
}

// How many strands are whole and how many are cut, and any change that's being shown.
fn tally(ama: Player) -> (Int, Int, List<Text>) {
  (
    ama.tab.count(css(".strands :not(.cut)")),
    ama.tab.count(css(".strands .cut")),
    ama.tab.texts(css(".change")),
  )
}

test "each thread is seen to go or come, but not again after a reload" {
  set_time_limit(180s)
  var ama = Player()
  ama.resume_wager(:water, row: 20)
  expect tally(ama) == (3, 0, [])
  ama.tab.press("h")
  expect tally(ama) == (1, 2, ["−2"])
  ama.pour(watching: 2500ms)
  expect tally(ama) == (2, 2, ["+1"]) and ama.news() == "The first proverb earned 1 thread."
  wait(2s)
  expect tally(ama) == (2, 2, [])
  ama.call(1, is_right: false)
  ama.tab.reload()
  expect tally(ama) == (1, 3, [])
  for shard in [2, 3] { ama.call(shard, is_right: false) }
  expect tally(ama).0 == 0 and ama.tab.count(css(".silk.lost")) == 1
}

test "starting over ends a wager that's on, won or lost, and filling it again scores nothing" {
  set_time_limit(300s)
  var ama = Player()
  (mistakes, standing, best) =
    each((1, "2 threads", ""), (3, "Wager won", "Water pot Best: 2"), (4, "Wager lost", ""))
  if standing == "Wager won" {
    play_wager(edit ama, mistakes)
  } else {
    ama.resume_wager(:water)
    for shard in 1..=mistakes { ama.call(shard, is_right: false) }
  }

  before = ama.saved()
  ama.tab.click("Start over")
  expect ama.tab.has_text(css("dialog"), "This ends the wager.") == (standing == "2 threads")
  ama.tab.click("Cancel")
  expect ama.threads() == standing and ama.saved() == before
  ama.start_over()
  expect ama.threads() == ""
  ama.tab.reload()
  while not ama.twin.mend.is_whole() { ama.seat_lowest() }
  ama.pour(watching: 6s)
  expect ama.advice().starts_with("It holds to the rim.")
  expect ama.threads() == "" and best_scores(ama).join("") == best
}
