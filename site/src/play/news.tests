import json
import ./mender { lay, mend_to, miscall, spill, wager_on }
import ./shelf { Shelf }

fn news(game: Play) -> Text { news_of(game, game.wager else panic("no wager")) }

// Shard 4 has 424 patches in Low and 13 in Middle. Shard 5 has 311 and 394, and 6 in High.
test "a call is answered with the right zones, until another shard is taken" {
  var game = wager_on(:water)
  lay(edit game, 4)
  expect news(game) == "A right call! It’s Low."
  miscall(edit game, 5)
  expect news(game) == "A wrong call cost 1 thread. It’s Low or Middle."
  game.pick_up(4)
  expect news(game) == "A wrong call cost 1 thread."
  game.pick_up(1)
  expect news(game) == "A wrong call costs 1 thread. Putting it down is free."
}

test "each cost is named as it's paid, and so is the one that loses the wager" {
  var game = wager_on(:water)
  game.hint()
  expect news(game) == "Asking Anansi cost 2 threads."
  _ = game.press()
  expect news(game) == "A failed press cost 1 thread."
  game.spin(1)
  if each(false, true) {
    _ = game.press()
    expect news(game) == "A failed press cost 1 thread, and you had 0."
  } else {
    miscall(edit game, 5)
    expect news(game) == "A wrong call cost 1 thread, and you had 0. It’s Low or Middle."
  }
}

test "each thread that's earned is named, and then the score" {
  var game = wager_on(:water)
  for (row, words) in [
    (20, "The first proverb earned 1 thread."),
    (40, "The second proverb earned 1 thread."),
    (60, "Full, with 5 threads to spare. You score 5."),
  ] {
    mend_to(edit game, row)
    spill(edit game)
    expect news(game) == words
  }
}

test "a forged ledger can be read out, and counts nothing twice" {
  forged = `{"repairs": {"water": {"seed": 1, "wager": {"entries": ["first_proverb", "first_proverb", {"wrong_call": 99}]}}}}`
  game = json.decode<Shelf>(forged).resume(:water)
  expect news(game).ends_with("not from this pot.") and game.wager.map(it => it.threads()) == 3
}
