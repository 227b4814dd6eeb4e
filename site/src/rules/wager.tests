fn wager_of(pot: Pot, entries: [Entry]) -> Wager {
  var wager = Wager(pot)
  for entry in entries { wager.enter(entry) }
  wager
}

test "each pot has its stake, and each entry counts once" {
  expect Pot.all.map(pot => Wager(pot).threads()) == [3, 4, 5]
  (entry, left) = each(
    (Entry.right_call(1), 4),
    (Entry.wrong_call(1), 3),
    (Entry.failed_press(1), 3),
    (Entry.favor(1), 2),
    (Entry.first_proverb, 5),
    (Entry.second_proverb, 5),
  )
  expect wager_of(:wine, [entry, entry]).threads() == left
}

test "a wager is on with no threads, and a cost that's more than is left loses it for good" {
  var wager = wager_of(:water, [:favor(1), :wrong_call(2), :right_call(3)])
  expect wager.threads() == 0 and not wager.is_lost()
  wager.enter(:first_proverb)
  wager.enter(:favor(4))
  wager.enter(:second_proverb)
  wager.enter(:wrong_call(5))
  expect wager.ledger.lost_by == some(:favor(4)) and wager.threads() == 1
}

test "two presses that are given the same stamp are both paid for" {
  var wager = Wager(:water)
  for _ in 0..2 { wager.enter(wager.new_press(7)) }
  expect wager.threads() == 1
}

test "two wagers that take each other in share what they both have, and add up the rest" {
  var one = wager_of(:wisdom, [:favor(1), :first_proverb, :failed_press(8)])
  var other = wager_of(:wisdom, [:first_proverb, :favor(1), :failed_press(9)])
  one.take_in(other.ledger)
  other.take_in(one.ledger)
  expect one.threads() == 2 and other.threads() == 2
}

test "a loss spreads even to a wager that could have paid, and no thread revives it" {
  var lost = wager_of(:water, [:favor(1), :favor(2)]), rich = wager_of(:water, [:first_proverb])
  if each(false, true) { lost.take_in(rich.ledger) }
  rich.take_in(lost.ledger)
  expect lost.is_lost() and rich.ledger.lost_by == some(:favor(2))
}

test "any wager comes back from its ledger" (pot: Pot, entries: List<Entry>) {
  wager = wager_of(pot, entries)
  var back = Wager(pot)
  back.take_in(json.decode<Ledger>(json.encode(wager.ledger)))
  expect back == wager
}
