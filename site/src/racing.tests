// Two windows that save at once. Each is in a browser of its own, and the test carries their writes
// across late, as a real browser does. Where both have written a key, the later write stands.
import random
import test_tabs { css, role, wait }
import ./play/mender { lowest_shard }
import ./play/play { Play }
import ./player { Player }
import ./rules/pots { Pot }

with test_tabs

type Store = Map<Text, Text>

fn store_of(player: Player) -> Store {
  Map.of(player.tab.stored_keys(:local), name => (name, player.tab.stored(:local, name) else ""))
}

// Takes in both windows' writes since they last agreed, and gives each what it lacks.
fn exchange(players: [Player], edit agreed: Store) {
  (earlier, stores) = (copy agreed, players.map(store_of))
  for store in stores {
    for name, text in store {
      if earlier.get(name) != text { agreed[name] = text }
    }

    agreed.retain((name, _) => store.has(name) or not earlier.has(name))
  }

  for i, player in players {
    for name, text in agreed {
      if stores[i].get(name) != text { player.tab.store(:local, name, text) }
    }

    for name, _ in stores[i] {
      if not agreed.has(name) { player.tab.store(:local, name, none) }
    }
  }
}

type Deed = pour | ask | seat | start_over | break_again | take_wager

fn act(player: Player, pot: Pot, deed: Deed) {
  tab = player.tab
  tab.click(pot.title)
  match deed {
    :pour => tab.press("p")
    :ask => tab.press("h")
    :seat => {
      game = player.saved().resume(pot)
      shard = lowest_shard(game)
      steps = ((game.models[shard].middle.row - 30.0) / 3.0).round().to_int_clamped()
      tab.press("h")
      for _ in 0..game.twists[shard] { tab.press("q") }
      for _ in 0..steps.abs() {
        tab.press(if steps > 0 { "up" } else { "down" })
      }

      tab.press("s")
      expect player.saved().resume(pot).mend.seated[shard]
    }
    :start_over => tab.click("Start over")
    :break_again => tab.click(role(:button, "Break it again"))
    :take_wager => tab.click("Take the wager")
  }

  if tab.count(css("dialog")) > 0 { tab.click(css("dialog .danger")) }
}

// Only a new break may undo a new break. That or starting over may undo any other work.
table may_undo(theirs: Deed, mine: Deed) -> Bool {
  :break_again or :take_wager | _                      => true
  :start_over                 | :pour or :ask or :seat => true
  _                           | _                      => false
}

fn expect_kept(work: Play, later: Play) {
  expect (later.seed, later.attempt) == (work.seed, work.attempt)
  expect work.scattered.all(shard => later.mend.seated[shard] or not work.mend.seated[shard])
  expect later.mend.water >= work.mend.water
  expect (later.wager is none) == (work.wager is none)
  if (work.wager, later.wager) is (some(before), some(after)) {
    expect after.is_lost() or after.ledger.has_all_of(before.ledger)
  }
}

fn shown_in(player: Player) -> List<Text> {
  player.tab.texts(css(".threads, .segmented [aria-pressed=true]")) + [player.liters()]
}

test "whatever two windows do at once, each one's work lasts, and they end with the same pots" {
  set_time_limit(300s)
  players = ["a", "b"].map(name => Player(width: 568, height: 320, browser: name))
  pots = each([Pot.water, :water], [Pot.water, :wine])
  var rng = random.new(each(0..2)), agreed = Store()
  for _ in 0..12 {
    deeds = List.filled_by(2, _ => Deed.all[rng.below(Deed.all.size)])
    for i, player in players { act(player, pots[i], deeds[i]) }
    wait(500ms)
    work = List.filled_by(2, i => players[i].saved().resume(pots[i]))
    exchange(players, edit agreed)
    for i, pot in pots {
      [here, there] = players.map(player => player.saved().resume(pot)) else panic("there are two")
      expect (here.seed, here.attempt) == (there.seed, there.attempt)
      if pots[1 - i] != pot or not may_undo(deeds[1 - i], deeds[i]) { expect_kept(work[i], here) }
    }
  }

  wait(3s)
  exchange(players, edit agreed)
  for pot in pots {
    for player in players { player.tab.click(pot.title) }
    expect shown_in(players[0]) == shown_in(players[1])
  }

  shown = shown_in(players[0])
  players[0].tab.reload()
  expect shown_in(players[0]) == shown
}
