// Plays generated wagers in two tabs, beside a plain model of README.md's table of threads.
import ../rules/pots { Pot }
import ../rules/zones { Zone }
import ./mender { lay, lowest_shard, spill, threads_of, through_json, try_to_seat, wager_on }
import ./play { Play }
import ./shelf { Shelf }

type Deed = call(u8, Zone) | fail_press(u8, u8) | ask | seat(u8) | pour | reload
type Deeds = List<(Bool, Deed)> where it.size <= 24

data Tally { threads: Int?, called: List<Int> = [], asked: List<Int> = [], proverbs: Int = 0 }

fn Tally.pay(edit self, cost: Int) {
  threads = @threads else return
  @threads = if cost > threads { none } else { threads - cost }
}

fn is_right_call(game: Play, shard: Int, zone: Zone) -> Bool {
  patches = game.mend.fracture.shards[shard]
  var counts = [0, 0, 0]
  for patch in patches { counts[max(patch.row / 15 - 1, 0)] += 1 }
  F64(counts[Int(zone)]) / F64(patches.size) >= 0.25
}

fn act(edit game: Play, edit model: Tally, deed: Deed) {
  loose = game.scattered.filter(shard => game.mend.is_loose(shard))
  match deed {
    :pour => {
      spill(edit game)
      reached = min(game.mend.water / 2000, 2)
      model.pay(model.proverbs - reached)
      model.proverbs = reached
    }
    _ if loose.is_empty() => {}
    :call(choice, zone) => {
      shard = loose[Int(choice) % loose.size]
      game.pick_up(shard)
      is_new = not model.called.has(shard)
      expect game.awaits_call() == (is_new and model.threads is not none)
      game.call(zone)
      if is_new and not is_right_call(game, shard, zone) { model.pay(1) }
      model.called.push(shard)
    }
    :fail_press(choice, repeats) => {
      shard = loose[Int(choice) % loose.size]
      game.put_down()
      lay(edit game, shard, aside: 60.0)
      for _ in 0..=Int(repeats) % 3 { expect not game.press() }
      model.called.push(shard)
      model.pay(1)
    }
    :ask => {
      shard = lowest_shard(game)
      game.hint()
      if not model.asked.has(shard) { model.pay(2) }
      model.asked.push(shard)
      model.called.push(shard)
    }
    :seat(count) => for _ in 0..min(Int(count) % 12, loose.size) {
      model.called.push(lowest_shard(game))
      expect try_to_seat(edit game, lowest_shard(game))
    }
    :reload => {}
  }
}

// As on the page, a tab catches up before it moves. The other saves its old wager after each move.
test "in any two tabs, the threads are the stake and what's earned, less what's spent" (
  pot: Pot,
  seed: u32,
  deeds: Deeds,
) {
  set_time_limit(180s)
  start = wager_on(pot, seed: seed)
  var tabs = [start, start], kept = Shelf(), model = Tally { threads: 3 + Int(pot) }
  kept.keep(start)
  for (is_first, deed) in deeds {
    (mover, sleeper) = if is_first { (0, 1) } else { (1, 0) }
    if deed == :reload { tabs[mover] = through_json(kept).resume(pot) }

    kept.catch_up(edit tabs[mover])
    act(edit tabs[mover], edit model, deed)
    kept.keep(tabs[mover])
    kept.keep(tabs[sleeper])

    // The page goes on saving until this is so.
    expect not kept.lacks_part_of_wager(tabs[mover])
    expect threads_of(tabs[mover]) == model.threads
    expect kept.best(pot) == (if tabs[mover].mend.is_full() { model.threads } else { none })
  }
}
