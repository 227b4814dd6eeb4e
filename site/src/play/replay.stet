// Puts saved work back, by the same rules as a player.
part of play

// Brings the mend up to what a save has, as far as the rules allow. `water_level` is in steps.
pub fn Play.replay(edit self, seated: [Int], water_level: Int, ledger: Ledger? = none) {
  // It adds nothing that wasn't asked for.
  claim every shard in 0..@mend.seated.size {
    @mend.seated[shard] == (old @mend).seated[shard] or seated.has(shard)
  }

  // The water rises to that level, unless it's higher already or there's a hole below it.
  claim @mend.water == min(max(old @mend.water, water_level), @mend.holds())

  // A saved wager comes back with all of its costs and calls, or else lost.
  claim if ledger is some(saved) {
    @wager is some(wager) and (wager.is_lost() or wager.ledger.has_all_of(saved))
  }

  claim if ledger is none and old @wager is none { @wager is none }

  // It makes up no cost or call, and earns only what the water has reached.
  claim if @wager is some(wager) {
    every entry in wager.ledger.entries {
      (old @wager is some(earlier) and earlier.has(entry))
        or (ledger is some(saved) and saved.entries.has(entry))
        or (entry == :first_proverb and @mend.water >= 20 * steps_per_row)
        or (entry == :second_proverb and @mend.water >= 40 * steps_per_row)
    }
  }

  if ledger is some(saved) {
    var wager = @wager else Wager(@pot)
    wager.take_in(saved)
    @wager = wager
  }

  press_all(edit @mend, seated)
  if water_level > @mend.water {
    @mend.pour(min(water_level, rows * steps_per_row) - @mend.water)
  }

  if @hand is some(hand) and not @mend.is_loose(hand.shard) { @hand = none }
  @earn_threads()
}

// A shard may need a later one for its neighbor, so they're all tried once for each.
fn press_all(edit mend: Mend, shards: [Int]) {
  claim has_only_seated(old mend, mend, shards)

  for _ in 1..mend.seated.size {
    for shard in shards { _ = mend.press(shard, home) }
  }
}

spec fn has_only_seated(before: Mend, after: Mend, shards: [Int]) -> Bool {
  after.goes_on_from(before)
    and after.water == before.water
    and every shard in 0..after.seated.size {
      after.seated[shard] == before.seated[shard] or shards.has(shard)
    }
}
