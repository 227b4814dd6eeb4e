// The threads of a wager. Whatever costs or earns one is entered once, under a name that any tab
// would give it, so a reload or another tab can neither lose it nor count it twice.
import json { Json }
import ./pots { Pot }

// A `favor` is a shard that Anansi handed over. Only its `stamp` tells one press from another.
pub type Entry =
  | right_call(shard: Int)
  | wrong_call(shard: Int)
  | favor(shard: Int)
  | failed_press(stamp: Int)
  | first_proverb
  | second_proverb

Entry is Json

pub table worth(entry: Entry) -> Int {
  :right_call(_)                     => 0
  :wrong_call(_) or :failed_press(_) => -1
  :favor(_)                          => -2
  :first_proverb or :second_proverb  => 1
}

// What has happened in a wager, in order. `lost_by` is the cost that couldn't be paid.
pub data Ledger { entries: List<Entry> = [], lost_by: Entry? = none }
Ledger is Json

// Nothing has been struck out, and a loss stands.
pub spec fn Ledger.goes_on_from(self, earlier: Ledger) -> Bool {
  (earlier.lost_by is none or @lost_by == earlier.lost_by)
    and every entry in earlier.entries { @entries.has(entry) }
}

// Adds whatever another ledger has that this one doesn't.
pub fn Ledger.add(edit self, other: Ledger) {
  claim @goes_on_from(old self) and @has_all_of(other)
  claim every entry in @entries { (old @entries).has(entry) or other.entries.has(entry) }
  claim @lost_by == old @lost_by or @lost_by == other.lost_by

  @entries += other.entries.filter(entry => not @entries.has(entry))
  if @lost_by is none { @lost_by = other.lost_by }
}

pub fn Ledger.has_all_of(self, other: Ledger) -> Bool {
  (other.lost_by is none or @lost_by is not none)
    and other.entries.all(entry => @entries.has(entry))
}

pub type Wager { pub readonly stake: Int, pub readonly ledger: Ledger = Ledger {} }
  // The player is never in debt.
  claim @stake + @ledger.entries.sum(worth) >= 0
  // Nothing is counted twice.
  claim every later in 0..@ledger.entries.size {
    every earlier in 0..later { @ledger.entries[earlier] != @ledger.entries[later] }
  }
  claim every method { @goes_on_from(old self) }

pub spec fn Wager.goes_on_from(self, earlier: Wager) -> Bool {
  @stake == earlier.stake and @ledger.goes_on_from(earlier.ledger)
}

// So no shard is ever called again, and no loss is undone.
pub proof fn calls_and_losses_last(earlier: Wager, later: Wager, shard: Int) {
  require later.goes_on_from(earlier)
  claim if earlier.has_called(shard) { later.has_called(shard) }
  claim if earlier.is_lost() { later.is_lost() }
}

pub fn Wager.new(pot: Pot) -> Wager {
  claim result.ledger.entries.is_empty() and not result.is_lost()
  claim result.threads() == match pot {
    :water => 3
    :wine => 4
    :wisdom => 5
  }

  Wager { stake: pot.stake }
}

pub fn Wager.threads(self) -> Int { @stake + @ledger.entries.sum(worth) }

pub fn Wager.is_lost(self) -> Bool { @ledger.lost_by is not none }

pub fn Wager.has(self, entry: Entry) -> Bool { @ledger.entries.has(entry) }

pub fn Wager.has_called(self, shard: Int) -> Bool {
  @has(:right_call(shard)) or @has(:wrong_call(shard)) or @has(:favor(shard))
}

// The threads have changed by just this many, unless that was more than there were to pay with.
// Then the wager is lost.
pub spec fn Wager.is_changed_by(self, change: Int, earlier: Wager) -> Bool {
  if earlier.threads() + change < 0 {
    @is_lost()
  } else {
    not @is_lost() and @threads() == earlier.threads() + change
  }
}

pub fn Wager.enter(edit self, entry: Entry) {
  claim if old @is_lost() or old @has(entry) {
    identical(self, old self)
  } else {
    @is_changed_by(worth(entry), old self)
      and (if @is_lost() { @ledger.lost_by == entry } else { @has(entry) })
  }

  claim every other in @ledger.entries { other == entry or (old self).has(other) }

  if @is_lost() or @has(entry) { return }
  if @threads() + worth(entry) < 0 { @ledger.lost_by = entry } else { @ledger.entries.push(entry) }
}

// Counts up from `first_stamp` to a press that hasn't been entered.
pub fn Wager.new_press(self, first_stamp: Int) -> Entry {
  claim result is :failed_press(_) and not @has(result)

  var stamp = first_stamp
  while @has(:failed_press(stamp)) { stamp += 1 }
  :failed_press(stamp)
}

// Enters whatever a save has that this wager doesn't.
pub fn Wager.take_in(edit self, saved: Ledger) {
  claim @is_lost() or @ledger.has_all_of(saved)
  claim every entry in @ledger.entries { (old self).has(entry) or saved.entries.has(entry) }

  // Hearing the same news again changes nothing.
  claim if (old @ledger).has_all_of(saved) { identical(self, old self) }

  for entry in saved.entries { @enter(entry) }
  if not @is_lost() { @ledger.lost_by = saved.lost_by }
}
