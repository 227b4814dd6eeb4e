// One pot's saved mend: which mend it is, and the work that's been done on it.
part of shelf

data Repair {
  breaks: Int = 0,
  seed: Int,
  attempt: Int = 0,
  seated: List<Int> = [],
  water: Int = 0,
  wager: Ledger? = none,
}

Repair is Json

// Which of a pot's mends this is. The `seed` gives the shards, and each new break draws another.
// Starting over keeps the seed, so it's `attempt` that tells the new mend from the old.
data MendId { seed: Int, attempt: Int }
MendId is Ordered

fn Repair.id(self) -> MendId { MendId { seed: @seed, attempt: @attempt } }

fn Repair.is_for(self, game: Play) -> Bool {
  @id() == MendId { seed: game.seed, attempt: game.attempt }
}

// Starting over asks only this, since it takes apart whichever attempt at those shards is newest.
fn Repair.has_shards_of(self, game: Play) -> Bool { @id().seed == game.seed }

// Says which of two saved mends is the later. Seeds are random, so a save also counts the times
// that the pot has been broken again. The higher seed settles a tie between breaks made at one
// instant.
//
// A Play has no such count, since it's never ranked. If its mend isn't the saved one, the save
// wins.
fn Repair.rank(self) -> (Int, MendId) { (@breaks, @id()) }

// What a tab has done, as it's saved.
fn work_in(game: Play) -> Repair {
  Repair {
    seed: game.seed,
    attempt: game.attempt,
    seated: game.scattered.filter(shard => game.mend.seated[shard]),
    water: game.mend.water,
    wager: game.wager?.ledger,
  }
}

// Becomes the later of two mends, or has the work of both if neither is later.
fn Repair.add(edit self, other: Repair) {
  if other.rank() > @rank() { self = other }
  if other.rank() == @rank() { @add_work(other) }
}

fn Repair.add_work(edit self, other: Repair) {
  @seated += other.seated.filter(shard => not @seated.has(shard))
  @water = max(@water, other.water)
  theirs = other.wager else return
  var ledger = @wager else Ledger {}
  ledger.add(theirs)
  @wager = ledger
}

// A tab that has missed a cost or a loss can't yet tell what it has won.
fn Repair.is_known_to(self, game: Play) -> Bool {
  saved = @wager else return true
  game.wager is some(wager) and wager.ledger.has_all_of(saved)
}

// The rest is what the shelf's claims say of a repair. It's kept apart from the code that they
// check.

spec fn Repair.goes_on_from(self, earlier: Repair) -> Bool {
  @breaks == earlier.breaks
    and @seed == earlier.seed
    and @attempt == earlier.attempt
    and @water >= earlier.water
    and every shard in earlier.seated { @seated.has(shard) }
    and if earlier.wager is some(before) { @wager is some(after) and after.goes_on_from(before) }
}

// It's a later mend than the other, or it's the same one and has all of its work.
spec fn Repair.covers(self, other: Repair) -> Bool {
  @rank() > other.rank()
    or (@rank() == other.rank()
      and @water >= other.water
      and every shard in other.seated { @seated.has(shard) }
      and if other.wager is some(theirs) { @wager is some(ours) and ours.has_all_of(theirs) })
}

// It's the same mend as one of these or both, and all of its work is from those that it is.
spec fn Repair.comes_from(self, first: Repair?, second: Repair?) -> Bool {
  ours = @same_mend(first) else Repair { seed: @seed }
  theirs = @same_mend(second) else Repair { seed: @seed }

  (@same_mend(first) is not none or @same_mend(second) is not none)
    and @water <= max(ours.water, theirs.water)
    and (every shard in @seated { ours.seated.has(shard) or theirs.seated.has(shard) })
    and if @wager is some(kept) {
      every entry in kept.entries {
        (ours.wager is some(one) and one.entries.has(entry))
          or (theirs.wager is some(another) and another.entries.has(entry))
      }
    }
}

spec fn Repair.same_mend(self, found: Repair?) -> Repair? {
  other = try found
  if (other.breaks, other.seed, other.attempt) == (@breaks, @seed, @attempt) { other } else { none }
}

spec fn Repair.is_untouched(self) -> Bool { @seated.is_empty() and @water == 0 and @wager is none }
