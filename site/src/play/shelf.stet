// What's kept between visits. It holds only what the player did, and that's replayed through the
// rules, so a save that's been tampered with can't break them.
import json { Json }
import ../rules/pots { Pot }
import ../rules/wager { Ledger }
import ./play { Play }

// Each pot breaks in the same way for everyone, the first time.
const first_seed = 1

// `breaks` counts the times that the pot has been broken again. Starting over keeps the seed, so
// it's `attempt` that tells the new mend from one that another tab still has open.
data Repair {
  breaks: Int = 0,
  seed: Int,
  attempt: Int = 0,
  seated: List<Int> = [],
  water: Int = 0,
  wager: Ledger? = none,
}

Repair is Json

// `repairs` has one for each pot that's been tried, by its name, and `scores` has the best wager
// that's been won on each. Only older pages set `chosen`, to the pot that they last saved.
pub type Shelf {
  pub readonly chosen: Pot = :water,
  repairs: Map<Text, Repair> = Map(),
  scores: Map<Text, Int> = Map(),
}
  // A best score outlasts everything, and gives way only to a higher one.
  claim every method {
    every name, earlier in old @scores { @scores.get(name) is some(later) and later >= earlier }
  }
  // A pot's work gives way only to a later break or a later attempt.
  claim every method {
    every name, earlier in old @repairs {
      @repairs.get(name) is some(later) and later.covers(earlier)
    }
  }
  // Whichever tab saves, and however old its mend is, no pot loses its break, a shard, any water or
  // anything that has happened in its wager.
  claim every method except [break_again, start_over, add] {
    every name, earlier in old @repairs {
      @repairs.get(name) is some(later) and later.goes_on_from(earlier)
    }
  }

pub Shelf is Json

spec fn Repair.goes_on_from(self, earlier: Repair) -> Bool {
  @breaks == earlier.breaks
    and @seed == earlier.seed
    and @attempt == earlier.attempt
    and @water >= earlier.water
    and every shard in earlier.seated { @seated.has(shard) }
    and if earlier.wager is some(before) { @wager is some(after) and after.goes_on_from(before) }
}

// Of two breaks that were made at the same instant, the higher seed counts as the later.
fn Repair.rank(self) -> (Int, Int, Int) { (@breaks, @seed, @attempt) }

// It's a later mend than the other, or it's the same one and has all of its work.
spec fn Repair.covers(self, other: Repair) -> Bool {
  @rank() > other.rank()
    or (@rank() == other.rank()
      and @water >= other.water
      and every shard in other.seated { @seated.has(shard) }
      and if other.wager is some(theirs) { @wager is some(ours) and ours.has_all_of(theirs) })
}

// It's the same mend as one of these or both, and all of its work is from those that it is.
spec fn Repair.comes_from(self, first: Repair?, second: Repair?) -> Bool {
  ours = @same_mend(first) else Repair { seed: @seed }
  theirs = @same_mend(second) else Repair { seed: @seed }

  (@same_mend(first) is not none or @same_mend(second) is not none)
    and @water <= max(ours.water, theirs.water)
    and (every shard in @seated { ours.seated.has(shard) or theirs.seated.has(shard) })
    and if @wager is some(kept) {
      every entry in kept.entries {
        (ours.wager is some(one) and one.entries.has(entry))
          or (theirs.wager is some(another) and another.entries.has(entry))
      }
    }
}

spec fn Repair.same_mend(self, found: Repair?) -> Repair? {
  other = try found
  if (other.breaks, other.seed, other.attempt) == (@breaks, @seed, @attempt) { other } else { none }
}

spec fn Repair.is_untouched(self) -> Bool { @seated.is_empty() and @water == 0 and @wager is none }

fn Repair.is_for(self, game: Play) -> Bool { @seed == game.seed and @attempt == game.attempt }

pub fn Shelf.new() -> Shelf { Shelf {} }

// Adds a mend's work to what's saved, unless another tab has since broken the pot again or started
// it over.
pub fn Shelf.keep(edit self, game: Play) {
  spec name = game.pot.name
  spec earlier = (old @repairs).get(name) else Repair { seed: game.seed, attempt: game.attempt }
  spec is_same_mend = earlier.seed == game.seed and earlier.attempt == game.attempt

  // It has all of this mend's work.
  claim if is_same_mend {
    @repairs.get(name) is some(kept)
      and kept.seed == game.seed
      and kept.attempt == game.attempt
      and kept.water >= game.mend.water
      and every shard in 1..game.mend.seated.size {
        kept.seated.has(shard) or not game.mend.seated[shard]
      }
  }

  // It has all of this wager, and makes up nothing that the wager doesn't have.
  claim if @repairs.get(name)?.wager is some(kept) {
    every entry in kept.entries {
      (earlier.wager is some(saved) and saved.entries.has(entry))
        or (game.wager is some(wager) and wager.has(entry))
    }
  }

  claim if is_same_mend and game.wager is some(wager) {
    @repairs.get(name)?.wager is some(kept) and kept.has_all_of(wager.ledger)
  }

  // A best score comes only from a win on that pot, which has paid all that the save has.
  claim every other: Text {
    @scores.get(other) == (old @scores).get(other)
      or (other == name
        and is_same_mend
        and @scores.get(name) == game.score()
        and earlier.is_known_to(game))
  }

  claim if game.score() is some(score) and is_same_mend and earlier.is_known_to(game) {
    @best(game.pot) is some(best) and best >= score
  }

  // It adds no shard or water that the mend doesn't have.
  claim @repairs.get(name) is some(kept)
    and kept.water <= max(earlier.water, game.mend.water)
    and every shard in kept.seated { earlier.seated.has(shard) or game.mend.seated[shard] }

  // None of it goes to another break, another attempt or another pot.
  claim if not is_same_mend { @repairs.get(name) == earlier }
  claim every other, repair in old @repairs { other == name or @repairs.get(other) == repair }

  edit repair =
    @repairs.get_or_insert(game.pot.name, Repair { seed: game.seed, attempt: game.attempt })
  if not repair.is_for(game) { return }
  repair.seated += game.scattered.filter(
    shard => game.mend.seated[shard] and not repair.seated.has(shard)
  )
  repair.water = max(repair.water, game.mend.water)

  wager = game.wager else return
  if game.score() is some(score) and repair.is_known_to(game) {
    edit best = @scores.get_or_insert(game.pot.name, score)
    best = max(best, score)
  }

  var ledger = repair.wager else Ledger {}
  ledger.add(wager.ledger)
  repair.wager = ledger
}

// A tab that has missed a cost or a loss can't yet tell what it has won.
fn Repair.is_known_to(self, game: Play) -> Bool {
  saved = @wager else return true
  game.wager is some(wager) and wager.ledger.has_all_of(saved)
}

// Whether the save lacks some of this wager, as it does if two tabs' costs have together lost it.
pub fn Shelf.has_dropped(self, game: Play) -> Bool {
  if game.wager is none { return false }
  var mended = copy self
  mended.keep(game)
  mended.repairs != @repairs or mended.scores != @scores
}

pub fn Shelf.best(self, pot: Pot) -> Int? { @scores.get(pot.name) }

// Takes in all that another copy of the save has.
pub fn Shelf.add(edit self, other: Shelf) {
  claim every name, theirs in other.repairs {
    @repairs.get(name) is some(ours) and ours.covers(theirs)
  }

  claim every name, theirs in other.scores { @scores.get(name) is some(best) and best >= theirs }

  // It makes nothing up, and gives no mend the work of another.
  claim every name, kept in @repairs {
    kept.comes_from((old @repairs).get(name), other.repairs.get(name))
  }

  claim every name, best in @scores {
    (old @scores).get(name) == best or other.scores.get(name) == best
  }

  for name, theirs in other.repairs { @repairs.get_or_insert(name, theirs).add(theirs) }
  for name, theirs in other.scores {
    edit best = @scores.get_or_insert(name, theirs)
    best = max(best, theirs)
  }
}

fn Repair.add(edit self, other: Repair) {
  if other.rank() > @rank() { self = other }
  if other.rank() != @rank() { return }
  @seated += other.seated.filter(shard => not @seated.has(shard))
  @water = max(@water, other.water)
  theirs = other.wager else return
  var ledger = @wager else Ledger {}
  ledger.add(theirs)
  @wager = ledger
}

// Throws a pot's mend away, for a new break that has none of its work.
pub fn Shelf.break_again(edit self, pot: Pot, seed: Int) {
  claim @repairs.get(pot.name) is some(fresh) and fresh == Repair { breaks: fresh.breaks, seed }
  claim every other, repair in old @repairs { other == pot.name or @repairs.get(other) == repair }
  claim identical(@scores, old @scores)

  @repairs[pot.name] = Repair { breaks: (@repairs.get(pot.name)?.breaks else 0) + 1, seed }
}

// Takes a pot's mend apart and ends any wager, unless another tab has broken the pot again since.
// Each tab then catches up, including the one that asked.
pub fn Shelf.start_over(edit self, game: Play) {
  spec name = game.pot.name
  spec earlier = (old @repairs).get(name) else Repair { seed: game.seed }

  // The break is kept, with none of its mending, as a later attempt.
  claim if earlier.seed == game.seed {
    @repairs.get(name) is some(fresh)
      and fresh == Repair { breaks: earlier.breaks, seed: game.seed, attempt: fresh.attempt }
      and fresh.attempt > max(earlier.attempt, game.attempt)
  } else {
    @repairs.get(name) == earlier
  }

  // The other pots and the best scores are as they were.
  claim every other: Text {
    other == name or @repairs.get(other) == (old @repairs).get(other)
  }

  claim identical(@scores, old @scores)

  edit repair = @repairs.get_or_insert(game.pot.name, Repair { seed: game.seed })
  if repair.seed != game.seed { return }

  // The save is behind this tab if it has been cleared, or written by an older page.
  attempt = max(repair.attempt, game.attempt) + 1
  repair = Repair { breaks: repair.breaks, seed: game.seed, attempt }
}

pub fn Shelf.resume(self, pot: Pot) -> Play {
  // A wager comes back with every cost and call, or else lost. An ordinary mend stays one.
  claim if @repairs.get(pot.name)?.wager is some(saved) {
    result.wager is some(wager) and (wager.is_lost() or wager.ledger.has_all_of(saved))
  } else {
    result.wager is none
  }

  // A mend that's been started over has no shard in or in hand, and no water in it or on its way.
  claim if @repairs.get(pot.name) is some(saved) and saved.is_untouched() {
    (result.pot, result.seed, result.attempt) == (pot, saved.seed, saved.attempt)
      and result.mend.water == 0
      and result.pouring == :idle
      and result.hand is none
      and every shard in 1..result.mend.seated.size { not result.mend.seated[shard] }
  }

  // It lies as its break first did.
  claim if @repairs.get(pot.name) is some(saved) and saved.is_untouched() {
    if Play(pot, saved.seed, attempt: saved.attempt) returns first { result.lies_like(first) }
  }

  repair = @repairs.get(pot.name) else return Play.dropped(pot, first_seed)
  var game = Play(pot, repair.seed, attempt: repair.attempt)
  game.replay(repair.seated, repair.water, ledger: repair.wager)
  game
}

// Brings a mend up to date with what's been saved, which may be a new break or a new attempt.
pub fn Shelf.catch_up(self, edit game: Play) {
  // Only a new break or starting over takes anything from the mend.
  claim game.mend.goes_on_from(old game.mend)
    or (@repairs.get((old game).pot.name) is some(saved)
      and (saved.seed != old game.seed or saved.attempt != old game.attempt))

  // Once the pot has been started over, a tab has just what a reload would give it.
  claim if @repairs.get((old game).pot.name) is some(saved) and saved.attempt != old game.attempt {
    if @resume((old game).pot) returns reloaded { identical(game, reloaded) }
  }

  // The wager takes in every other tab's costs and calls, and keeps its own.
  claim if @repairs.get((old game).pot.name)?.wager is some(saved) {
    game.wager is some(wager) and (wager.is_lost() or wager.ledger.has_all_of(saved))
  }

  claim if (old game).wager is some(earlier)
      and game.seed == old game.seed
      and game.attempt == old game.attempt {
    game.wager is some(later) and later.goes_on_from(earlier)
  }

  repair = @repairs.get(game.pot.name) else return
  if repair.is_for(game) {
    game.replay(repair.seated, repair.water, ledger: repair.wager)
  } else {
    game = @resume(game.pot)
  }
}
