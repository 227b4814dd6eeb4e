// What's kept between visits. It holds only what the player did, and that's replayed through the
// rules, so a save that's been tampered with can't break them.
import json { Json }
import ../rules/pots { Pot }
import ../rules/wager { Ledger }
import ./play { Play }

part repair

// Each pot breaks in the same way for everyone, the first time.
const first_seed = 1

// `repairs` has one for each pot that's been tried, by its name, and `scores` has the best wager
// that's been won on each. Only older pages set `chosen`, to the pot that they last saved.
pub type Shelf {
  pub readonly chosen: Pot = :water,
  repairs: Map<Text, Repair> = Map(),
  scores: Map<Text, Int> = Map(),
}
  // A best score outlasts everything, and gives way only to a higher one.
  claim every method {
    every name, earlier in old @scores { @scores.get(name) is some(later) and later >= earlier }
  }
  // A pot's work gives way only to a later break or a later attempt.
  claim every method {
    every name, earlier in old @repairs {
      @repairs.get(name) is some(later) and later.covers(earlier)
    }
  }
  // Whichever tab saves, and however old its mend is, no pot loses its break, a shard, any water or
  // anything that has happened in its wager.
  claim every method except [break_again, start_over, add] {
    every name, earlier in old @repairs {
      @repairs.get(name) is some(later) and later.goes_on_from(earlier)
    }
  }

pub Shelf is Json

pub fn Shelf.new() -> Shelf { Shelf {} }

// Adds a mend's work to what's saved, unless another tab has since broken the pot again or started
// it over.
pub fn Shelf.keep(edit self, game: Play) {
  spec name = game.pot.name
  spec earlier = (old @repairs).get(name) else Repair { seed: game.seed, attempt: game.attempt }
  spec is_same_mend = earlier.seed == game.seed and earlier.attempt == game.attempt

  // It has all of this mend's work.
  claim if is_same_mend {
    @repairs.get(name) is some(kept)
      and kept.seed == game.seed
      and kept.attempt == game.attempt
      and kept.water >= game.mend.water
      and every shard in 1..game.mend.seated.size {
        kept.seated.has(shard) or not game.mend.seated[shard]
      }
  }

  // It has all of this wager, and makes up nothing that the wager doesn't have.
  claim if @repairs.get(name)?.wager is some(kept) {
    every entry in kept.entries {
      (earlier.wager is some(saved) and saved.entries.has(entry))
        or (game.wager is some(wager) and wager.has(entry))
    }
  }

  claim if is_same_mend and game.wager is some(wager) {
    @repairs.get(name)?.wager is some(kept) and kept.has_all_of(wager.ledger)
  }

  // A best score comes only from a win on that pot, which has paid all that the save has.
  claim every other: Text {
    @scores.get(other) == (old @scores).get(other)
      or (other == name
        and is_same_mend
        and @scores.get(name) == game.score()
        and earlier.is_known_to(game))
  }

  claim if game.score() is some(score) and is_same_mend and earlier.is_known_to(game) {
    @best(game.pot) is some(best) and best >= score
  }

  // It adds no shard or water that the mend doesn't have.
  claim @repairs.get(name) is some(kept)
    and kept.water <= max(earlier.water, game.mend.water)
    and every shard in kept.seated { earlier.seated.has(shard) or game.mend.seated[shard] }

  // None of it goes to another break, another attempt or another pot.
  claim if not is_same_mend { @repairs.get(name) == earlier }
  claim every other, repair in old @repairs { other == name or @repairs.get(other) == repair }

  work = work_in(game)
  edit repair = @repairs.get_or_insert(game.pot.name, work)
  if not repair.is_for(game) { return }
  score = if repair.is_known_to(game) { game.score() } else { none }
  repair.add_work(work)
  if score is some(won) { raise_best(edit @scores, game.pot.name, won) }
}

fn raise_best(edit scores: Map<Text, Int>, name: Str, score: Int) {
  edit best = scores.get_or_insert(name, score)
  best = max(best, score)
}

// Whether saving this wager would add anything, as it would if two tabs' costs have together lost
// it. It's always false of an ordinary mend.
pub fn Shelf.lacks_part_of_wager(self, game: Play) -> Bool {
  if game.wager is none { return false }
  var fuller = copy self
  fuller.keep(game)
  fuller.repairs != @repairs or fuller.scores != @scores
}

pub fn Shelf.best(self, pot: Pot) -> Int? { @scores.get(pot.name) }

// Takes in all that another copy of the save has.
pub fn Shelf.add(edit self, other: Shelf) {
  claim every name, theirs in other.repairs {
    @repairs.get(name) is some(ours) and ours.covers(theirs)
  }

  claim every name, theirs in other.scores { @scores.get(name) is some(best) and best >= theirs }

  // It makes nothing up, and gives no mend the work of another.
  claim every name, kept in @repairs {
    kept.comes_from((old @repairs).get(name), other.repairs.get(name))
  }

  claim every name, best in @scores {
    (old @scores).get(name) == best or other.scores.get(name) == best
  }

  for name, theirs in other.repairs { @repairs.get_or_insert(name, theirs).add(theirs) }
  for name, theirs in other.scores { raise_best(edit @scores, name, theirs) }
}

// Throws a pot's mend away, for a new break that has none of its work.
pub fn Shelf.break_again(edit self, pot: Pot, seed: Int) {
  claim @repairs.get(pot.name) is some(fresh) and fresh == Repair { breaks: fresh.breaks, seed }
  claim every other, repair in old @repairs { other == pot.name or @repairs.get(other) == repair }
  claim identical(@scores, old @scores)

  @repairs[pot.name] = Repair { breaks: (@repairs.get(pot.name)?.breaks else 0) + 1, seed }
}

// Takes a pot's mend apart and ends any wager, unless another tab has broken the pot again since.
// Each tab then catches up, including the one that asked.
pub fn Shelf.start_over(edit self, game: Play) {
  spec name = game.pot.name
  spec earlier = (old @repairs).get(name) else Repair { seed: game.seed }

  // The break is kept, with none of its mending, as a later attempt.
  claim if earlier.seed == game.seed {
    @repairs.get(name) is some(fresh)
      and fresh == Repair { breaks: earlier.breaks, seed: game.seed, attempt: fresh.attempt }
      and fresh.attempt > max(earlier.attempt, game.attempt)
  } else {
    @repairs.get(name) == earlier
  }

  // The other pots and the best scores are as they were.
  claim every other: Text {
    other == name or @repairs.get(other) == (old @repairs).get(other)
  }

  claim identical(@scores, old @scores)

  edit repair = @repairs.get_or_insert(game.pot.name, Repair { seed: game.seed })
  if not repair.has_shards_of(game) { return }

  // The save is behind this tab if it has been cleared, or written by an older page.
  attempt = max(repair.attempt, game.attempt) + 1
  repair = Repair { breaks: repair.breaks, seed: game.seed, attempt }
}

pub fn Shelf.resume(self, pot: Pot) -> Play {
  // A wager comes back with every cost and call, or else lost. An ordinary mend stays one.
  claim if @repairs.get(pot.name)?.wager is some(saved) {
    result.wager is some(wager) and (wager.is_lost() or wager.ledger.has_all_of(saved))
  } else {
    result.wager is none
  }

  // A mend that's been started over has no shard in or in hand, and no water in it or on its way.
  claim if @repairs.get(pot.name) is some(saved) and saved.is_untouched() {
    (result.pot, result.seed, result.attempt) == (pot, saved.seed, saved.attempt)
      and result.mend.water == 0
      and result.pouring == :idle
      and result.hand is none
      and every shard in 1..result.mend.seated.size { not result.mend.seated[shard] }
  }

  // It lies as its break first did.
  claim if @repairs.get(pot.name) is some(saved) and saved.is_untouched() {
    if Play(pot, saved.seed, attempt: saved.attempt) returns first { result.lies_like(first) }
  }

  repair = @repairs.get(pot.name) else return Play.dropped(pot, first_seed)
  var game = Play(pot, repair.seed, attempt: repair.attempt)
  game.replay(repair.seated, repair.water, ledger: repair.wager)
  game
}

// Brings a mend up to date with what's been saved, which may be a new break or a new attempt.
pub fn Shelf.catch_up(self, edit game: Play) {
  // Only a new break or starting over takes anything from the mend.
  claim game.mend.goes_on_from(old game.mend)
    or (@repairs.get((old game).pot.name) is some(saved)
      and (saved.seed != old game.seed or saved.attempt != old game.attempt))

  // Once the pot has been started over, a tab has just what a reload would give it.
  claim if @repairs.get((old game).pot.name) is some(saved) and saved.attempt != old game.attempt {
    if @resume((old game).pot) returns reloaded { identical(game, reloaded) }
  }

  // The wager takes in every other tab's costs and calls, and keeps its own.
  claim if @repairs.get((old game).pot.name)?.wager is some(saved) {
    game.wager is some(wager) and (wager.is_lost() or wager.ledger.has_all_of(saved))
  }

  claim if (old game).wager is some(earlier)
      and game.seed == old game.seed
      and game.attempt == old game.attempt {
    game.wager is some(later) and later.goes_on_from(earlier)
  }

  repair = @repairs.get(game.pot.name) else return
  if repair.is_for(game) {
    game.replay(repair.seated, repair.water, ledger: repair.wager)
  } else {
    game = @resume(game.pot)
  }
}
