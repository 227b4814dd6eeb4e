// What's kept between visits. It holds only what the player did, and that's replayed through the
// rules, so a save that's been tampered with can't break them.
import json { Json }
import ../rules/pots { Pot }
import ./play { Play }

// Each pot breaks in the same way for everyone, the first time.
const first_seed = 1

data Repair { seed: Int, seated: List<Int> = [], water: Int = 0 }
Repair is Json

// `repairs` has one for each pot that's been tried, by its name.
pub type Shelf { pub readonly chosen: Pot = :water, repairs: Map<Text, Repair> = Map() }
  // Whichever tab saves, and however old its mend is, no pot loses its break, a shard or any water.
  claim every method except [forget] {
    every name, earlier in old @repairs {
      @repairs.get(name) is some(later) and later.goes_on_from(earlier)
    }
  }

pub Shelf is Json

spec fn Repair.goes_on_from(self, earlier: Repair) -> Bool {
  @seed == earlier.seed
    and @water >= earlier.water
    and every shard in earlier.seated { @seated.has(shard) }
}

pub fn Shelf.new() -> Shelf { Shelf {} }

// Adds a mend's work to what's saved, unless another tab has broken the pot again since.
pub fn Shelf.keep(edit self, game: Play) {
  spec name = game.pot.name
  spec earlier = (old @repairs).get(name) else Repair { seed: game.seed }

  // It has all of this mend's work.
  claim if earlier.seed == game.seed {
    @repairs.get(name) is some(kept)
      and kept.seed == game.seed
      and kept.water >= game.mend.water
      and every shard in 1..game.mend.seated.size {
        kept.seated.has(shard) or not game.mend.seated[shard]
      }
  }

  // It adds no shard or water that the mend doesn't have.
  claim @repairs.get(name) is some(kept)
    and kept.water <= max(earlier.water, game.mend.water)
    and every shard in kept.seated { earlier.seated.has(shard) or game.mend.seated[shard] }

  // None of it goes to another break, or another pot.
  claim if earlier.seed != game.seed { @repairs.get(name) == earlier }
  claim every other, repair in old @repairs { other == name or @repairs.get(other) == repair }

  @chosen = game.pot
  edit repair = @repairs.get_or_insert(game.pot.name, Repair { seed: game.seed })
  if repair.seed != game.seed { return }
  repair.seated += game.scattered.filter(
    shard => game.mend.seated[shard] and not repair.seated.has(shard)
  )
  repair.water = max(repair.water, game.mend.water)
}

// Throws a pot's mend away, to make room for a new break.
pub fn Shelf.forget(edit self, pot: Pot) {
  claim not @repairs.has(pot.name)
  claim every other, repair in old @repairs { other == pot.name or @repairs.get(other) == repair }

  _ = @repairs.swap_remove(pot.name)
}

pub fn Shelf.resume(self, pot: Pot) -> Play {
  repair = @repairs.get(pot.name) else return Play.dropped(pot, first_seed)
  var game = Play(pot, repair.seed)
  game.replay(repair.seated, repair.water)
  game
}

// Brings a mend up to date with what other tabs have saved, which may be a new break.
pub fn Shelf.catch_up(self, edit game: Play) {
  // Only a new break takes anything from the mend.
  claim game.mend.goes_on_from(old game.mend)
    or (@repairs.get((old game).pot.name) is some(saved) and saved.seed != old game.seed)

  repair = @repairs.get(game.pot.name) else return
  if repair.seed == game.seed {
    game.replay(repair.seated, max(repair.water, game.mend.water) - game.mend.water)
  } else {
    game = @resume(game.pot)
  }
}
