// Steps that the tests of plain values share.
import json
import random
import ../render/surface { Spot }
import ../rules/pots { Pot }
import ../rules/zones { Zone }
import ./play { Play }
import ./shelf { Shelf }

pub fn wager_on(pot: Pot, seed: Int = 1) -> Play { Play.dropped(pot, seed, is_wager: true) }

// A save that has only this mend.
pub fn shelf_of(game: Play) -> Shelf {
  var kept = Shelf()
  kept.keep(game)
  kept
}

// A save as it's read back from the browser's storage.
pub fn through_json(kept: Shelf) -> Shelf { json.decode<Shelf>(json.encode(kept)) }

// The threads of a wager that hasn't been lost.
pub fn threads_of(game: Play) -> Int? {
  wager = try game.wager
  if wager.is_lost() { none } else { wager.threads() }
}

// The zone that has the most of a shard is a right call, and the one that has the least is wrong.
pub fn zone_of(game: Play, shard: Int, is_right: Bool = true) -> Zone {
  patches = game.mend.fracture.shards[shard]
  zones = Zone.all.sorted_by(zone => patches.count(patch => zone.bottom <= patch.row < zone.top))
  zones[if is_right { 2 } else { 0 }]
}

pub fn miscall(edit game: Play, shard: Int) {
  game.pick_up(shard)
  game.call(zone_of(game, shard, is_right: false))
}

// Lays a shard upright at its height, this many columns from its place. In a wager it's called
// first.
pub fn lay(edit game: Play, shard: Int, aside: F64 = 0.0) {
  middle = game.models[shard].middle
  game.pick_up(shard)
  game.call(zone_of(game, shard))
  game.spin(-game.twists[shard])
  game.move_to(:laid(Spot { row: middle.row, column: middle.column + aside - game.facing }))
}

pub fn try_to_seat(edit game: Play, shard: Int) -> Bool {
  lay(edit game, shard)
  game.press()
}

pub fn lowest_shard(game: Play) -> Int {
  game.mend.fracture.owner(game.mend.lowest_hole() else panic("the pot is whole"))
}

// Seats the lowest shards, until the pot would hold water up to this row.
pub fn mend_to(edit game: Play, row: Int) {
  while game.mend.holds() < 100 * row { expect try_to_seat(edit game, lowest_shard(game)) }
}

pub fn spill(edit game: Play) {
  game.start_pouring()
  while game.pouring == :filling { game.pour_for(1.0) }
}

// Mends a pot in a random order, and gives it as it was before each shard, with its water spilling.
pub fn leaky_stages(pot: Pot, seed: Int) -> List<Play> {
  var game = Play(pot, seed), rng = random.new(seed), stages = List<Play>()
  while not game.mend.is_whole() {
    spill(edit game)
    stages.push(game)
    loose = game.scattered.filter(shard => game.mend.is_loose(shard))
    while not try_to_seat(edit game, loose[rng.below(loose.size)]) {}
  }

  stages
}
