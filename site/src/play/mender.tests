// Steps that the tests of plain values share.
import random
import ../render/surface { Spot }
import ../rules/pots { Pot }
import ./play { Play }

// Lays a shard upright in its own place, and presses it.
pub fn try_to_seat(edit game: Play, shard: Int) -> Bool {
  middle = game.models[shard].middle
  game.pick_up(shard)
  game.spin(-game.twists[shard])
  game.move_to(:laid(Spot { row: middle.row, column: middle.column - game.facing }))
  game.press()
}

pub fn spill(edit game: Play) {
  game.start_pouring()
  while game.pouring == :filling { game.pour_for(1.0) }
}

// Mends a pot in a random order, and gives it as it was before each shard, with its water spilling.
pub fn leaky_stages(pot: Pot, seed: Int) -> List<Play> {
  var game = Play(pot, seed), rng = random.new(seed), stages = List<Play>()
  while not game.mend.is_whole() {
    spill(edit game)
    stages.push(game)
    loose = game.scattered.filter(shard => game.mend.is_loose(shard))
    while not try_to_seat(edit game, loose[rng.below(loose.size)]) {}
  }

  stages
}
