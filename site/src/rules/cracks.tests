import ./grid { all_patches }
import ./pots { Pot }

fn is_in_one_piece(patches: [Patch]) -> Bool {
  var unreached = Set.of(patches[1..]), edge: List<Patch> = [patches[0]]
  while edge.pop() is some(patch) {
    for side in Side.all {
      next = patch.beside(side) else continue
      if unreached.swap_remove(next) { edge.push(next) }
    }
  }

  unreached.size == 0
}

test "a pot breaks into whole shards of a fair size, which use each patch once" {
  pot = each(Pot.all)
  broken = shatter(pot.shape(), pot.loose_shards, each(0..12))
  expect broken.shards.size == pot.loose_shards + 1
  expect broken.shards.sum(patches => patches.size) == 7200
  for patches in broken.shards { expect patches.size >= 60 and is_in_one_piece(patches) }
}

test "any seed gives shards that are in one piece, and none that's a sliver" (
  pot: Pot,
  first_seed: u32,
) {
  (seed, broken) = shatter_fairly(pot.shape(), pot.loose_shards, first_seed)
  expect broken == shatter(pot.shape(), pot.loose_shards, seed)
  expect broken.shards.size == pot.loose_shards + 1
  expect broken.shards.sum(patches => patches.size) == 7200
  for patches in broken.shards { expect patches.size >= 60 and is_in_one_piece(patches) }
}

// These are all that there are below 40,000. The smallest shard is seed 20557's, of 42 patches.
const sliver_seeds = [
  2193, 3038, 11045, 11952, 13479, 15203, 18352, 20557, 20931, 24621, 27226, 27928, 31128, 31902,
  37480, 39436,
]

test "a seed that would leave a sliver is passed over" {
  first_seed = each(sliver_seeds)
  (seed, broken) = shatter_fairly(Pot.wisdom.shape(), 24, first_seed)
  expect seed == first_seed + 1 and broken.shards.all(patches => patches.size >= 60)
}

test "a shard of just 60 patches isn't a sliver" {
  (seed, broken) = shatter_fairly(Pot.wisdom.shape(), 24, 12254)
  expect seed == 12254 and broken.shards.map(patches => patches.size).min() == 60
}

// If this fails, people's saves would come back with other shards than those that they seated.
test "a seed still gives the break that it was saved with" {
  (pot, seed, checksum) = each(
    (Pot.water, 1, 105_471_265),
    (Pot.wine, 1, 178_155_201),
    (Pot.wisdom, 1, 247_230_553),
    (Pot.wisdom, 20557, 242_043_880),
  )
  broken = shatter(pot.shape(), pot.loose_shards, seed)
  expect all_patches().sum(patch => patch.index() * broken.owner(patch)) == checksum
}

test "a seed always breaks a pot in the same way, and another seed doesn't" {
  shape = Pot.water.shape()
  expect shatter(shape, 8, 1).shards == shatter(shape, 8, 1).shards
  expect shatter(shape, 8, 1).shards != shatter(shape, 8, 2).shards
}
