import ./pots { Pot }

fn is_in_one_piece(patches: [Patch]) -> Bool {
  var unreached = Set.of(patches[1..]), edge: List<Patch> = [patches[0]]
  while edge.pop() is some(patch) {
    for side in Side.all {
      next = patch.beside(side) else continue
      if unreached.swap_remove(next) { edge.push(next) }
    }
  }

  unreached.size == 0
}

test "a pot breaks into whole shards of a fair size, which use each patch once" {
  pot = each(Pot.all)
  broken = shatter(pot.shape(), pot.loose_shards, each(0..12))
  expect broken.shards.size == pot.loose_shards + 1
  expect broken.shards.sum(patches => patches.size) == 7200
  for patches in broken.shards { expect patches.size >= 60 and is_in_one_piece(patches) }
}

test "a seed always breaks a pot in the same way, and another seed doesn't" {
  shape = Pot.water.shape()
  expect shatter(shape, 8, 1).shards == shatter(shape, 8, 1).shards
  expect shatter(shape, 8, 1).shards != shatter(shape, 8, 2).shards
}
