import ./grid { Patch, all_patches, patch_count }

// Shards are numbered from the foot, which is the one that the pot stands on.
pub const foot = 0

// How a pot has broken. `shards` lists the patches of each shard, and `owners` gives the shard of
// each patch.
pub type Fracture { owners: List<Int>, pub readonly shards: List<List<Patch>> }
  claim @owners.size == patch_count and @shards.size > foot
  // Every patch belongs to exactly one shard: it has an owner, and only that shard lists it.
  claim every patch: Patch { 0 <= @owners[patch.index()] < @shards.size }
  claim every shard in 0..@shards.size {
    every patch: Patch {
      @shards[shard].has(patch) == (@owners[patch.index()] == shard)
    }
  }
  // The middle of the base is in the foot, so any other shard has something below it.
  claim every patch: Patch {
    if patch.row == 0 { @owners[patch.index()] == foot }
  }

// `proposed` names a shard for each patch. The foot keeps any patch that wasn't given to one.
pub fn Fracture.new(proposed: [Int?], loose_shards: Size) -> Fracture {
  require proposed.size == patch_count
  claim result.shards.size == loose_shards + 1
  claim every patch: Patch {
    if proposed[patch.index()] is some(shard) and patch.row > 0 and 0 <= shard <= loose_shards {
      result.shards[shard].has(patch)
    }
  }

  patches = all_patches()
  owners = patches.map(patch => match proposed[patch.index()] {
    some(shard) if patch.row > 0 and 0 <= shard <= loose_shards => shard
    else => foot
  })

  shards = List.filled_by(loose_shards + 1, shard => patches_of(owners, shard))
  Fracture { owners, shards }
}

fn patches_of(owners: [Int], shard: Int) -> List<Patch> {
  require owners.size == patch_count
  claim every patch: Patch { result.has(patch) == (owners[patch.index()] == shard) }

  all_patches().filter(patch => owners[patch.index()] == shard)
}

pub fn Fracture.owner(self, patch: Patch) -> Int {
  claim 0 <= result < @shards.size
  claim every shard in 0..@shards.size { @shards[shard].has(patch) == (shard == result) }

  @owners[patch.index()]
}
