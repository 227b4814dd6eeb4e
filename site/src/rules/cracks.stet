// Breaks a pot. Shards spread from scattered patches until they meet, so each is in one piece.
import math { tau }
import random { Rng }
import ./fracture { Fracture, foot }
import ./grid { Patch, Side, columns, patch_count, rows }
import ./shape { Shape }

// These rows are under the pot, where a player couldn't see a crack.
const foot_rows = 12

// With fewer, one shard could take the whole neck.
const rim_shards = 3

// A shard with fewer patches is a sliver.
const least_patches = 60

data Reach { patch: Patch, shard: Int, distance: F64 }

// About one seed in 2,500 leaves a sliver of the Pot of wisdom, so this counts up from `first_seed`
// until a break has none. It returns that seed and its break.
pub fn shatter_fairly(shape: Shape, loose_shards: Size, first_seed: Int) -> (Int, Fracture) {
  var seed = first_seed
  loop {
    broken = shatter(shape, loose_shards, seed)
    if broken.shards.all(patches => patches.size >= least_patches) { return (seed, broken) }
    seed += 1
  }
}

// A save has only a seed and its shards' numbers, so a seed has to go on giving the same break.
pub fn shatter(shape: Shape, loose_shards: Size, seed: Int) -> Fracture {
  var rng = random.new(seed)
  origins = scatter(shape, loose_shards, edit rng)
  phase = tau * rng.float()
  var owners: List<Int?> = List.filled(patch_count, none)
  var frontier = Heap<Reach>()
  for i, patch in origins {
    frontier.push(Reach { patch, shard: i + 1, distance: 0.0 }, is_nearer)
  }

  while frontier.pop(is_nearer) is some(reach) {
    if owners[reach.patch.index()] is not none or is_in_foot(reach.patch, phase) { continue }
    owners[reach.patch.index()] = reach.shard
    for side in Side.all {
      patch = reach.patch.beside(side) else continue
      if owners[patch.index()] is not none { continue }
      distance = distance_between(shape, origins[reach.shard - 1], patch)
        + wander(patch, phase * F64(reach.shard))
      frontier.push(Reach { patch, shard: reach.shard, distance }, is_nearer)
    }
  }

  Fracture(owners, loose_shards)
}

fn is_nearer(a: Reach, b: Reach) -> Bool { a.distance < b.distance }

fn angle_of(patch: Patch) -> F64 { tau * F64(patch.column) / F64(columns) }

// The foot's edge is a zigzag that rises up to six rows.
fn is_in_foot(patch: Patch, phase: F64) -> Bool {
  angle = angle_of(patch)
  teeth = (3.0 * angle + phase).sin().asin() + 0.8 * (7.0 * angle - 2.0 * phase).sin().asin()
  F64(patch.row - foot_rows) < 3.0 + teeth
}

// Clay is uneven, so a crack strays by a few millimeters from halfway between two origins.
fn wander(patch: Patch, phase: F64) -> F64 {
  (angle, row) = (angle_of(patch), F64(patch.row))
  6.0 * (5.0 * angle + 0.21 * row + phase).sin().asin()
    + 4.0 * (8.0 * angle - 0.33 * row + 3.0 * phase).sin().asin()
}

// Each origin is the roomiest of several tries, so that a sliver is rare.
fn scatter(shape: Shape, count: Size, edit rng: Rng) -> List<Patch> {
  first = Patch { row: rows - 4, column: rng.below(columns) }
  var origins = List.filled_by(rim_shards, i => first.turned(i * columns / rim_shards))
  while origins.size < count {
    tries = List.filled_by(16, _ => Patch { row: rng.between(20, 48), column: rng.below(columns) })
    origins.push(tries.max_by(patch => room_around(shape, patch, origins)) else panic("no tries"))
  }

  origins
}

fn room_around(shape: Shape, patch: Patch, others: [Patch]) -> Int {
  others.map(other => distance_between(shape, patch, other).to_int_clamped()).min() else 0
}

fn distance_between(shape: Shape, a: Patch, b: Patch) -> F64 {
  (from, to) = (shape.ring_at(F64(a.row)), shape.ring_at(F64(b.row)))
  angle = angle_of(a) - angle_of(b)
  across = (from.radius - to.radius * angle.cos()).hypot(to.radius * angle.sin())
  across.hypot(from.height - to.height)
}
