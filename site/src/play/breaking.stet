// How a play begins, with its shards on the ground.
part of play

// Breaks a pot afresh, by this seed or one soon after it.
pub fn Play.dropped(pot: Pot, first_seed: Int, is_wager: Bool = false) -> Play {
  // No shard is a sliver.
  claim every patches in result.mend.fracture.shards { patches.size >= 60 }
  claim result.wager == (if is_wager { some(Wager(pot)) } else { none })

  (seed, fracture) = shatter_fairly(pot.shape(), pot.loose_shards, first_seed)
  Play { ..Play.from_pieces(pot, seed, fracture), wager: if is_wager { Wager(pot) } else { none } }
}

// Breaks a pot just as it broke before, even if that was saved with a sliver.
pub fn Play.new(pot: Pot, seed: Int, attempt: Int = 0) -> Play {
  Play { ..Play.from_pieces(pot, seed, shatter(pot.shape(), pot.loose_shards, seed)), attempt }
}

// The same shards, of the same pot, in the same spots on the ground and spun the same way.
pub spec fn Play.lies_like(self, other: Play) -> Bool {
  identical(@mend, other.mend)
    and @scattered == other.scattered
    and @twists == other.twists
    and identical(@facing, other.facing)
}

// Any attempt at a break begins just as the break first lay.
pub proof fn a_seed_gives_its_break_again(pot: Pot, first_seed: Int, is_wager: Bool, attempt: Int) {
  claim if Play.dropped(pot, first_seed, is_wager: is_wager) returns first {
    if Play(pot, first.seed, attempt: attempt) returns again { again.lies_like(first) }
  }
}

fn Play.from_pieces(pot: Pot, seed: Int, take fracture: Fracture) -> Play {
  shape = pot.shape()
  var rng = random.stream(seed, 1)
  var scattered = List.filled_by(fracture.shards.size - 1, i => i + 1)
  prove every shard in 1..fracture.shards.size {
    scattered[shard - 1] == shard and scattered.has(shard)
  }

  rng.shuffle(edit scattered)
  Play {
    pot,
    seed,
    models: Frozen.of(build_models(shape, fracture)),
    mend: Mend(shape, fracture),
    scattered,
    twists: List.filled_by(pot.loose_shards + 1, _ => Twist(rng.below(twist_steps))),
  }
}
