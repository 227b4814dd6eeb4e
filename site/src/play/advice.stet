// Says in words what the player's hands would feel.
import ../rules/curve { bend_at, twist_steps }
import ./play { Play, Trial }

// A smaller difference of radius, in microns, is too hard to see to be worth a mention.
const plain_difference = 25_000

pub fn advice_for(game: Play) -> Text {
  if game.trial() is some(trial) { return feel_of(game, trial) }
  if game.hand is not none { return "Carry it to the ghost of the pot." }
  if game.mend.is_full() {
    return "It holds to the rim. Anansi will share its wisdom this time."
  }

  if game.pouring == :filling { return "The water climbs…" }
  if game.mend.water == game.mend.holds() {
    height = game.mend.shape.ring_at(game.mend.water_row()).height / 10.0
    needed = game.mend.leaks().size.with_noun("shard", "shards")
    return "The water runs out {height.to_fixed(1)} cm up. Seat {needed} where it leaks, and it will climb."
  }

  match game.mend.loose_count() {
    0 => "The pot is whole. Pour, and see if it holds."
    _ if not game.is_begun() => "Anansi’s pot has fallen from the tree. Drag a thick shard onto its ghost, just above the foot."
    loose => "Anansi’s silk holds it fast. {loose.with_noun("shard", "shards")} to go."
  }
}

fn feel_of(game: Play, trial: Trial) -> Text {
  match trial.fit {
    :rocks => "It rocks. {why_it_rocks(game, trial)}"
    :overlaps => "It lies still at this height, but mended clay is in its way. Turn the pot."
    :clashes => "It lies still at this height, but the broken edges don’t match. Turn the pot."
    :adrift =>
      "It lies still at this height, but has no neighbor here. Turn the pot, or mend lower first."
    :seats => "Its curve and its edges agree. Press it in!"
  }
}

fn why_it_rocks(game: Play, trial: Trial) -> Str {
  if trial.at.twist == twist_steps / 2 { return "It’s upside down: the thick edge goes below." }
  if trial.at.twist != 0 { return "Spin it until its bands lie level." }

  row = game.models[trial.shard].middle.row.to_int_clamped()
  (own, under) = (bend_at(game.mend.shape, row), bend_at(game.mend.shape, row + trial.at.rise))
  if own.radius < under.radius - plain_difference {
    "It bends too tightly, so it’s from a narrower part."
  } else if own.radius > under.radius + plain_difference {
    "It’s too flat, so it’s from a wider part."
  } else if own.wall > under.wall {
    "Its wall is too thick, so it’s from lower down."
  } else {
    "Its wall is too thin, so it’s from higher up."
  }
}
