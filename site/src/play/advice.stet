// Says in words what the player's hands would feel.
import ../rules/curve { bend_at, twist_steps }
import ../rules/mend { Mend }
import ./play { Play, Trial }

// A smaller difference of radius, in microns, is too hard to see to be worth a mention.
const plain_difference = 25_000

pub fn advice_for(game: Play) -> Text {
  // In a wager, it doesn't tell whether a shard will seat.
  claim if game.is_wagering() and game.trial() is some(trial) {
    result == (if trial.fit == :rocks { "It rocks." } else { "It lies still." })
  }

  if game.trial() is some(trial) { return feel_of(game, trial) }
  if game.awaits_call() { return "Call its height: Low, Middle or High." }
  if game.hand is not none { return "Carry it to the ghost of the pot." }
  if game.mend.is_full() {
    return "It holds to the rim. Anansi will share its wisdom this time."
  }

  is_held_back = game.mend.water == game.mend.holds()
  if game.has_just_seated {
    return "It’s in! {if is_held_back { leaks_left(game.mend) } else { progress_of(game) }}"
  }

  if game.pouring == :filling { return "The water climbs…" }
  if is_held_back { where_it_runs_out(game.mend) } else { progress_of(game) }
}

fn progress_of(game: Play) -> Text {
  match game.mend.loose_count() {
    0 => "The pot is whole, with 0 shards to go. Pour, and see if it holds."
    loose if loose < game.pot.loose_shards => "Anansi’s silk holds it fast. {shards(loose)} to go."
    _ if game.is_wagering() =>
      "The wager is on. Take a thick shard, look it over, and call its height."
    else => "Anansi’s pot has fallen from the tree. Drag a thick shard onto its ghost, just above the foot."
  }
}

fn where_it_runs_out(mend: Mend) -> Text {
  needed = shards(mend.leaks().size)
  "The water runs out {water_height(mend)} up. Seat {needed} where it leaks, and it will climb."
}

fn leaks_left(mend: Mend) -> Text {
  (loose, leaks) = (shards(mend.loose_count()), mend.leaks().size.with_noun("leak is", "leaks are"))
  "{loose} to go. {leaks} left before the water can climb past {water_height(mend)}."
}

fn shards(count: Int) -> Text { count.with_noun("shard", "shards") }

fn water_height(mend: Mend) -> Text {
  "{(mend.shape.ring_at(mend.water_row()).height / 10.0).to_fixed(1)} cm"
}

fn feel_of(game: Play, trial: Trial) -> Text {
  if game.is_wagering() {
    return if trial.fit == :rocks { "It rocks." } else { "It lies still." }
  }

  match trial.fit {
    :rocks => "It rocks. {why_it_rocks(game, trial)}"
    :overlaps => "It lies still at this height, but mended clay is in its way. Turn the pot."
    :clashes => "It lies still at this height, but the broken edges don’t match. Turn the pot."
    :adrift =>
      "It lies still at this height, but has no neighbor here. Turn the pot, or mend lower first."
    :seats => "Its curve and its edges agree. Press it in!"
  }
}

fn why_it_rocks(game: Play, trial: Trial) -> Str {
  if trial.at.twist == twist_steps / 2 { return "It’s upside down: the thick edge goes below." }
  if trial.at.twist != 0 { return "Spin it until its bands lie level." }

  row = game.models[trial.shard].middle.row.to_int_clamped()
  (own, under) = (bend_at(game.mend.shape, row), bend_at(game.mend.shape, row + trial.at.rise))
  if own.radius < under.radius - plain_difference {
    "It bends too tightly, so it’s from a narrower part."
  } else if own.radius > under.radius + plain_difference {
    "It’s too flat, so it’s from a wider part."
  } else if own.wall > under.wall {
    "Its wall is too thick, so it’s from lower down."
  } else {
    "Its wall is too thin, so it’s from higher up."
  }
}
