// A mend, and what the player is doing with it. This file has the type, and what no move may break.
import random
import ../render/model { Model, build_models }
import ../render/space { Point }
import ../render/surface { Spot }
import ../rules/cracks { shatter, shatter_fairly }
import ../rules/curve { Placement, Twist, home, twist_steps }
import ../rules/fracture { Fracture, foot }
import ../rules/grid { columns, rows }
import ../rules/mend { Fit, Mend, steps_per_row }
import ../rules/pots { Pot }
import ../rules/wager { Entry, Ledger, Wager, worth }
import ../rules/zones { Zone }
import ./aim { lowest_row }
import ./proverbs { proverb_row }

part breaking, hand, pouring, costs, replay

// `scattered` has the shards in the order that they lie on the ground, and `facing` is the column
// of the pot that's toward the viewer. `has_just_seated` lasts until the player takes another shard
// or pours again. `failed_press` is where a wager's last press failed, until the shard moves.
// `attempt` counts the times that this break has been started over.
pub type Play {
  pub readonly pot: Pot,
  pub readonly seed: Int,
  pub readonly attempt: Int = 0,
  pub readonly mend: Mend,
  pub readonly models: Frozen<List<Model>>,
  pub readonly scattered: List<Int>,
  pub readonly twists: List<Twist>,
  pub readonly facing: F64 = 0.0,
  pub readonly hand: Hand? = none,
  pub readonly pouring: Pouring = :idle,
  pub readonly has_just_seated: Bool = false,
  pub readonly wager: Wager? = none,
  failed_press: (Int, Placement)? = none,
}
  // No move unseats a shard, lowers the water or changes the pot.
  claim every method {
    @mend.goes_on_from(old @mend)
      and @pot == old @pot
      and @seed == old @seed
      and @attempt == old @attempt
  }
  // Only a press seats a shard, and only pouring adds water.
  claim every method except [press, replay] { @mend.seated == old @mend.seated }
  claim every method except [pour_for, replay] { @mend.water == old @mend.water }
  // No move drops a wager, strikes out a cost or a call, or revives a wager that's lost.
  claim every method {
    if old @wager is some(earlier) { @wager is some(later) and later.goes_on_from(earlier) }
  }
  claim if @wager is some(wager) { wager.stake == @pot.stake }
  // Every other move is free.
  claim every pub method except [call, press, hint, pour_for, replay] {
    identical(@wager, old @wager)
  }
  // Only a press that has failed makes the next one free.
  claim every method except [press, pay_for_failed_press] {
    @failed_press is none or @failed_press == old @failed_press
  }
  // No move leaves it free once the shard lies elsewhere. The two exceptions only seat a shard.
  claim every method except [press, replay] {
    @failed_press is none
      or @is_unmoved()
      or (identical(@hand, old @hand)
        and @twists == old @twists
        and identical(@facing, old @facing))
  }
  // Every shard but the foot has a place on the ground.
  claim every shard in 1..@mend.seated.size { @scattered.has(shard) }
  // A shard is never both in the hand and on the pot.
  claim if @hand is some(hand) { @mend.is_loose(hand.shard) }

pub fn Play.is_begun(self) -> Bool {
  // A mend that isn't begun is thrown away unasked, so no shard of it has been seated or called.
  claim result == any shard in 1..@mend.seated.size { @mend.seated[shard] or @has_called(shard) }

  List
    .filled_by(@mend.seated.size, shard => shard)
    .any(shard => shard != foot and (@mend.seated[shard] or @has_called(shard)))
}
