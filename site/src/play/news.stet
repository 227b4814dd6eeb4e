// Says what last happened in a wager.
import ../rules/wager { Entry, Wager, worth }
import ../rules/zones { Zone }
import ./play { Play }

pub fn news_of(game: Play, wager: Wager) -> Text {
  if wager.ledger.lost_by is some(entry) {
    return "{cost_of(entry)}, and you had {wager.threads()}.{zones_after(game, entry)}"
  }

  if game.score() is some(score) {
    return "Full, with {threads(score)} to spare. You score {score}."
  }

  match wager.ledger.entries.last() {
    some(:first_proverb) => "The first proverb earned 1 thread."
    some(:second_proverb) => "The second proverb earned 1 thread."
    _ if game.awaits_call() => "A wrong call costs 1 thread. Putting it down is free."
    none => "Fill the pot, and spend no more silk than you have."
    some(entry) if entry is :right_call(_) => "A right call!{zones_after(game, entry)}"
    some(entry) => "{cost_of(entry)}.{zones_after(game, entry)}"
  }
}

pub fn threads(count: Int) -> Text { count.with_noun("thread", "threads") }

fn cost_of(entry: Entry) -> Text {
  deed = match entry {
    :favor(_) => "Asking Anansi"
    :failed_press(_) => "A failed press"
    else => "A wrong call"
  }

  "{deed} cost {threads(-worth(entry))}"
}

// Once another shard is in the hand, the zones would seem to be that one's.
fn zones_after(game: Play, entry: Entry) -> Text {
  if entry is (:right_call(shard) | :wrong_call(shard)) and (game.hand?.shard else shard) == shard {
    " It’s {zones_of(game, shard)}."
  } else {
    ""
  }
}

// A save that's been tampered with may name a shard that the pot doesn't have.
fn zones_of(game: Play, shard: Int) -> Text {
  patches = game.mend.fracture.shards.get(shard) else return "not from this pot"
  Zone.all.filter(zone => zone.is_right_for(patches)).map(zone => zone.label).join(" or ")
}
