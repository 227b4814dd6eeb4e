// The three heights that a shard can be called at, in a wager.
import ./grid { Patch, rows }

// A zone has the rows from `bottom` up to `top`, but not that one.
pub table Zone | label: Str | bottom: Int | top: Int {
  low          | "Low"      | 0           | 30
  middle       | "Middle"   | 30          | 45
  high         | "High"     | 45          | rows
}

// Whether this is a right call for the shard that has these patches.
pub fn Zone.is_right_for(self, patches: [Patch]) -> Bool {
  // At least a quarter of them lie in the zone.
  claim result == match self {
    :low => 4 * patches.count(patch => patch.row <= 29) >= patches.size
    :middle => 4 * patches.count(patch => 30 <= patch.row <= 44) >= patches.size
    :high => 4 * patches.count(patch => patch.row >= 45) >= patches.size
  }

  4 * patches.count(patch => @bottom <= patch.row < @top) >= patches.size
}

// No shard costs a thread whatever the player calls.
pub proof fn some_call_is_right(patches: [Patch]) {
  claim Zone.low.is_right_for(patches)
    or Zone.middle.is_right_for(patches)
    or Zone.high.is_right_for(patches)

  zones_share_out(patches)
}

proof fn zones_share_out(patches: [Patch]) {
  claim patches.size
    == patches.count(patch => patch.row <= 29)
      + patches.count(patch => 30 <= patch.row <= 44)
      + patches.count(patch => patch.row >= 45)

  if patches.size > 0 { zones_share_out(patches[1..]) }
}
