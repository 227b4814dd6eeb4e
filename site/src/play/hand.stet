// Taking a shard, moving it over the ghost, and pressing it in.
part of play

// No hand is exact, so a shard slides by itself over this many rows or columns to where it fits.
const slack_rows = 2
const slack_columns = 4

// A key's step is too small to pass over such a place.
pub const row_step = F64(slack_rows + 1)
pub const column_step = F64(slack_columns + 1)

// A shard that's laid on the ghost stays before the viewer, while the pot turns under it.
pub type Place = carried(Point) | laid(Spot)

pub data Hand { shard: Int, place: Place }

// The three things that decide where a shard lies on the pot.
type Shift = hold(Hand?) | twist(shard: Int, to: Twist) | face(column: F64)

// Every move is made through this, so that a wager hears of it.
fn Play.shift(edit self, change: Shift) {
  proved require if change is :hold(some(hand)) { @mend.is_loose(hand.shard) }

  match change {
    :hold(hand) => @hand = hand
    :twist(shard, to) => @twists[shard] = to
    :face(column) => @facing = column
  }

  @forget_press_if_moved()
}

// Lays a loose shard halfway up the ghost, or holds it ready to go there once it's called. Any
// other that was in the hand goes back to the ground.
pub fn Play.pick_up(edit self, shard: Int) {
  if not @mend.is_loose(shard) { return }
  @shift(:hold(Hand { shard, place: :laid(Spot { row: F64(rows / 2), column: 0.0 }) }))
  @has_just_seated = false
}

pub fn Play.pick_next(edit self) {
  after = if @hand is some(hand) and @scattered.find(hand.shard) is some(i) { i + 1 } else { 0 }
  in_turn = @scattered[after..] + @scattered[..after]
  if in_turn.first_where(it => @mend.is_loose(it)) is some(shard) { @pick_up(shard) }
}

// Hands over the shard for the lowest hole, and brings that hole to the front. The player still has
// to find which way up it goes, and how high.
pub fn Play.hint(edit self) {
  claim if @mend.lowest_hole() is some(hole) { @hand?.shard == @mend.fracture.owner(hole) }
  claim @has_paid(old @hint_cost(), old self) and @hint_cost() == 0
  claim if @mend.lowest_hole() is not none { not @awaits_call() }

  hole = @mend.lowest_hole() else return
  shard = @mend.fracture.owner(hole)
  @pay_for_hint(shard)
  if @hand?.shard != shard { @pick_up(shard) }
  aside = if @hand?.place is some(:laid(spot)) { spot.column } else { 0.0 }
  @shift(:face(@models[shard].middle.column - aside))
}

pub fn Play.put_down(edit self) { @shift(:hold(none)) }

pub fn Play.move_to(edit self, place: Place) {
  if @awaits_call() { return }
  shard = @hand?.shard else return
  @shift(:hold(Hand { shard, place }))
}

pub fn Play.slide(edit self, rise: F64) {
  if @hand?.place is some(:laid(spot)) {
    @move_to(:laid(Spot { ..spot, row: (spot.row + rise).clamp(F64(lowest_row), F64(rows - 1)) }))
  }
}

pub fn Play.spin(edit self, twelfths: Int) {
  shard = @hand?.shard else return
  @shift(:twist(shard, (@twists[shard] + twelfths).floor_mod(twist_steps)))
}

// Moves the near side of the pot to the right.
pub fn Play.turn_pot(edit self, by_columns: F64) { @shift(:face(@facing - by_columns)) }

// The shard that's on the ghost, and where it has come to rest.
pub data Trial { shard: Int, at: Placement, fit: Fit }

pub fn Play.trial(self) -> Trial? {
  claim (result is not none) == (@hand?.place is some(:laid(_)) and not @awaits_call())
  claim if result is some(tried) {
    @hand?.shard == tried.shard
      and tried.at.twist == @twists[tried.shard]
      and tried.fit == @mend.fit(tried.shard, tried.at)
  }

  // While a wager is on, no shard reaches the ghost uncalled, and none is held back once it's
  // called.
  claim if @hand is some(hand) and hand.place is :laid(_) {
    (result is none)
      == (@wager is some(wager)
        and not wager.is_lost()
        and not @mend.is_full()
        and not wager.has_called(hand.shard))
  }

  if @awaits_call() { return none }
  Hand { shard, place: :laid(spot) } = try @hand else return none
  middle = @models[shard].middle
  rise = (spot.row - middle.row).round().to_int_clamped()
  turn = (spot.column + @facing - middle.column).round().to_int_clamped().floor_mod(columns)
  at = Placement {
    rise: if rise.abs() <= slack_rows { 0 } else { rise },
    turn,
    twist: @twists[shard],
  }

  is_close = min(turn, columns - turn) <= slack_columns
  if is_close and @mend.fit(shard, Placement { ..at, turn: 0 }) == :seats {
    return Trial { shard, at: home, fit: :seats }
  }

  Trial { shard, at, fit: @mend.fit(shard, at) }
}

// Returns whether the shard in the hand seated. A random `stamp` tells this press from another
// tab's.
pub fn Play.press(edit self, stamp: Int = 0) -> Bool {
  // It seats just when the trial said that it would, and no other shard does.
  claim result == ((old self).trial()?.fit == some(:seats))
  claim every shard in 0..@mend.seated.size {
    @mend.seated[shard] == ((old @mend).seated[shard] or (result and (old @hand)?.shard == shard))
  }

  claim @has_paid(old @press_cost(), old self)
  claim if not result and (old self).trial() is not none and @is_wagering() { @is_unmoved() }

  tried = @trial() else return false
  if not @mend.press(tried.shard, tried.at) {
    @pay_for_failed_press(tried, stamp)
    return false
  }

  @hand = none
  @has_just_seated = true
  true
}
