// A mend, and what the player is doing with it.
import random
import ../render/model { Model, build_models }
import ../render/space { Point }
import ../render/surface { Spot }
import ../rules/cracks { shatter, shatter_fairly }
import ../rules/curve { Placement, Twist, home, twist_steps }
import ../rules/fracture { Fracture, foot }
import ../rules/grid { columns, rows }
import ../rules/mend { Fit, Mend, steps_per_row }
import ../rules/pots { Pot }
import ../rules/wager { Entry, Ledger, Wager, worth }
import ../rules/zones { Zone }
import ./aim { lowest_row }
import ./proverbs { proverb_row }

// No hand is exact, so a shard slides by itself over this many rows or columns to where it fits.
const slack_rows = 2
const slack_columns = 4

// A key's step is too small to pass over such a place.
pub const row_step = F64(slack_rows + 1)
pub const column_step = F64(slack_columns + 1)

const rows_poured_a_second = 12.0
const seconds_of_spill = 2.5

// Anansi pours until the water has been running out for a while.
pub type Pouring = idle | filling | spilling(seconds: F64)

// A shard that's laid on the ghost stays before the viewer, while the pot turns under it.
pub type Place = carried(Point) | laid(Spot)

pub data Hand { shard: Int, place: Place }

// `scattered` has the shards in the order that they lie on the ground, and `facing` is the column
// of the pot that's toward the viewer. `has_just_seated` lasts until the player takes another shard
// or pours again. `failed_press` is where a wager's last press failed, until the shard moves.
// `attempt` counts the times that this break has been started over.
pub type Play {
  pub readonly pot: Pot,
  pub readonly seed: Int,
  pub readonly attempt: Int = 0,
  pub readonly mend: Mend,
  pub readonly models: Frozen<List<Model>>,
  pub readonly scattered: List<Int>,
  pub readonly twists: List<Twist>,
  pub readonly facing: F64 = 0.0,
  pub readonly hand: Hand? = none,
  pub readonly pouring: Pouring = :idle,
  pub readonly has_just_seated: Bool = false,
  pub readonly wager: Wager? = none,
  failed_press: (Int, Placement)? = none,
}
  // No move unseats a shard, lowers the water or changes the pot.
  claim every method {
    @mend.goes_on_from(old @mend)
      and @pot == old @pot
      and @seed == old @seed
      and @attempt == old @attempt
  }
  // Only a press seats a shard, and only pouring adds water.
  claim every method except [press, replay] { @mend.seated == old @mend.seated }
  claim every method except [pour_for, replay] { @mend.water == old @mend.water }
  // No move drops a wager, strikes out a cost or a call, or revives a wager that's lost.
  claim every method {
    if old @wager is some(earlier) { @wager is some(later) and later.goes_on_from(earlier) }
  }
  claim if @wager is some(wager) { wager.stake == @pot.stake }
  // Every other move is free.
  claim every pub method except [call, press, hint, pour_for, replay] {
    identical(@wager, old @wager)
  }
  // Only a press that has failed makes the next one free.
  claim every method except [press] { @failed_press is none or @failed_press == old @failed_press }
  // Every shard but the foot has a place on the ground.
  claim every shard in 1..@mend.seated.size { @scattered.has(shard) }
  // A shard is never both in the hand and on the pot.
  claim if @hand is some(hand) { @mend.is_loose(hand.shard) }

// Breaks a pot afresh, by this seed or one soon after it.
pub fn Play.dropped(pot: Pot, first_seed: Int, is_wager: Bool = false) -> Play {
  // No shard is a sliver.
  claim every patches in result.mend.fracture.shards { patches.size >= 60 }
  claim result.wager == (if is_wager { some(Wager(pot)) } else { none })

  (seed, fracture) = shatter_fairly(pot.shape(), pot.loose_shards, first_seed)
  Play { ..Play.from_pieces(pot, seed, fracture), wager: if is_wager { Wager(pot) } else { none } }
}

// Breaks a pot just as it broke before, even if that was saved with a sliver.
pub fn Play.new(pot: Pot, seed: Int, attempt: Int = 0) -> Play {
  Play { ..Play.from_pieces(pot, seed, shatter(pot.shape(), pot.loose_shards, seed)), attempt }
}

// The same shards, of the same pot, in the same spots on the ground and spun the same way.
pub spec fn Play.lies_like(self, other: Play) -> Bool {
  identical(@mend, other.mend)
    and @scattered == other.scattered
    and @twists == other.twists
    and identical(@facing, other.facing)
}

// Any attempt at a break begins just as the break first lay.
pub proof fn a_seed_gives_its_break_again(pot: Pot, first_seed: Int, is_wager: Bool, attempt: Int) {
  claim if Play.dropped(pot, first_seed, is_wager: is_wager) returns first {
    if Play(pot, first.seed, attempt: attempt) returns again { again.lies_like(first) }
  }
}

fn Play.from_pieces(pot: Pot, seed: Int, take fracture: Fracture) -> Play {
  shape = pot.shape()
  var rng = random.stream(seed, 1)
  var scattered = List.filled_by(fracture.shards.size - 1, i => i + 1)
  prove every shard in 1..fracture.shards.size {
    scattered[shard - 1] == shard and scattered.has(shard)
  }

  rng.shuffle(edit scattered)
  Play {
    pot,
    seed,
    models: Frozen.of(build_models(shape, fracture)),
    mend: Mend(shape, fracture),
    scattered,
    twists: List.filled_by(pot.loose_shards + 1, _ => Twist(rng.below(twist_steps))),
  }
}

// Brings the mend up to what a save has, as far as the rules allow. `water_level` is in steps.
pub fn Play.replay(edit self, seated: [Int], water_level: Int, ledger: Ledger? = none) {
  // It adds nothing that wasn't asked for.
  claim every shard in 0..@mend.seated.size {
    @mend.seated[shard] == (old @mend).seated[shard] or seated.has(shard)
  }

  // The water rises to that level, unless it's higher already or there's a hole below it.
  claim @mend.water == min(max(old @mend.water, water_level), @mend.holds())

  // A saved wager comes back with all of its costs and calls, or else lost.
  claim if ledger is some(saved) {
    @wager is some(wager) and (wager.is_lost() or wager.ledger.has_all_of(saved))
  }

  claim if ledger is none and old @wager is none { @wager is none }

  // It makes up no cost or call, and earns only what the water has reached.
  claim if @wager is some(wager) {
    every entry in wager.ledger.entries {
      (old @wager is some(earlier) and earlier.has(entry))
        or (ledger is some(saved) and saved.entries.has(entry))
        or (entry == :first_proverb and @mend.water >= 20 * steps_per_row)
        or (entry == :second_proverb and @mend.water >= 40 * steps_per_row)
    }
  }

  if ledger is some(saved) {
    var wager = @wager else Wager(@pot)
    wager.take_in(saved)
    @wager = wager
  }

  press_all(edit @mend, seated)
  if water_level > @mend.water {
    @mend.pour(min(water_level, rows * steps_per_row) - @mend.water)
  }

  if @hand is some(hand) and not @mend.is_loose(hand.shard) { @hand = none }
  @earn_threads()
}

// A shard may need a later one for its neighbor, so they're all tried once for each.
fn press_all(edit mend: Mend, shards: [Int]) {
  claim has_only_seated(old mend, mend, shards)

  for _ in 1..mend.seated.size {
    for shard in shards { _ = mend.press(shard, home) }
  }
}

spec fn has_only_seated(before: Mend, after: Mend, shards: [Int]) -> Bool {
  after.goes_on_from(before)
    and after.water == before.water
    and every shard in 0..after.seated.size {
      after.seated[shard] == before.seated[shard] or shards.has(shard)
    }
}

pub fn Play.is_begun(self) -> Bool {
  // A mend that isn't begun is thrown away unasked, so no shard of it has been seated or called.
  claim result == any shard in 1..@mend.seated.size { @mend.seated[shard] or @has_called(shard) }

  List
    .filled_by(@mend.seated.size, shard => shard)
    .any(shard => shard != foot and (@mend.seated[shard] or @has_called(shard)))
}

// A wager is on until it's lost, or the water reaches the rim.
pub fn Play.is_wagering(self) -> Bool {
  @wager is some(wager) and not wager.is_lost() and not @mend.is_full()
}

fn Play.has_called(self, shard: Int) -> Bool { @wager is some(wager) and wager.has_called(shard) }

// Whether the shard in the hand has to be called before it goes on the ghost.
pub fn Play.awaits_call(self) -> Bool {
  @hand is some(hand) and @is_wagering() and not @has_called(hand.shard)
}

fn Play.enter(edit self, entry: Entry) {
  if edit @wager is some(wager) { wager.enter(entry) }
}

// A wager that was on has paid this many threads, or been lost for want of them. No other pays.
spec fn Play.has_paid(self, cost: Int, before: Play) -> Bool {
  if before.is_wagering() and before.wager is some(earlier) {
    @wager is some(later) and later.is_changed_by(-cost, earlier)
  } else {
    identical(@wager, before.wager)
  }
}

// Calls the height of the shard in the hand, which then goes on the ghost.
pub fn Play.call(edit self, zone: Zone) {
  claim if old @awaits_call() and old @hand is some(hand) {
    @has_paid(if zone.is_right_for(@mend.fracture.shards[hand.shard]) { 0 } else { 1 }, old self)
  } else {
    identical(self, old self)
  }

  // It's that shard that has been called, and no other.
  claim not @awaits_call() and identical(@hand, old @hand)
  claim every other: Int {
    @hand?.shard == other or @has_called(other) == old @has_called(other)
  }

  if not @awaits_call() { return }
  shard = @hand?.shard else return
  is_right = zone.is_right_for(@mend.fracture.shards[shard])
  @enter(if is_right { :right_call(shard) } else { :wrong_call(shard) })
}

// Lays a loose shard halfway up the ghost, or holds it ready to go there once it's called. Any
// other that was in the hand goes back to the ground.
pub fn Play.pick_up(edit self, shard: Int) {
  if not @mend.is_loose(shard) { return }
  @hand = Hand { shard, place: :laid(Spot { row: F64(rows / 2), column: 0.0 }) }
  @has_just_seated = false
  @notice_move()
}

pub fn Play.pick_next(edit self) {
  after = if @hand is some(hand) and @scattered.find(hand.shard) is some(i) { i + 1 } else { 0 }
  in_turn = @scattered[after..] + @scattered[..after]
  if in_turn.first_where(it => @mend.is_loose(it)) is some(shard) { @pick_up(shard) }
}

// Hands over the shard for the lowest hole, and brings that hole to the front. The player still has
// to find which way up it goes, and how high.
pub fn Play.hint(edit self) {
  claim if @mend.lowest_hole() is some(hole) { @hand?.shard == @mend.fracture.owner(hole) }

  // In a wager it counts as called, and is paid for once.
  claim @has_paid(old @hint_cost(), old self) and @hint_cost() == 0
  claim if @mend.lowest_hole() is not none { not @awaits_call() }

  hole = @mend.lowest_hole() else return
  shard = @mend.fracture.owner(hole)
  @enter(:favor(shard))
  if @hand?.shard != shard { @pick_up(shard) }
  aside = if @hand?.place is some(:laid(spot)) { spot.column } else { 0.0 }
  @facing = @models[shard].middle.column - aside
  @notice_move()
}

pub fn Play.hint_cost(self) -> Int {
  claim result
    == if @is_wagering()
        and @wager is some(wager)
        and @mend.lowest_hole() is some(hole)
        and not wager.has(:favor(@mend.fracture.owner(hole))) {
          2
        } else {
          0
        }

  (some(wager), some(hole)) = (@wager, @mend.lowest_hole()) else return 0
  favor = Entry.favor(@mend.fracture.owner(hole))
  if wager.is_lost() or wager.has(favor) { 0 } else { -worth(favor) }
}

pub fn Play.put_down(edit self) {
  @hand = none
  @notice_move()
}

pub fn Play.move_to(edit self, place: Place) {
  if @awaits_call() { return }
  if edit @hand is some(hand) { hand.place = place }
  @notice_move()
}

pub fn Play.slide(edit self, rise: F64) {
  if @hand?.place is some(:laid(spot)) {
    @move_to(:laid(Spot { ..spot, row: (spot.row + rise).clamp(F64(lowest_row), F64(rows - 1)) }))
  }
}

pub fn Play.spin(edit self, twelfths: Int) {
  shard = @hand?.shard else return
  @twists[shard] = (@twists[shard] + twelfths).floor_mod(twist_steps)
  @notice_move()
}

// Moves the near side of the pot to the right.
pub fn Play.turn_pot(edit self, by_columns: F64) {
  @facing -= by_columns
  @notice_move()
}

fn Play.notice_move(edit self) {
  if not @is_unmoved() { @failed_press = none }
}

// Whether the shard in the hand is lying just where its press failed.
fn Play.is_unmoved(self) -> Bool {
  @failed_press is some((shard, at))
    and @trial() is some(tried)
    and tried.shard == shard
    and tried.at == at
}

// The shard that's on the ghost, and where it has come to rest.
pub data Trial { shard: Int, at: Placement, fit: Fit }

pub fn Play.trial(self) -> Trial? {
  claim (result is not none) == (@hand?.place is some(:laid(_)) and not @awaits_call())
  claim if result is some(tried) {
    @hand?.shard == tried.shard
      and tried.at.twist == @twists[tried.shard]
      and tried.fit == @mend.fit(tried.shard, tried.at)
  }

  // While a wager is on, no shard reaches the ghost uncalled, and none is held back once it's
  // called.
  claim if @hand is some(hand) and hand.place is :laid(_) {
    (result is none)
      == (@wager is some(wager)
        and not wager.is_lost()
        and not @mend.is_full()
        and not wager.has_called(hand.shard))
  }

  if @awaits_call() { return none }
  Hand { shard, place: :laid(spot) } = try @hand else return none
  middle = @models[shard].middle
  rise = (spot.row - middle.row).round().to_int_clamped()
  turn = (spot.column + @facing - middle.column).round().to_int_clamped().floor_mod(columns)
  at = Placement {
    rise: if rise.abs() <= slack_rows { 0 } else { rise },
    turn,
    twist: @twists[shard],
  }

  is_close = min(turn, columns - turn) <= slack_columns
  if is_close and @mend.fit(shard, Placement { ..at, turn: 0 }) == :seats {
    return Trial { shard, at: home, fit: :seats }
  }

  Trial { shard, at, fit: @mend.fit(shard, at) }
}

// Returns whether the shard in the hand seated. A random `stamp` tells this press from another
// tab's.
pub fn Play.press(edit self, stamp: Int = 0) -> Bool {
  // It seats just when the trial said that it would, and no other shard does.
  claim result == ((old self).trial()?.fit == some(:seats))
  claim every shard in 0..@mend.seated.size {
    @mend.seated[shard] == ((old @mend).seated[shard] or (result and (old @hand)?.shard == shard))
  }

  // In a wager, a press that fails on the ghost costs a thread, unless it's the last one over
  // again.
  spec has_failed = not result and (old self).trial() is not none
  claim @has_paid(if has_failed and not old @is_unmoved() { 1 } else { 0 }, old self)
  claim if has_failed and @is_wagering() { @is_unmoved() }

  tried = @trial() else return false
  if not @mend.press(tried.shard, tried.at) {
    if @is_wagering() and @wager is some(wager) and not @is_unmoved() {
      @enter(wager.new_press(stamp))
      @failed_press = (tried.shard, tried.at)
    }

    return false
  }

  @hand = none
  @failed_press = none
  @has_just_seated = true
  true
}

// The pot turns to show where it will leak, unless that would move it from under a shard.
pub fn Play.start_pouring(edit self) {
  @pouring = :filling
  @has_just_seated = false
  if @hand is none and @mend.lowest_hole() is some(hole) {
    @facing = F64(hole.column) - column_step
  }
}

pub fn Play.pour_for(edit self, seconds: F64) {
  // No water comes unless the player has asked for it.
  claim if old @pouring == :idle { identical(self, old self) }

  // Anansi doesn't stop while the pot could hold more.
  claim if old @pouring != :idle and @mend.water < @mend.holds() { @pouring == :filling }

  // Pouring is free, and each of the two lower proverbs earns one thread when the water reaches it.
  claim if old @pouring != :idle and old @is_wagering() and old @wager is some(earlier) {
    spec first = if @mend.water >= 20 * steps_per_row and not earlier.has(:first_proverb) {
      1
    } else {
      0
    }

    spec second = if @mend.water >= 40 * steps_per_row and not earlier.has(:second_proverb) {
      1
    } else {
      0
    }

    @has_paid(-first - second, old self)
  }

  if @pouring == :idle { return }
  @mend.pour(
    (seconds * rows_poured_a_second * F64(steps_per_row)).to_int_clamped(0, rows * steps_per_row)
  )
  @earn_threads()
  @pouring = match @pouring {
    _ if @mend.water < @mend.holds() => :filling
    :spilling(so_far) if so_far >= seconds_of_spill => :idle
    :spilling(so_far) => :spilling(so_far + seconds)
    else => :spilling(0.0)
  }
}

fn Play.earn_threads(edit self) {
  if @mend.water >= proverb_row(0) * steps_per_row { @enter(:first_proverb) }
  if @mend.water >= proverb_row(1) * steps_per_row { @enter(:second_proverb) }
}

// The threads that were left when the wager was won.
pub fn Play.score(self) -> Int? {
  claim (result is not none) == (@mend.is_full() and @wager is some(wager) and not wager.is_lost())
  claim if result is some(score) {
    score >= 0 and @wager is some(wager) and score == wager.threads()
  }

  wager = try @wager
  if @mend.is_full() and not wager.is_lost() { wager.threads() } else { none }
}
