// How Anansi pours.
part of play

const rows_poured_a_second = 12.0
const seconds_of_spill = 2.5

// Anansi pours until the water has been running out for a while.
pub type Pouring = idle | filling | spilling(seconds: F64)

// The pot turns to show where it will leak, unless that would move it from under a shard.
pub fn Play.start_pouring(edit self) {
  @pouring = :filling
  @has_just_seated = false
  if @hand is none and @mend.lowest_hole() is some(hole) {
    @shift(:face(F64(hole.column) - column_step))
  }
}

pub fn Play.pour_for(edit self, seconds: F64) {
  // No water comes unless the player has asked for it.
  claim if old @pouring == :idle { identical(self, old self) }

  // Anansi doesn't stop while the pot could hold more.
  claim if old @pouring != :idle and @mend.water < @mend.holds() { @pouring == :filling }

  claim if old @pouring != :idle and old @is_wagering() and old @wager is some(earlier) {
    @has_paid(-@threads_due(earlier), old self)
  }

  if @pouring == :idle { return }
  @mend.pour(
    (seconds * rows_poured_a_second * F64(steps_per_row)).to_int_clamped(0, rows * steps_per_row)
  )
  @earn_threads()
  @pouring = match @pouring {
    _ if @mend.water < @mend.holds() => :filling
    :spilling(so_far) if so_far >= seconds_of_spill => :idle
    :spilling(so_far) => :spilling(so_far + seconds)
    else => :spilling(0.0)
  }
}
