import ./curve { Placement, curve_agrees, home }
import ./fracture { Fracture, foot }
import ./grid { Column, Patch, Row, Side, all_patches, rows }
import ./shape { Shape }

// Water is measured in steps, so that it can rise smoothly through a row.
pub const steps_per_row = 100

// What a shard does where it's laid. It's `adrift` if it touches nothing that's been mended.
pub type Fit = rocks | overlaps | adrift | clashes | seats

// A repair in progress. `seated` says which shards are back on the pot, and `water` is how many
// steps high the water stands.
pub type Mend {
  pub readonly shape: Frozen<Shape>,
  pub readonly fracture: Frozen<Fracture>,
  pub readonly seated: List<Bool>,
  pub readonly water: Int = 0,
}
  claim @seated.size == @fracture.shards.size and @seated[foot]
  claim 0 <= @water <= rows * steps_per_row
  // Water never stands above the bottom of any hole that remains.
  claim every patch: Patch {
    @seated[@fracture.owner(patch)] or @water <= patch.row * steps_per_row
  }
  claim every method { @goes_on_from(old self) }

// It's the same break of the same pot, a seated shard has stayed seated, and no water has left.
pub spec fn Mend.goes_on_from(self, earlier: Mend) -> Bool {
  identical(@shape, earlier.shape)
    and identical(@fracture, earlier.fracture)
    and @water >= earlier.water
    and every shard in 0..earlier.seated.size { @seated[shard] or not earlier.seated[shard] }
}

// So what each move keeps is kept by any number of moves.
pub proof fn going_on_adds_up(first: Mend, second: Mend, third: Mend) {
  require second.goes_on_from(first) and third.goes_on_from(second)
  claim third.goes_on_from(first)
}

pub fn Mend.new(take shape: Shape, take fracture: Fracture) -> Mend {
  claim every shard in 0..result.seated.size { result.seated[shard] == (shard == foot) }
  claim result.water == 0 and identical(result.fracture.value, fracture)

  seated = List.filled_by(fracture.shards.size, shard => shard == foot)
  Mend { shape: Frozen.of(shape), fracture: Frozen.of(fracture), seated }
}

pub fn Mend.is_loose(self, shard: Int) -> Bool { 0 <= shard < @seated.size and not @seated[shard] }

pub fn Mend.is_whole(self) -> Bool {
  claim result == every shard: Int { not @is_loose(shard) }

  not @seated.has(false)
}

pub fn Mend.loose_count(self) -> Int { @seated.count(is_seated => not is_seated) }

pub fn Mend.covers(self, patch: Patch) -> Bool { @seated[@fracture.owner(patch)] }

// Whether there's mended clay on this side of a place.
fn Mend.is_backed(self, place: Patch, side: Side) -> Bool {
  place.beside(side) is some(neighbor) and @covers(neighbor)
}

// No two breaks are alike, so a broken face matches only the patch that it broke from.
fn Mend.face_agrees(self, patch: Patch, side: Side, turn: Column) -> Bool {
  place = patch.turned(turn)
  not @is_backed(place, side) or place.beside(side) == patch.beside(side)
}

fn Mend.has_room(self, patches: [Patch], turn: Column) -> Bool {
  patches.all(patch => not @covers(patch.turned(turn)))
}

fn Mend.has_neighbor(self, patches: [Patch], turn: Column) -> Bool {
  patches.any(patch => Side.all.any(side => @is_backed(patch.turned(turn), side)))
}

fn Mend.edges_agree(self, patches: [Patch], turn: Column) -> Bool {
  patches.all(patch => Side.all.all(side => @face_agrees(patch, side, turn)))
}

pub fn Mend.fit(self, shard: Int, at: Placement) -> Fit {
  require @is_loose(shard)
  spec own = @fracture.shards[shard]

  // A shard seats only where its curve and its broken edges agree with its neighbors.
  claim if result == :seats {
    curve_agrees(@shape, own, at) and @has_neighbor(own, at.turn) and @edges_agree(own, at.turn)
  }

  // It never takes another shard's place, and with a neighbor it's never refused its own.
  claim (result == :seats) == (at == home and @has_neighbor(own, 0))

  // It rocks just where its curve is wrong.
  claim (result == :rocks) == not curve_agrees(@shape, own, at)

  patches = @fracture.shards[shard]
  if not curve_agrees(@shape, patches, at) { return :rocks }
  if not @has_room(patches, at.turn) { return :overlaps }
  if not @has_neighbor(patches, at.turn) { return :adrift }
  if @edges_agree(patches, at.turn) { :seats } else { :clashes }
}

// Seats a shard if it fits, and returns whether it did.
pub fn Mend.press(edit self, shard: Int, at: Placement) -> Bool {
  claim result == (old @is_loose(shard) and (old self).fit(shard, at) == :seats)
  claim identical(self, Mend { ..old self, seated: @seated })
  claim every other in 0..@seated.size {
    @seated[other] == ((old @seated)[other] or (result and other == shard))
  }

  if not @is_loose(shard) or @fit(shard, at) != :seats { return false }
  @seated[shard] = true
  true
}

// Where the water will run out, or none if the pot is whole.
pub fn Mend.lowest_hole(self) -> Patch? {
  claim if result is some(hole) { not @covers(hole) }
  claim every patch: Patch {
    @covers(patch) or (result is some(hole) and hole.row <= patch.row)
  }

  all_patches().first_where(patch => not @covers(patch))
}

fn Mend.is_missing_at(self, shard: Int, row: Row) -> Bool {
  @is_loose(shard) and @fracture.shards[shard].any(patch => patch.row == row)
}

// The missing shards whose places reach down to the height of the lowest hole.
pub fn Mend.leaks(self) -> List<Int> {
  claim every shard: Int {
    result.has(shard) == (@lowest_hole() is some(lowest) and @is_missing_at(shard, lowest.row))
  }

  // No shard is counted twice.
  claim every later in 0..result.size {
    every earlier in 0..later { result[earlier] != result[later] }
  }

  hole = @lowest_hole() else return []
  List.filled_by(@seated.size, shard => shard).filter(shard => @is_missing_at(shard, hole.row))
}

// How many steps of water the pot will hold.
pub fn Mend.holds(self) -> Int { (@lowest_hole()?.row else rows) * steps_per_row }

// Whatever the pot can't hold is spilled.
pub fn Mend.pour(edit self, steps: Size) {
  claim identical(self, Mend { ..old self, water: @water })
  claim old @water <= @water <= old @water + steps

  // None is lost until the water has reached a hole or the rim.
  claim @water == old @water + steps
    or @water == rows * steps_per_row
    or any patch: Patch { not @covers(patch) and @water == patch.row * steps_per_row }

  @water = min(@water + steps, @holds())
}

// No shard is left hanging in the air, and none is refused its place, whichever side its neighbor
// is on. This uses none of the helpers that `fit` does.
pub proof fn seats_just_against_mended_clay(mend: Mend, shard: Int, at: Placement) {
  require mend.is_loose(shard)

  spec touches_mended = any patch in mend.fracture.shards[shard] {
    any side: Side {
      patch.beside(side) is some(next) and mend.seated[mend.fracture.owner(next)]
    }
  }

  claim (mend.fit(shard, at) == :seats)
    == (touches_mended and at.rise == 0 and at.turn == 0 and at.twist == 0)
}

// A mend is never stuck, since the shard for its lowest hole will always seat there.
pub proof fn can_always_go_on(mend: Mend) {
  claim if mend.lowest_hole() is some(hole) { mend.fit(mend.fracture.owner(hole), home) == :seats }

  // What's below the lowest hole is mended, and so is a neighbor.
  hole = mend.lowest_hole() else return
  prove mend.fracture.shards[mend.fracture.owner(hole)].has(hole) and mend.is_backed(hole, :below)
}

// However a mend goes on, it holds more water just when all of its leaks have been seated.
pub proof fn climbs_once_leaks_are_seated(mend: Mend, later: Mend) {
  require mend.lowest_hole() is not none and later.goes_on_from(mend)
  claim (later.holds() > mend.holds()) == mend.leaks().all(shard => later.seated[shard])

  hole = mend.lowest_hole() else return

  prove every leak in mend.leaks() { later.seated[leak] or later.holds() <= mend.holds() } by {
    missing_shard_limits_water(later, leak, hole.row)
  }
}

proof fn missing_shard_limits_water(mend: Mend, shard: Int, row: Row) {
  claim if mend.is_missing_at(shard, row) { mend.holds() <= row * steps_per_row }
}

// No other shard has to go in first, to give a leak a neighbor.
pub proof fn each_leak_will_seat(mend: Mend, shard: Int) {
  require mend.leaks().has(shard)
  claim mend.is_loose(shard) and mend.fit(shard, home) == :seats

  // A leak reaches as low as any hole, so there's mended clay below it.
  hole = mend.lowest_hole() else return
  bottom = mend.fracture.shards[shard].first_where(patch => patch.row == hole.row) else return
  prove mend.fracture.shards[shard].has(bottom) and mend.is_backed(bottom, :below)
}

pub fn Mend.water_row(self) -> F64 { F64(@water) / F64(steps_per_row) }

pub fn Mend.is_full(self) -> Bool {
  // The game is never won with a hole in the pot.
  claim if result {
    every patch: Patch { @covers(patch) }
  }

  // It's won once a pot with no hole has all the water that it holds.
  claim result == (@lowest_hole() is none and @water == @holds())

  @water == rows * steps_per_row
}
