// What each move costs or earns in a wager: a call, asking Anansi, a press and a pour, in that
// order. Each `spec fn` is what a move's claim says, so it's kept apart from the code that it
// checks.
part of play

// A wager is on until it's lost, or the water reaches the rim.
pub fn Play.is_wagering(self) -> Bool {
  @wager is some(wager) and not wager.is_lost() and not @mend.is_full()
}

// The threads that were left when the wager was won.
pub fn Play.score(self) -> Int? {
  claim (result is not none) == (@mend.is_full() and @wager is some(wager) and not wager.is_lost())
  claim if result is some(score) {
    score >= 0 and @wager is some(wager) and score == wager.threads()
  }

  wager = try @wager
  if @mend.is_full() and not wager.is_lost() { wager.threads() } else { none }
}

fn Play.enter(edit self, entry: Entry) {
  if edit @wager is some(wager) { wager.enter(entry) }
}

// A wager that was on has paid this many threads, or been lost for want of them. No other pays.
spec fn Play.has_paid(self, cost: Int, before: Play) -> Bool {
  if before.is_wagering() and before.wager is some(earlier) {
    @wager is some(later) and later.is_changed_by(-cost, earlier)
  } else {
    identical(@wager, before.wager)
  }
}

fn Play.has_called(self, shard: Int) -> Bool { @wager is some(wager) and wager.has_called(shard) }

// Whether the shard in the hand has to be called before it goes on the ghost.
pub fn Play.awaits_call(self) -> Bool {
  @hand is some(hand) and @is_wagering() and not @has_called(hand.shard)
}

// Calls the height of the shard in the hand, which then goes on the ghost.
pub fn Play.call(edit self, zone: Zone) {
  claim if old @awaits_call() and old @hand is some(hand) {
    @has_paid(if zone.is_right_for(@mend.fracture.shards[hand.shard]) { 0 } else { 1 }, old self)
  } else {
    identical(self, old self)
  }

  // It's that shard that has been called, and no other.
  claim not @awaits_call() and identical(@hand, old @hand)
  claim every other: Int {
    @hand?.shard == other or @has_called(other) == old @has_called(other)
  }

  if not @awaits_call() { return }
  shard = @hand?.shard else return
  is_right = zone.is_right_for(@mend.fracture.shards[shard])
  @enter(if is_right { :right_call(shard) } else { :wrong_call(shard) })
}

// Asking Anansi is paid for once for each shard, which then counts as called.
pub fn Play.hint_cost(self) -> Int {
  claim result
    == if @is_wagering()
        and @wager is some(wager)
        and @mend.lowest_hole() is some(hole)
        and not wager.has(:favor(@mend.fracture.owner(hole))) {
          2
        } else {
          0
        }

  (some(wager), some(hole)) = (@wager, @mend.lowest_hole()) else return 0
  favor = Entry.favor(@mend.fracture.owner(hole))
  if wager.is_lost() or wager.has(favor) { 0 } else { -worth(favor) }
}

fn Play.pay_for_hint(edit self, shard: Int) { @enter(:favor(shard)) }

// A press that fails on the ghost costs a thread, unless it's the last one over again.
spec fn Play.press_cost(self) -> Int {
  if @trial() is some(tried) and tried.fit != :seats and not @is_unmoved() { 1 } else { 0 }
}

// Where the press failed is kept until the shard moves, and pressing again is free until then.
fn Play.pay_for_failed_press(edit self, tried: Trial, stamp: Int) {
  if @is_wagering() and @wager is some(wager) and not @is_unmoved() {
    @enter(wager.new_press(stamp))
    @failed_press = (tried.shard, tried.at)
  }
}

// Whether the shard in the hand is lying just where its press failed.
fn Play.is_unmoved(self) -> Bool {
  @failed_press is some((shard, at))
    and @trial() is some(tried)
    and tried.shard == shard
    and tried.at == at
}

// A shard that's moved and brought back has moved, so this can't wait for the next press.
fn Play.forget_press_if_moved(edit self) {
  if not @is_unmoved() { @failed_press = none }
}

// Pouring is free, and each of the two lower proverbs earns one thread when the water reaches it.
spec fn Play.threads_due(self, earlier: Wager) -> Int {
  first = @mend.water >= 20 * steps_per_row and not earlier.has(:first_proverb)
  second = @mend.water >= 40 * steps_per_row and not earlier.has(:second_proverb)
  (if first { 1 } else { 0 }) + (if second { 1 } else { 0 })
}

fn Play.earn_threads(edit self) {
  if @mend.water >= proverb_row(0) * steps_per_row { @enter(:first_proverb) }
  if @mend.water >= proverb_row(1) * steps_per_row { @enter(:second_proverb) }
}
