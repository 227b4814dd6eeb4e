// The page's state, and what the player can do to it.
import storage
import widgets/dialog
import ./play/grip { Grip, take_hold }
import ./play/layout { Layout }
import ./play/play { Play, column_step, row_step }
import ./play/proverbs { proverbs_in }
import ./render/paint { Materials }
import ./render/space { Point }
import ./rules/grid { rows }
import ./rules/pots { Pot }
import ./saves
import ./sound

const reading_time = 6s

live other_tabs = saves.watch(on.outside_change: wake_up())

// A tab keeps its own pot, and a new tab opens on the last that was chosen or played in any.
live last_pot = storage.slot("last-pot", saves.shelf.chosen, shows_notice: false)
live own_pot = storage.slot("own-pot", @last_pot.value, area: :tab, shows_notice: false)

pub var current = saves.shelf.resume(@own_pot.value)

// The proverbs that have yet to be read. The first is being shown under the stage.
var unread: List<Text> = []
pub live recited: Text? = @unread.first()

pub live pot = @current.pot
pub live materials = Frozen.of(Materials(@pot))

pub fn best_on(wanted: Pot) -> Int? { saves.shelf.best(wanted) }

pub fn stage_of(width: F64, height: F64) -> Layout {
  Layout(width, height, @current.mend.shape, @pot.loose_shards)
}

task keep_own_pot {
  restart on @pot

  @own_pot.set(@pot)
}

fn note_play(played: Pot) { @last_pot.set(played) }

fn save() {
  write_mend()
  catch_up()
}

// What another tab did can lose or win this tab's wager, and then that has to be saved in turn.
//
// Once a mend is written, the shelf lacks none of it, even if the storage is full. So there's a
// further round only if writing turned up yet more of another tab's work.
fn catch_up() {
  read_mend()
  while saves.shelf.lacks_part_of_wager(@current) {
    write_mend()
    read_mend()
  }
}

fn write_mend() { saves.change(it => it.keep(@current)) }

fn read_mend() {
  attempt = @current.attempt
  saves.shelf.catch_up(edit @current)
  if @current.attempt > attempt { stop_reciting(@pot) }
}

// A tab that's been asleep may have missed another's saves.
fn wake_up() {
  saves.read_again()
  catch_up()
}

pub fn choose(chosen: Pot) {
  note_play(chosen)
  if chosen == @pot { return }

  @current = saves.shelf.resume(chosen)
  save()
}

// Whether the mend may be thrown away. There's no need to ask about one that isn't begun.
fn may_discard(question: Str, detail: Str, accept: Str) -> Bool {
  not @current.is_begun()
    or await dialog.confirm(question, detail: detail, accept: accept, is_destructive: true)
}

pub action ask_to_break(is_wager: Bool = false) {
  skip if running

  wake_up()
  question = if is_wager { "Drop this pot again, for a wager?" } else { "Drop this pot again?" }
  detail = "It will break in a new way, and this mend will be lost."
  if await may_discard(question, detail, "Drop it") { break_again(is_wager) }
}

fn break_again(is_wager: Bool) {
  note_play(@pot)
  dropped = Play.dropped(@pot, Random.below(1_000_000_000), is_wager: is_wager)
  saves.change(it => {
    it.break_again(dropped.pot, dropped.seed)
    it.keep(dropped)
  })

  @current = dropped
}

// Another tab may break the pot before the answer comes, and the answer isn't about that break.
pub action ask_to_start_over() {
  skip if running

  wake_up()
  asked_about = copy @current
  var detail = "The shards will be the same, and your mending will be lost."
  if asked_about.is_wagering() { detail += " This ends the wager." }
  if await may_discard("Start this pot over?", detail, "Take it apart") { start_over(asked_about) }
}

fn start_over(game: Play) {
  note_play(@pot)
  saves.change(it => it.start_over(game))
  catch_up()
}

// Each move has a button and a key.
pub table Move | label: Str           | keys: Str {
  next         | "Next shard"         | "n"
  spin_left    | "Spin left"          | "q"
  spin_right   | "Spin right"         | "e"
  slide_up     | "Slide up"           | "up"
  slide_down   | "Slide down"         | "down"
  turn_left    | "Turn the pot left"  | "left"
  turn_right   | "Turn the pot right" | "right"
  press        | "Press in"           | "s"
  pour         | "Pour water"         | "p"
  hint         | "Ask Anansi"         | "h"
  put_down     | "Put down"           | "escape"
  call_low     | "Call it Low"        | "1"
  call_middle  | "Call it Middle"     | "2"
  call_high    | "Call it High"       | "3"
}

pub fn can_make(move: Move) -> Bool {
  match move {
    :next | :hint => not @current.mend.is_whole()
    :turn_left | :turn_right | :pour => true
    :call_low | :call_middle | :call_high => @current.awaits_call()
    :slide_up | :slide_down | :press => @current.hand is not none and not @current.awaits_call()
    :spin_left | :spin_right | :put_down => @current.hand is not none
  }
}

pub fn make(move: Move) {
  note_play(@pot)

  // A wager's move is judged by the newest save, and dropped if that has a new break.
  seed = @current.seed
  if @current.is_wagering() { wake_up() }
  if @current.seed != seed or not can_make(move) { return }

  wager_before = copy @current.wager
  match move {
    :next => @current.pick_next()
    :spin_left => @current.spin(-1)
    :spin_right => @current.spin(1)
    :slide_up => @current.slide(row_step)
    :slide_down => @current.slide(-row_step)
    :turn_left => @current.turn_pot(-column_step)
    :turn_right => @current.turn_pot(column_step)
    :press => press()
    :pour => @current.start_pouring()
    :hint => @current.hint()
    :put_down => @current.put_down()
    :call_low => @current.call(:low)
    :call_middle => @current.call(:middle)
    :call_high => @current.call(:high)
  }

  if @current.wager != wager_before { save() }
}

fn press() {
  if @current.press(stamp: Random.below(1_000_000_000)) {
    save()
    sound.clink(1.0 - F64(@current.mend.loose_count()) / F64(@pot.loose_shards))
  } else {
    sound.knock()
  }
}

pub fn grab(event: PointerEvent) -> Grip {
  note_play(@pot)
  stage = stage_of(event.width, event.height)
  take_hold(edit @current, stage, Point { x: event.x, y: event.y })
}

pub fn drag(held: Grip, event: PointerEvent, across: F64) {
  stage = stage_of(event.width, event.height)
  held.drag(edit @current, stage, Point { x: event.x, y: event.y }, across)
}

// A tap lays a shard on the ghost. After a drag, it seats if it can, except in a wager.
pub fn let_go(held: Grip, was_tap: Bool) {
  if was_tap and held is :from_ground(shard) {
    @current.pick_up(shard)
  } else {
    drop_carried()
    if held != :pot and not @current.is_wagering() { make(:press) }
  }
}

pub fn drop_carried() {
  if @current.hand?.place is some(:carried(_)) { @current.put_down() }
}

pub fn pass_time(seconds: F64) {
  if @current.pouring == :idle { return }
  was_filling = @current.pouring == :filling
  row_before = @current.mend.water_row()
  @current.pour_for(seconds)
  announce_rise(row_before, @current.mend.water_row())

  // The player may leave while the water is still climbing.
  if @current.mend.water_row() > row_before { save() }
  if was_filling and @current.mend.is_full() { sound.fanfare() }
}

fn announce_rise(from: F64, to: F64) {
  if to.floor() > from.floor() { sound.bubble(to / F64(rows)) }
  for proverb in proverbs_in(@pot) {
    if from < F64(proverb.row) <= to { @unread.push(proverb.words) }
  }
}

// The water can pass all three proverbs in a few seconds, so they take turns.
task recite {
  restart on @recited

  while not @unread.is_empty() {
    await sleep(reading_time)
    _ = @unread.remove(0)
  }
}

fn stop_reciting(emptied: Pot) {
  for proverb in proverbs_in(emptied) { @unread.retain(words => words != proverb.words) }
}
