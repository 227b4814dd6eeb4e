// The moves that have a button and a key.
part of game

pub table Move | label: Str           | keys: Str {
  next         | "Next shard"         | "n"
  spin_left    | "Spin left"          | "q"
  spin_right   | "Spin right"         | "e"
  slide_up     | "Slide up"           | "up"
  slide_down   | "Slide down"         | "down"
  turn_left    | "Turn the pot left"  | "left"
  turn_right   | "Turn the pot right" | "right"
  press        | "Press in"           | "s"
  pour         | "Pour water"         | "p"
  hint         | "Ask Anansi"         | "h"
  put_down     | "Put down"           | "escape"
  call_low     | "Call it Low"        | "1"
  call_middle  | "Call it Middle"     | "2"
  call_high    | "Call it High"       | "3"
}

pub fn can_make(move: Move) -> Bool {
  match move {
    :next | :hint => not @current.mend.is_whole()
    :turn_left | :turn_right | :pour => true
    :call_low | :call_middle | :call_high => @current.awaits_call()
    :slide_up | :slide_down | :press => @current.hand is not none and not @current.awaits_call()
    :spin_left | :spin_right | :put_down => @current.hand is not none
  }
}

pub fn make(move: Move) {
  choice.note_play(@pot)

  // A wager's move is judged by the newest save, and dropped if that has a new break.
  seed = @current.seed
  if @current.is_wagering() { wake_up() }
  if @current.seed != seed or not can_make(move) { return }

  wager_before = copy @current.wager
  match move {
    :next => @current.pick_next()
    :spin_left => @current.spin(-1)
    :spin_right => @current.spin(1)
    :slide_up => @current.slide(row_step)
    :slide_down => @current.slide(-row_step)
    :turn_left => @current.turn_pot(-column_step)
    :turn_right => @current.turn_pot(column_step)
    :press => press()
    :pour => @current.start_pouring()
    :hint => @current.hint()
    :put_down => @current.put_down()
    :call_low => @current.call(:low)
    :call_middle => @current.call(:middle)
    :call_high => @current.call(:high)
  }

  if @current.wager != wager_before { save() }
}

fn press() {
  if @current.press(stamp: Random.below(1_000_000_000)) {
    save()
    sound.clink(1.0 - F64(@current.mend.loose_count()) / F64(@pot.loose_shards))
  } else {
    sound.knock()
  }
}
