// The mend that the page shows. Only this module can change it, so its jobs are parts of it.
import widgets/dialog
import ./choice
import ./play/grip { Grip, take_hold }
import ./play/layout { Layout }
import ./play/play { Play, column_step, row_step }
import ./recital
import ./render/paint { Materials }
import ./render/space { Point }
import ./rules/grid { rows }
import ./rules/pots { Pot }
import ./saves
import ./sound

part game/saving, game/asking, game/moves, game/pointer

pub var current = saves.shelf.resume(choice.opening_pot())

pub live pot = @current.pot
pub live materials = Frozen.of(Materials(@pot))

pub fn best_on(wanted: Pot) -> Int? { saves.shelf.best(wanted) }

pub fn stage_of(width: F64, height: F64) -> Layout {
  Layout(width, height, @current.mend.shape, @pot.loose_shards)
}

task keep_own_pot {
  restart on @pot

  choice.keep_for_reload(@pot)
}

pub fn choose(chosen: Pot) {
  choice.note_play(chosen)
  if chosen == @pot { return }

  @current = saves.shelf.resume(chosen)
  save()
}

pub fn pass_time(seconds: F64) {
  if @current.pouring == :idle { return }
  was_filling = @current.pouring == :filling
  row_before = @current.mend.water_row()
  @current.pour_for(seconds)
  announce_rise(row_before, @current.mend.water_row())

  // The player may leave while the water is still climbing.
  if @current.mend.water_row() > row_before { save() }
  if was_filling and @current.mend.is_full() { sound.fanfare() }
}

fn announce_rise(from: F64, to: F64) {
  if to.floor() > from.floor() { sound.bubble(to / F64(rows)) }
  recital.add_regained(@pot, from, to)
}
