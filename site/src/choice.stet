// Which pot a tab opens on. It keeps its own, and a new tab opens on the last that was chosen or
// played in any.
import storage
import ./rules/pots { Pot }
import ./saves

live last_pot = storage.slot("last-pot", saves.shelf.chosen, shows_notice: false)
live own_pot = storage.slot("own-pot", @last_pot.value, area: :tab, shows_notice: false)

pub fn opening_pot() -> Pot { @own_pot.value }

pub fn keep_for_reload(shown: Pot) { @own_pot.set(shown) }

pub fn note_play(played: Pot) { @last_pot.set(played) }
