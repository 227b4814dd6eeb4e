// The page's state, and what the player can do to it.
import ./play/layout { Layout }
import ./play/play { Play }
import ./render/paint { Materials }

// Everyone's first pot breaks in the same way.
const first_seed = 1

pub var current = Play(:water, first_seed)

live pot = @current.pot
pub live materials = Frozen.of(Materials(@pot))

pub fn stage_of(width: F64, height: F64) -> Layout {
  Layout(width, height, @current.mend.shape, @pot.loose_shards)
}
