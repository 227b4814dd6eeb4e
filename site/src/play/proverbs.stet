// Each pot kept three Akan proverbs, which come back as the water climbs.
import ../rules/grid { rows }
import ../rules/pots { Pot }

pub data Proverb { key row: Int, words: Text }

table sayings(pot: Pot) -> [Str; 3] {
  :water  => [
    "It is the one who fetches the water who breaks the pot.",
    "Climb a good tree, and you are given a push.",
    "It is not wrong to go back for what you forgot.",
  ]
  :wine   => [
    "The left hand washes the right, and the right the left.",
    "A tree that meets the wind alone will break.",
    "One head does not hold a council.",
  ]
  :wisdom => [
    "Wisdom is not gold dust, to be tied up and hidden.",
    "One person’s arms cannot circle the baobab.",
    "Wisdom is not in one person’s head.",
  ]
}

// They lie a third of the way up the wall, two thirds, and at the rim.
pub fn proverb_row(number: Int) -> Int { rows * (number + 1) / 3 }

pub fn proverbs_in(pot: Pot) -> List<Proverb> {
  List.filled_by(3, i => Proverb { row: proverb_row(i), words: sayings(pot)[i] })
}
