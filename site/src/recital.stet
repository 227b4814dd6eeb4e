// Shows each proverb that's regained, in its turn.
import ./play/proverbs { proverbs_in }
import ./rules/pots { Pot }

const reading_time = 6s

// The proverbs that have yet to be read. The first is being shown under the stage.
var unread: List<Text> = []
pub live shown: Text? = @unread.first()

// The water in this pot has climbed from one row to another.
pub fn add_regained(pot: Pot, from: F64, to: F64) {
  for proverb in proverbs_in(pot) {
    if from < F64(proverb.row) <= to { @unread.push(proverb.words) }
  }
}

// The water can pass all three proverbs in a few seconds, so they take turns.
task recite {
  restart on @shown

  while not @unread.is_empty() {
    await sleep(reading_time)
    _ = @unread.remove(0)
  }
}

pub fn stop_for(emptied: Pot) {
  for proverb in proverbs_in(emptied) { @unread.retain(words => words != proverb.words) }
}
