// Breaking a pot again and starting it over, and the question that comes before each.
part of game

// Whether the mend may be thrown away. There's no need to ask about one that isn't begun.
fn may_discard(question: Str, detail: Str, accept: Str) -> Bool {
  not @current.is_begun()
    or await dialog.confirm(question, detail: detail, accept: accept, is_destructive: true)
}

pub action ask_to_break(is_wager: Bool = false) {
  skip if running

  wake_up()
  question = if is_wager { "Drop this pot again, for a wager?" } else { "Drop this pot again?" }
  detail = "It will break in a new way, and this mend will be lost."
  if await may_discard(question, detail, "Drop it") { break_again(is_wager) }
}

fn break_again(is_wager: Bool) {
  choice.note_play(@pot)
  dropped = Play.dropped(@pot, Random.below(1_000_000_000), is_wager: is_wager)
  saves.change(it => {
    it.break_again(dropped.pot, dropped.seed)
    it.keep(dropped)
  })

  @current = dropped
}

// Another tab may break the pot before the answer comes, and the answer isn't about that break.
pub action ask_to_start_over() {
  skip if running

  wake_up()
  asked_about = copy @current
  var detail = "The shards will be the same, and your mending will be lost."
  if asked_about.is_wagering() { detail += " This ends the wager." }
  if await may_discard("Start this pot over?", detail, "Take it apart") { start_over(asked_about) }
}

fn start_over(game: Play) {
  choice.note_play(@pot)
  saves.change(it => it.start_over(game))
  catch_up()
}
