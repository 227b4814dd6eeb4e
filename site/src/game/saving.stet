// Saves this tab's mend, and takes in what other tabs have saved.
part of game

live other_tabs = saves.watch(on.outside_change: wake_up())

fn save() {
  write_mend()
  catch_up()
}

// What another tab did can lose or win this tab's wager, and then that has to be saved in turn.
//
// Once a mend is written, the shelf lacks none of it, even if the storage is full. So there's a
// further round only if writing turned up yet more of another tab's work.
fn catch_up() {
  read_mend()
  while saves.shelf.lacks_part_of_wager(@current) {
    write_mend()
    read_mend()
  }
}

fn write_mend() { saves.change(it => it.keep(@current)) }

fn read_mend() {
  attempt = @current.attempt
  saves.shelf.catch_up(edit @current)
  if @current.attempt > attempt { recital.stop_for(@pot) }
}

// A tab that's been asleep may have missed another's saves.
fn wake_up() {
  saves.read_again()
  catch_up()
}
