import widgets/dialog
import widgets/shortcuts
import widgets/tooltips
import ./choice
import ./game
import ./play/play { Play }
import ./play/shelf { Shelf }
import ./recital
import ./saves
import ./views/controls { Controls }
import ./views/header { Header }
import ./views/help
import ./views/inspector { Inspector }
import ./views/progress { Progress }
import ./views/silk { Silk }
import ./views/stage { Stage }
import ./sound

// Only a save may bring back a break unchecked, or seat shards that the player isn't pressing.
claim never uses Play.new except [Shelf.resume]
claim never uses Play.replay except [Shelf.resume, Shelf.catch_up]

// No button throws a mend away unless the player has agreed, or no shard is seated or called.
claim before game.break_again(_) { dialog.confirm returned true or Play.is_begun returned false }
claim before game.start_over(_) { dialog.confirm returned true or Play.is_begun returned false }

// Nothing else drops a pot, or takes one out of the save.
claim never uses Play.dropped except [game.break_again, Shelf.resume]
claim never uses Shelf.break_again except [game.break_again]
claim never uses Shelf.start_over except [game.start_over]

// Nothing writes where another window could write over it, but for the choices of pot and sound.
claim never uses Storage.set except [
  saves.replace_copies,
  choice.note_play,
  choice.keep_for_reload,
  sound.toggle,
]

// A key that has nothing to do is left to the browser, so that the arrows can still scroll.
live usable = help.commands.filter(command => game.can_make(command.id))

view Page() {
  var listener = shortcuts.Listener()

  <main
    class="game dark"
    class.has-wager={game.current.wager is not none}
    on.keydown={if @listener.press(event, @usable) is some(move) { game.make(move) }}
  >
    <Header/>
    <Stage key="{game.pot.name} {game.current.seed}"/>
    <Silk/>
    <div class="recital" role="status">
      if recital.shown is some(words) { <p>"“{words}”"</p> }
    </div>
    <Controls/>
    <aside>
      <Inspector/>
      <Progress/>
    </aside>
    if saves.has_failed { <Unsaved/> }
    <dialog.ConfirmDialog/>
    <tooltips.Tooltips/>
  </main>
}

view Unsaved() {
  var is_dismissed = false

  if not @is_dismissed {
    <div class="unsaved" role="alert">
      <span>"Your changes couldn't be saved on this device."</span>
      <button class="link" on.click={@is_dismissed = true}>"Dismiss"</button>
    </div>
  }
}
