import widgets/dialog
import widgets/shortcuts
import widgets/tooltips
import ./game
import ./views/controls { Controls }
import ./views/header { Header }
import ./views/help
import ./views/inspector { Inspector }
import ./views/progress { Progress }
import ./views/stage { Stage }

view Page() {
  var listener = shortcuts.Listener()

  <main
    class="game dark"
    on.keydown={if @listener.press(event, help.commands) is some(move) { game.make(move) }}
  >
    <Header/>
    <Stage key="{game.pot.name} {game.current.seed}"/>
    <Controls/>
    <aside>
      <Inspector/>
      <Progress/>
    </aside>
    <dialog.ConfirmDialog/>
    <tooltips.Tooltips/>
  </main>
}
