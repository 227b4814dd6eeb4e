import widgets/dialog
import widgets/shortcuts
import widgets/tooltips
import ./game { Move }
import ./views/controls { Controls }
import ./views/header { Header }
import ./views/inspector { Inspector }
import ./views/progress { Progress }
import ./views/stage { Stage }

live commands =
  Move.all.map(move => shortcuts.Command { id: move, label: move.label, keys: move.keys })

view Page() {
  var listener = shortcuts.Listener()

  <main
    class="game dark"
    on.keydown={if @listener.press(event, @commands) is some(move) { game.make(move) }}
  >
    <Header/>
    <Stage key="{game.pot.name} {game.current.seed}"/>
    <Controls/>
    <aside>
      <Inspector/>
      <Progress/>
    </aside>
    <dialog.ConfirmDialog/>
    <tooltips.Tooltips/>
  </main>
}
