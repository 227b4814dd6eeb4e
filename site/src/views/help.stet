import widgets/dialog
import widgets/shortcuts
import ../game { Move }

pub live commands =
  Move.all.map(move => shortcuts.Command { id: move, label: move.label, keys: move.keys })

pub view Help(on.close) {
  <dialog.Dialog class="help" aria-label="How to mend" on.close={on.close()}>
    // Otherwise the button at the end would take the focus, and scroll the first steps away.
    <h2 tabindex="-1" autofocus>"How to mend"</h2>
    <div class="columns">
      <ol class="wide">
        <li>
          <strong>"Drag a shard onto the ghost. "</strong> "It rocks wherever its curve is wrong."
        </li>
        <li>
          <strong>"Turn it over in your hand. "</strong>
          "Drag its close-up, or Tab there and use the arrows."
        </li>
        <li>
          <strong>"Spin it upright, "</strong>
          "with the wheel or the buttons, and slide it up or down until it lies still."
        </li>
        <li>
          <strong>"Find its neighbor. "</strong>
          "Drag the pot to turn it. Let go of the shard where the broken edges match, or press it in."
        </li>
        <li>
          <strong>"Pour whenever you like. "</strong>
          "The water climbs to the lowest hole. Bring it to the rim."
        </li>
        <li>
          <strong>"Stuck? "</strong> "Ask Anansi, and he’ll hand you the shard for that hole."
        </li>
      </ol>
      <shortcuts.Sheet class="wide-only" commands={@commands}/>
    </div>
    <footer><button class="primary" on.click={on.close()}>"Back to the pot"</button></footer>
  </dialog.Dialog>
}
