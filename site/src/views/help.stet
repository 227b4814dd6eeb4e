import widgets/dialog
import widgets/shortcuts
import ../game { Move }

pub live commands =
  Move.all.map(move => shortcuts.Command { id: move, label: move.label, keys: move.keys })

pub view Help(on.close) {
  <dialog.Dialog class="help" aria-label="How to mend" on.close={on.close()}>
    // Otherwise the button at the end would take the focus, and scroll the first steps away.
    <h2 tabindex="-1" autofocus>"How to mend"</h2>
    <div class="columns">
      <ol class="wide">
        <li>
          <strong>"Drag a shard onto the ghost. "</strong> "It rocks wherever its curve is wrong."
        </li>
        <li>
          <strong>"Turn it over in your hand. "</strong>
          "Drag its close-up, or Tab there and use the arrows."
        </li>
        <li>
          <strong>"Spin it upright, "</strong>
          "with the wheel or the buttons, and slide it up or down until it lies still."
        </li>
        <li>
          <strong>"Find its neighbor. "</strong>
          "Drag the pot to turn it. Let go of the shard where the broken edges match, or press it in."
        </li>
        <li>
          <strong>"Pour whenever you like. "</strong>
          "The water climbs to the lowest hole. Bring it to the rim."
        </li>
        <li>
          <strong>"Stuck? "</strong> "Ask Anansi, and he’ll hand you the shard for that hole."
        </li>
        <li>
          <strong>"Start over "</strong>
          "to take your mending apart and try the same shards again. It ends any wager. "
          "The hammer beside it is “Break it again”, which gives new shards."
        </li>
      </ol>
      <shortcuts.Sheet class="wide-only" commands={@commands}/>
    </div>
    <WagerHelp/>
    <footer><button class="primary" on.click={on.close()}>"Back to the pot"</button></footer>
  </dialog.Dialog>
}

view WagerHelp() {
  <section>
    <h3>"Anansi’s wager"</h3>
    <ul>
      <li>
        <strong>"Take the wager, "</strong>
        "and the pot breaks afresh. You get threads of silk: 3 for the Water pot, 4 for the "
        "Palm-wine jar and 5 for the Pot of wisdom."
      </li>
      <li>
        <strong>"Call each shard Low, Middle or High "</strong>
        "(keys 1, 2 and 3) before it goes on the ghost, where two marks divide the zones. "
        "You’re right if at least a quarter of it lies in that zone. A wrong call costs 1 thread."
      </li>
      <li>
        <strong>"Fit it by eye. "</strong>
        "You’re told only whether it rocks, and letting go won’t press it in. A press that fails "
        "costs 1, but pressing again with nothing moved is free."
      </li>
      <li>
        <strong>"Asking Anansi costs 2. "</strong>
        "His shard needs no call, and asking for it again is free."
      </li>
      <li>
        <strong>"Pouring is free, "</strong> "and the two lower proverbs earn 1 thread each."
      </li>
      <li>
        <strong>"Fill the pot to win, "</strong>
        "and score the threads that are left. A cost that’s more than you have loses the wager, "
        "though you can still finish the pot."
      </li>
    </ul>
  </section>
}
