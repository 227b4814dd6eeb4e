import icons { Icon }
import ../game { Move }
import ../play/advice { advice_for }

pub view Controls() {
  live fit = game.current.trial()?.fit

  <section class="controls" aria-label="Controls">
    <p
      role="status"
      class="advice"
      class.rocks={@fit == some(:rocks)}
      class.seats={@fit == some(:seats)}
    >
      <span>{advice_for(game.current)}</span>
    </p>
    <div class="moves">
      <Group title="Shard">
        <IconButton move={:next}><Icon name={icons.hand_grab}/></IconButton>
        <IconButton move={:put_down}><Icon name={icons.x}/></IconButton>
      </Group>
      <Group title="Spin">
        <IconButton move={:spin_left}><Icon name={icons.rotate_ccw}/></IconButton>
        <IconButton move={:spin_right}><Icon name={icons.rotate_cw}/></IconButton>
      </Group>
      <Group title="Slide">
        <IconButton move={:slide_up}><Icon name={icons.arrow_up}/></IconButton>
        <IconButton move={:slide_down}><Icon name={icons.arrow_down}/></IconButton>
      </Group>
      <Group title="Turn pot">
        <IconButton move={:turn_left}><Icon name={icons.arrow_left}/></IconButton>
        <IconButton move={:turn_right}><Icon name={icons.arrow_right}/></IconButton>
      </Group>
      <div class="deeds">
        <Button move={:hint}>{Move.hint.label}</Button>
        if not game.current.mend.is_full() {
          <Button move={:press} class="primary">{Move.press.label}</Button>
        } else if game.pot.next() is some(next) {
          <button class="primary" on.click={game.choose(next)}>"Next pot"</button>
        } else {
          <button class="primary" on.click={game.ask_to_break()}>"Play again"</button>
        }
        <Button move={:pour} class="pour"><Icon name={icons.droplets}/>{Move.pour.label}</Button>
      </div>
    </div>
  </section>
}

view Group(title: Str, children: view()) {
  <div class="pair" role="group" aria-label={title}><small>{title}</small> children()</div>
}

view IconButton(move: Move, children: view()) {
  <Button move={move} class="icon" aria-label={move.label}>children()</Button>
}

view Button(move: Move, children: view(), ...button) {
  <button
    data-tip={move.label}
    data-tip-keys={move.keys.upper_ascii()}
    disabled={not game.can_make(move)}
    on.click={game.make(move)}
    ...
  >
    children()
  </button>
}
