import icons { Icon }
import ../game { Move }
import ../play/advice { advice_for }
import ../play/news { threads }
import ../rules/zones { Zone }

pub view Controls() {
  live fit = game.current.trial()?.fit

  <section class="controls" aria-label="Controls">
    <p
      role="status"
      class="advice"
      class.rocks={@fit == some(:rocks)}
      class.seats={@fit == some(:seats) and not game.current.is_wagering()}
    >
      <span class.sr-only={game.current.awaits_call()}>{advice_for(game.current)}</span>
    </p>
    if game.current.awaits_call() { <Calls/> }
    <div class="moves">
      <Group title="Shard">
        <IconButton move={:next}><Icon name={icons.hand_grab}/></IconButton>
        <IconButton move={:put_down}><Icon name={icons.x}/></IconButton>
      </Group>
      <Group title="Spin">
        <IconButton move={:spin_left}><Icon name={icons.rotate_ccw}/></IconButton>
        <IconButton move={:spin_right}><Icon name={icons.rotate_cw}/></IconButton>
      </Group>
      <Group title="Slide">
        <IconButton move={:slide_up}><Icon name={icons.arrow_up}/></IconButton>
        <IconButton move={:slide_down}><Icon name={icons.arrow_down}/></IconButton>
      </Group>
      <Group title="Turn pot">
        <IconButton move={:turn_left}><Icon name={icons.arrow_left}/></IconButton>
        <IconButton move={:turn_right}><Icon name={icons.arrow_right}/></IconButton>
      </Group>
      <div class="deeds">
        <Button move={:hint} class="ask">
          {Move.hint.label}
          if game.current.is_wagering() {
            cost = game.current.hint_cost()
            <small>
              if cost == 0 { " free again" } else { " for {threads(cost)}" }
            </small>
          }
        </Button>
        if not game.current.mend.is_full() {
          <Button move={:press} class="primary">{Move.press.label}</Button>
        } else if game.pot.next() is some(next) {
          <button class="primary" on.click={game.choose(next)}>"Next pot"</button>
        } else {
          <button class="primary" on.click={game.ask_to_break()}>"Play again"</button>
        }
        <Button move={:pour} class="pour"><Icon name={icons.droplets}/>{Move.pour.label}</Button>
      </div>
    </div>
  </section>
}

// These take the advice's place, so no other button moves or lies under a second click.
view Calls() {
  <div class="calls" role="group" aria-label="Call its height">
    <Button move={:call_low}>
      {Zone.low.label} <small>" under {mark_under(:middle)} cm"</small>
    </Button>
    <Button move={:call_middle}>
      {Zone.middle.label} <small>" {mark_under(:middle)} to {mark_under(:high)} cm"</small>
    </Button>
    <Button move={:call_high}>
      {Zone.high.label} <small>" over {mark_under(:high)} cm"</small>
    </Button>
  </div>
}

fn mark_under(zone: Zone) -> Text {
  (game.current.mend.shape.ring_at(F64(zone.bottom)).height / 10.0).to_fixed(1)
}

view Group(title: Str, children: view()) {
  <div class="pair" role="group" aria-label={title}><small>{title}</small> children()</div>
}

view IconButton(move: Move, children: view()) {
  <Button move={move} class="icon" aria-label={move.label}>children()</Button>
}

view Button(move: Move, children: view(), ...button) {
  <button
    data-tip={move.label}
    data-tip-keys={move.keys.upper_ascii()}
    disabled={not game.can_make(move)}
    on.click={game.make(move)}
    ...
  >
    children()
  </button>
}
