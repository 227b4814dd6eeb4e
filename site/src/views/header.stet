import icons { Icon }
import ../game
import ../rules/pots { Pot }
import ../sound
import ./help { Help }

pub view Header() {
  var shows_help = false

  <header>
    <h1>"Mend Anansi’s Pot"</h1>
    <div class="segmented" role="group" aria-label="Pots">
      for pot in Pot.all {
        <button
          aria-pressed={pot == game.pot}
          data-tip="{pot.loose_shards} shards"
          on.click={game.choose(pot)}
        >
          {pot.title}
          if game.best_on(pot) is some(best) { <small class="best">" Best: {best}"</small> }
        </button>
      }
    </div>
    <button class="start-over" data-tip="Keep the same shards" on.click={game.ask_to_start_over()}>
      <Icon name={icons.undo_2}/>"Start over"
    </button>
    <Tool label="Break it again" on.click={game.ask_to_break()}><Icon name={icons.hammer}/></Tool>
    <Tool
      label={if sound.is_muted { "Turn sound on" } else { "Turn sound off" }}
      on.click={sound.toggle()}
    >
      <Icon name={if sound.is_muted { icons.volume_x } else { icons.volume_2 }}/>
    </Tool>
    <Tool label="How to mend" on.click={@shows_help = true}>
      <Icon name={icons.circle_question_mark}/>
    </Tool>
  </header>
  if @shows_help { <Help on.close={@shows_help = false}/> }
}

view Tool(label: Str, children: view(), ...button) {
  <button class="ghost icon" aria-label={label} data-tip={label} ...>children()</button>
}
