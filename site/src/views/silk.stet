// Anansi's wager: its threads, what last happened to them, and the button that begins one.
import icons { Icon }
import ../game
import ../play/news { news_of, threads }
import ../rules/wager { Wager, worth }

const noticing_time = 2s

pub view Silk() {
  <section
    class="silk"
    class.on={game.current.is_wagering()}
    class.won={game.current.score() is not none}
    class.lost={game.current.wager is some(wager) and wager.is_lost()}
    aria-label="Anansi’s wager"
  >
    <div class="standing" role="status">
      if game.current.wager is some(wager) {
        <Tally wager={wager} key="{game.pot.name} {game.current.seed}"/>
        <p class="news">{news_of(game.current, wager)}</p>
      } else {
        <p class="offer">"Stake {threads(game.pot.stake)} of silk on your eye."</p>
      }
    </div>
    <button aria-label="Take the wager" on.click={game.ask_to_break(is_wager: true)}>
      <Icon name={icons.spool}/><span>"Take the wager"</span>
    </button>
  </section>
}

// There's a strand for each thread that the player has ever had, and those that are gone are cut.
view Tally(wager: Wager) {
  live left = wager.threads()
  live strands = wager.stake + wager.ledger.entries.count(entry => worth(entry) > 0)

  var noticed = @left
  var change = 0

  task notice_change {
    restart on @left

    @change = @left - @noticed
    @noticed = @left
    await sleep(noticing_time)
    @change = 0
  }

  <div class="tally">
    <div class="strands" aria-hidden="true">
      for strand in 0..@strands {
        <i class.cut={wager.is_lost() or strand >= @left}></i>
      }
    </div>
    <strong class="threads">
      if wager.is_lost() {
        "Wager lost"
      } else if game.current.is_wagering() {
        {threads(@left)}
      } else {
        "Wager won"
      }
    </strong>
    if @change != 0 {
      <b class="change" class.spent={@change < 0} aria-hidden="true" key={@noticed}>
        if @change < 0 { "−{-@change}" } else { "+{@change}" }
      </b>
    }
  </div>
}
