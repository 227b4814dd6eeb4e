// Anansi's wager: its threads, what last happened to them, and the button that begins one.
import icons { Icon }
import ../game
import ../play/news { news_of, threads }

pub view Silk() {
  <section
    class="silk"
    class.on={game.current.is_wagering()}
    class.won={game.current.score() is not none}
    class.lost={game.current.wager is some(wager) and wager.is_lost()}
    aria-label="Anansi’s wager"
  >
    <div class="standing" role="status">
      if game.current.wager is some(wager) {
        <strong class="threads">
          if wager.is_lost() {
            "Wager lost"
          } else if game.current.is_wagering() {
            {threads(wager.threads())}
          } else {
            "Wager won"
          }
        </strong>
        <p class="news">{news_of(game.current, wager)}</p>
      } else {
        <p class="offer">"Stake {threads(game.pot.stake)} of silk on your eye."</p>
      }
    </div>
    <button aria-label="Take the wager" on.click={game.ask_to_break(is_wager: true)}>
      <Icon name={icons.spool}/><span>"Take the wager"</span>
    </button>
  </section>
}
