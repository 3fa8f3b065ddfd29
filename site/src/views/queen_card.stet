import icons { Icon }
import ../game
import ../rules/calendar { day_of }
import ../rules/honors { Honor }
import ../words { queen_name }

pub view QueenCard() {
  live strength = game.hive.queen.strength_percent()

  <section class="panel queen" aria-label="The queen">
    <header>
      <h2>"Queen {queen_name(game.hive.colony.line)}"</h2>
      <small class="strength">"Strength {@strength}%"</small>
    </header>
    <div class="bar" class.low={@strength < 40}><span style.width="{@strength}%"></span></div>
    if game.hive.colony.released_at is some(tick) {
      <small class="released">"Released on day {day_of(tick)}"</small>
    } else {
      <button class="primary" disabled={game.hive.is_lost()} on.click={game.open_cage()}>
        <Icon name={icons.lock_open}/>
        "Open the cage"
      </button>
    }
    <small class="goals">
      for honor in [Honor.swift, Honor.unharmed] {
        goal = honor.goal(game.hive.colony.stock)
        if game.honors.has(honor) {
          <div class="won">"★ {goal}"</div>
        } else if honor.is_missed(game.hive, game.record) {
          <div class="missed">"✕ " <s>{goal}</s> " (missed)"</div>
        } else {
          <div>"☆ {goal}"</div>
        }
      }
    </small>
  </section>
}
