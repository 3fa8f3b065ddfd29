// How the introduction ended.
import browser
import widgets/dialog
import ../game
import ../paint/portrait
import ../rules/calendar { day_of }
import ../rules/honors { Honor }
import ../rules/temperament { temperament_of }
import ../words { queen_name }

pub view VerdictDialog() {
  live stock = game.hive.colony.stock
  live line = game.hive.colony.line
  live is_won = game.hive.fate == :crowned

  <dialog.AlertDialog class="ending" aria-label="The verdict" on.close={game.show(none)}>
    <canvas
      class="portrait"
      class.lost={not @is_won}
      width="260"
      height="260"
      aria-hidden="true"
      on.mount={portrait.paint_queen(element, @line)}
    ></canvas>
    <h2>{headline()}</h2>
    <p class="outcome">{outcome()}</p>
    <p class="reception">{reception()}</p>
    <ul>
      for honor in Honor.all {
        is_earned = game.honors.has(honor)
        <li class.earned={is_earned}>
          <span role="img" aria-label={if is_earned { "Earned" } else { "Missed" }}>
            if is_earned { "★ " } else { "☆ " }
          </span>
          {honor.goal(@stock)}
        </li>
      }
    </ul>
    <footer>
      if @is_won {
        <button class="primary" autofocus on.click={game.show(none)}>"On to the harvest"</button>
        <button on.click={game.show(:apiary)}>"Next hive"</button>
      } else {
        <button on.click={game.show(none)}>"Look at the hive"</button>
        <button class="primary" autofocus on.click={game.begin(@stock, @line)}>"Try again"</button>
      }
    </footer>
  </dialog.AlertDialog>
}

fn headline() -> Text {
  name = queen_name(game.hive.colony.line)
  match game.hive.fate {
    :slain => "They have killed {name}"
    :dwindled => "The hive has dwindled away"
    else => "Long live Queen {name}"
  }
}

fn outcome() -> Text {
  match game.hive.fate {
    :slain => "Too many of the bees round her still took her for an intruder."
    :dwindled => "The old workers died before enough daughters could take their place."
    else => {
      mood = temperament_of(game.hive.colony.workers).in_words().lower_ascii()
      "Her daughters have made the hive {mood}. Her strength never fell below {game.record.lowest_strength}%."
    }
  }
}

// This is the first that the keeper hears of the true count.
fn reception() -> Text {
  census = game.record.at_release else return "Her cage was never opened."
  "When you opened her cage on day {day_of(census.tick)}, {census.accepting} of {census.workers} workers accepted her."
}
