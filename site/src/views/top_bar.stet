import icons { Icon }
import ../game { Pace }
import ../hum
import ../rules/calendar { day, day_of, summer_end }

pub view TopBar() {
  live now = game.hive.colony.now

  <header class="top-bar">
    <h1>"The Queen " <em>"in Disguise"</em></h1>
    if not game.hive.colony.is_queen_caged() { <Jar/> }
    <p class="day" role="timer">
      <span class="dial" style.--turned="{100 * (@now % day) / day}%"></span>
      "Day {day_of(@now)}"
    </p>
    <div class="segmented" role="group" aria-label="Speed">
      <PaceButton pace={:paused} label="Pause" icon={icons.pause}/>
      <PaceButton pace={:normal} label="Play" icon={icons.play}/>
      <PaceButton pace={:fast} label="Fast forward" icon={icons.fast_forward}/>
    </div>
    <button aria-label="Hives" on.click={game.show(:apiary)}>
      <Icon name={icons.house}/><span class="wide-only">"Hives"</span>
    </button>
    <button
      class="icon"
      aria-label="Sound"
      data-tip="Listen to the hive"
      aria-pressed={hum.is_on}
      on.click={hum.toggle()}
    >
      <Icon name={if hum.is_on { icons.volume_2 } else { icons.volume_x }}/>
    </button>
    <button class="icon" aria-label="Help" data-tip="How to play" on.click={game.show(:help)}>
      <Icon name={icons.book_open}/>
    </button>
  </header>
}

view Jar() {
  // Today counts as one of them.
  live days_left = day_of(summer_end) - day_of(game.hive.colony.now)

  <p class="summer">
    <b class="jar"><Icon name={icons.amphora}/>"Jar {game.hive.jar}"</b>
    <small class="days-left">
      if game.hive.is_summer() {
        "{@days_left.with_noun("day", "days")} left"
      } else {
        "Summer is over"
      }
    </small>
  </p>
}

view PaceButton(pace: Pace, label: Str, icon: icons.Drawing) {
  <button
    aria-label={label}
    data-tip={label}
    aria-pressed={game.pace == pace}
    on.click={game.set_pace(pace)}
  >
    <Icon name={icon}/>
  </button>
}
