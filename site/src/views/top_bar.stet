import icons { Icon }
import ../game { Pace }
import ../hum
import ../rules/calendar { day, day_of }

pub view TopBar() {
  live now = game.hive.colony.now

  <header>
    <h1>"The Queen " <em>"in Disguise"</em></h1>
    <p class="day" role="timer">
      <span class="dial" style.--turned="{100 * (@now % day) / day}%"></span>
      "Day {day_of(@now)}"
    </p>
    <div class="segmented" role="group" aria-label="Speed">
      <PaceButton pace={:paused} label="Pause" icon={icons.pause}/>
      <PaceButton pace={:normal} label="Play" icon={icons.play}/>
      <PaceButton pace={:fast} label="Fast forward" icon={icons.fast_forward}/>
    </div>
    <button aria-label="Hives" on.click={game.show(:apiary)}>
      <Icon name={icons.house}/><span class="wide-only">"Hives"</span>
    </button>
    <button
      class="icon"
      aria-label="Sound"
      data-tip="Listen to the hive"
      aria-pressed={hum.is_on}
      on.click={hum.toggle()}
    >
      <Icon name={if hum.is_on { icons.volume_2 } else { icons.volume_x }}/>
    </button>
    <button class="icon" aria-label="Help" data-tip="How to play" on.click={game.show(:help)}>
      <Icon name={icons.book_open}/>
    </button>
  </header>
}

view PaceButton(pace: Pace, label: Str, icon: icons.Drawing) {
  <button
    aria-label={label}
    data-tip={label}
    aria-pressed={game.pace == pace}
    on.click={game.set_pace(pace)}
  >
    <Icon name={icon}/>
  </button>
}
