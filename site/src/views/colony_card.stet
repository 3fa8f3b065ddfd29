// Who lives in the hive, and what they're like.
import ../game
import ../paint/bee { livery_of }
import ../rules/calendar { day }
import ../rules/chronicle { Census, census_of }
import ../rules/court { most_bees }
import ../rules/temperament { temperament_of }

pub view ColonyCard() {
  live census = census_of(game.hive)
  live mood = temperament_of(game.hive.colony.workers)
  live eggs = game.hive.colony.brood.count(young => young.birth.is_daughter())

  <section
    class="panel colony"
    aria-label="The colony"
    style.--daughters={livery_of(:new_queen(game.hive.colony.line)).band}
  >
    <header><h2 class="mood">{@mood.in_words()}</h2><small>"Temperament"</small></header>
    <div class="traits">
      <Trait label="Gentleness" level={@mood.gentleness}/>
      <Trait label="Curiosity" level={@mood.curiosity}/>
      <Trait label="Pace" level={@mood.pace}/>
    </div>
    <figure><History/><figcaption><small>"Workers, day by day"</small></figcaption></figure>
    <small class="legend">
      <span class="elders">
        {(@census.workers - @census.daughters).with_noun("old worker", "old workers")}
      </span>
      <span class="daughters">{@census.daughters.with_noun("daughter", "daughters")}</span>
      if @eggs > 0 { <i>"{@eggs} to hatch"</i> }
    </small>
  </section>
}

view Trait(label: Str, level: Int) {
  <div>
    <small>"{label} {level}"</small>
    <div class="bar"><span style.width="{level}%"></span></div>
  </div>
}

// The chart's units are ticks across and bees up.
view History() {
  live censuses = game.record.censuses
  live start = @censuses.first()?.tick else 0
  live end = max(20 * day, @censuses.last()?.tick else 0)

  <svg
    viewBox="{@start} -{most_bees} {@end - @start} {most_bees}"
    preserveAspectRatio="none"
    role="img"
    aria-label="The number of workers, day by day"
  >
    for dawn in @start / day + 1..=@end / day {
      <line class="dawn" x1={dawn * day} x2={dawn * day} y1="0" y2={-most_bees}/>
    }
    <polygon class="elders" points={area(@censuses, one => one.workers)}/>
    <polygon class="daughters" points={area(@censuses, one => one.daughters)}/>
    if game.hive.colony.released_at is some(tick) {
      <line class="release" x1={tick} x2={tick} y1="0" y2={-most_bees}/>
    }
  </svg>
}

fn area(censuses: [Census], count: fn(Census) -> Int) -> Text {
  outline = censuses.map(one => "{one.tick},{-count(one)}").join(" ")
  "{censuses.first()?.tick else 0},0 {outline} {censuses.last()?.tick else 0},0"
}
