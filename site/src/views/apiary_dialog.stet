// Where the keeper picks a hive, and a queen for it.
import browser
import widgets/dialog
import ../game
import ../paint/portrait
import ../rules/apiary
import ../rules/breed { Line, Stock }
import ../trophies
import ../words

pub view ApiaryDialog() {
  var stock = suggested_hive()
  var line = game.hive.colony.line

  <dialog.Dialog class="apiary" aria-label="The apiary" on.close={game.show(none)}>
    <h2>"Choose a hive"</h2>
    <div class="choices">
      for choice in Stock.all {
        <button
          class="plain"
          aria-label={words.hive_name(choice)}
          aria-describedby="jars-{choice.name}"
          aria-pressed={@stock == choice}
          autofocus={@stock == choice}
          on.click={@stock = choice}
        >
          <Plan stock={choice}/>
          <strong>{words.hive_name(choice)}</strong>
          <Stars count={trophies.best_stars(choice)}/>
          <small>{words.hive_story(choice)}</small>
          <BestJars stock={choice}/>
        </button>
      }
    </div>
    <h2>"Send for a queen"</h2>
    <div class="choices">
      for choice in Line.all {
        <button
          class="plain"
          aria-label={words.queen_name(choice)}
          aria-pressed={@line == choice}
          on.click={@line = choice}
        >
          <canvas
            class="portrait"
            width="200"
            height="200"
            aria-hidden="true"
            on.mount={portrait.paint_queen(element, choice)}
          ></canvas>
          <strong>{words.queen_name(choice)}</strong>
          <small>{words.queen_story(choice)}</small>
        </button>
      }
    </div>
    <footer>
      <button on.click={game.show(none)}>"Back to this hive"</button>
      <button class="primary" on.click={game.begin(@stock, @line)}>"Begin"</button>
    </footer>
  </dialog.Dialog>
}

// After a win it's the next hive, and otherwise the same one.
fn suggested_hive() -> Stock {
  current = game.hive.colony.stock
  if game.hive.fate == :crowned { Stock.all.get(Int(current) + 1) else current } else { current }
}

view Plan(stock: Stock) {
  <svg viewBox="-450 -310 900 620" aria-hidden="true">
    for i, piece in apiary.pieces_of(stock) key i {
      <path
        class="wax-{piece.purpose.name}"
        d="M {piece.at.x} {piece.at.y} m 0 -84 l 73 42 v 84 l -73 42 l -73 -42 v -84 z"
      />
    }
  </svg>
}

view Stars(count: Int) {
  <span class="stars" role="img" aria-label="{count} of 3 stars">
    {"★".repeat(count) + "☆".repeat(3 - count)}
  </span>
}

view BestJars(stock: Stock) {
  <small id="jars-{stock.name}" class="jars">
    for line in Line.all {
      best = trophies.best_jar(stock, line) else continue
      <span>"Jar of {best} with {words.queen_name(line)}"</span>
    }
  </small>
}
