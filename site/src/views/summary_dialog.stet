// How the summer went.
import widgets/dialog
import ../game
import ../trophies
import ../words

pub view SummaryDialog() {
  live stock = game.hive.colony.stock
  live line = game.hive.colony.line

  // This jar counts even if the browser couldn't save it.
  live best = max(trophies.best_jar(@stock, @line) else 0, game.hive.jar)

  <dialog.AlertDialog class="summary" aria-label="The summer's honey" on.close={game.show(none)}>
    <h2>"Summer is over"</h2>
    <p>"{words.hive_name(@stock)}, with {words.queen_name(@line)}"</p>
    <dl>
      <div><dt>"In your jar"</dt><dd>{game.hive.jar}</dd></div>
      <div><dt>"Eaten"</dt><dd>{game.hive.eaten}</dd></div>
      <div><dt>"Your best"</dt><dd>{@best}</dd></div>
    </dl>
    <small>"These are drops. Honey that's still in the hive doesn't count."</small>
    <footer>
      <button on.click={game.show(none)}>"Watch on"</button>
      <button class="primary" autofocus on.click={game.show(:apiary)}>"Next hive"</button>
    </footer>
  </dialog.AlertDialog>
}
