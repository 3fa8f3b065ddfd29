import widgets/dialog
import widgets/shortcuts
import ../game
import ../keys

pub view HelpDialog() {
  <dialog.Dialog class="help" aria-label="How to play" on.close={game.show(none)}>
    <h2 tabindex="-1" autofocus>"How to crown a stranger"</h2>
    <p>
      <b>"Scent moves only by touch. "</b>
      "Bees pick it up from the cage, the comb, the syrup and each other. Comb that holds hers turns violet."
    </p>
    <p>
      <b>"Every bee makes up her own mind. "</b>
      "She slowly learns that home smells as she does, and folds her wings once the queen smells enough like that. The hive rubs off on the queen, too."
    </p>
    <p>
      <b>"The cage opens once. "</b>
      "Too soon, and the doubters will kill her. Too late, and the workers will die of old age before her daughters can replace them."
    </p>
    <p>
      <b>"Summer lasts from her release to the end of day 30. "</b>
      "House bees who accept her carry nectar to the framed larders, and a larder by a door fills faster. Only what you harvest into your jar counts."
    </p>
    <p>
      <b>"The bees on a piece eat first. "</b>
      "The less gentle they are, the more they eat, and syrup lures the eaters away. Hold the Harvest tool over a piece to see what you'd get."
    </p>
    <shortcuts.Sheet class="keys" commands={keys.commands}/>
    <small>
      "With the focus on the hive, the arrow keys move your hand and Enter uses the tool."
    </small>
    <footer><button class="primary" on.click={game.show(none)}>"Back to the bees"</button></footer>
  </dialog.Dialog>
}
