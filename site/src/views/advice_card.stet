import ../advice { advice_for }
import ../game

pub view AdviceCard() {
  live note = advice_for(game.hive, game.record)

  <section class="advice" role="status">
    <h2>{@note.title}</h2>
    <p>{@note.text}</p>
  </section>
}
