// One worker, close up.
import browser
import ../game
import ../hand
import ../paint/crowd
import ../paint/portrait
import ../paint/scene
import ../rules/calendar { day }
import ../rules/scent { Scent }
import ../words

pub view GlassCard() {
  bee = hand.examined else return
  age = (game.hive.colony.now - bee.birth.emerges_at()) / day
  posture = game.hive.posture_of(bee)

  <section class="panel glass" aria-label="Under the glass">
    <div class="subject">
      <canvas
        class="portrait"
        width="200"
        height="200"
        aria-hidden="true"
        on.mount={await follow(element)}
      ></canvas>
      <div>
        <h2>{words.worker_name(bee.birth.name)}</h2>
        <p class="verdict" class.accepting={posture.is_accepting}>{words.verdict(posture)}</p>
        <small>"{words.job_name(bee.job)}, {age.with_noun("day", "days")} old"</small>
        <small class="mother">"Daughter of {words.mother_name(bee.birth.mother)}"</small>
      </div>
    </div>
    <div class="scents">
      <ScentBar label="She wears" blend={bee.coat}/>
      <ScentBar label="Home, to her" blend={bee.home}/>
      <ScentBar label="The queen" blend={game.hive.queen.coat}/>
      <small class="legend">
        <span class="hive">"old hive"</span>
        <span class="anise">"syrup"</span>
        <span class="royal">"new queen"</span>
      </small>
    </div>
  </section>
}

view ScentBar(label: Str, blend: Scent) {
  live hive = percent(blend.hive)
  live anise = percent(blend.anise)
  live royal = percent(blend.royal)

  <small aria-hidden="true">{label}</small>
  <div
    class="bar"
    role="img"
    aria-label="{label}: {@hive}% old hive, {@anise}% syrup, {@royal}% new queen"
  >
    <span class="hive" style.width="{@hive}%"></span>
    <span class="anise" style.width="{@anise}%"></span>
    <span class="royal" style.width="{@royal}%"></span>
  </div>
}

fn percent(amount: Int) -> Int { (100 * amount + scent.pure / 2) / scent.pure }

fn follow(canvas: HTMLCanvasElement) {
  loop {
    if hand.examined is some(bee) {
      portrait.paint_worker(canvas, crowd.figure_of(game.hive, bee, scene.instant()))
    }

    _ = await Window.next_frame()
  }
}
