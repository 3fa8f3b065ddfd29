import browser
import ../paint/bee { Figure }
import ../paint/portrait
import ../rules/worker { Posture }
import ../words

pub view PostureGuide() {
  <ul class="postures" aria-label="Postures">
    for posture in Posture.all {
      <li tabindex="0" data-tip={words.posture_signs(posture)}>
        <canvas
          class="portrait"
          width="140"
          height="140"
          role="img"
          aria-label={words.posture_signs(posture)}
          on.mount={portrait.paint_worker(element, Figure {
            mother: :old_queen(:cottage),
            posture,
          })}
        ></canvas>
        <span class.accepting={posture.is_accepting}>{posture.name}</span>
      </li>
    }
  </ul>
}
