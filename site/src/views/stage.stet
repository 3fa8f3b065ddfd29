import browser
import ../paint/scene

pub view Stage() {
  <div class="stage">
    <canvas
      id="hive"
      role="img"
      aria-label="The hive"
      on.mount={await scene.animate(element)}
    ></canvas>
  </div>
}
