import browser
import ../camera { Camera }
import ../game
import ../hand
import ../paint/scene
import ../rules/point { Point }
import ../words

const key_step = 30.0

pub view Stage() {
  <div class="stage">
    <canvas
      id="hive"
      key={game.hives_opened}
      class="holding-{hand.tool.name}"
      role="application"
      tabindex="0"
      aria-label="The hive. The arrow keys move your hand, and Enter uses the tool."
      on.mount={await scene.animate(element)}
      on.pointerdown={if event.button == 0 { hand.press_at(place_of(event), event.id) }}
      on.pointermove={hand.move_to(place_of(event), event.id)}
      on.pointerup={hand.release_at(place_of(event), event.id)}
      on.pointercancel={hand.let_go()}
      on.pointerleave={hand.withdraw()}
      on.blur={hand.withdraw()}
      on.keydown.left.prevent={nudge(Point { x: -key_step })}
      on.keydown.right.prevent={nudge(Point { x: key_step })}
      on.keydown.up.prevent={nudge(Point { y: -key_step })}
      on.keydown.down.prevent={nudge(Point { y: key_step })}
      on.keydown.enter={if not event.repeat { hand.tap() }}
    ></canvas>
    // A screen reader would never stop if it read this while the bees are moving.
    <div class="forecast" aria-live={if game.is_running { "off" } else { "polite" }}>
      if hand.forecast is some(shares) { <p>{words.forecast(shares)}</p> }
    </div>
  </div>
}

fn camera() -> Camera { scene.camera_of(document.element("canvas#hive")) }

// The picture has whole pixels, and is stretched over a canvas that may not.
fn place_of(event: PointerEvent) -> Point {
  lens = camera()
  lens.place_under(Point {
    x: event.x * lens.width / event.width,
    y: event.y * lens.height / event.height,
  })
}

fn nudge(on_screen: Point) { hand.nudge(camera().orient(on_screen)) }
