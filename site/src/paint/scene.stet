// Paints the whole hive, once a frame.
import browser
import ../camera { Camera }
import ../game
import ../hand
import ../rules/point { Point }
import ./brush { Pen }
import ./cage
import ./crowd
import ./movables { Movables }
import ./sparks
import ./spoonfuls
import ./walls
import ./wax

// The pictures that last until the canvas is resized or another hive is opened.
data Scenery {
  camera: Camera,
  pixel_ratio: F64,
  backdrop: HTMLCanvasElement,
  pieces: List<HTMLCanvasElement>,
}

pub fn animate(canvas: HTMLCanvasElement) {
  pen = brush.pen_of(canvas)
  var scenery = build_scenery(canvas)
  var shown = movables.destinations()
  var last_frame = 0.0
  loop {
    now = await Window.next_frame()
    shown.glide((now - last_frame) / 1000.0)
    last_frame = now
    if scenery.camera != camera_of(canvas) or scenery.pixel_ratio != pixel_ratio() {
      scenery = build_scenery(canvas)
    }

    paint_scene(pen, scenery, shown)
  }
}

pub fn camera_of(canvas: HTMLCanvasElement) -> Camera {
  Camera(F64(max(canvas.client_width, 100)), F64(max(canvas.client_height, 100)))
}

fn pixel_ratio() -> F64 { min(window.device_pixel_ratio, 2.5) }

fn build_scenery(canvas: HTMLCanvasElement) -> Scenery {
  lens = camera_of(canvas)
  ratio = pixel_ratio()
  backdrop = brush.spare_canvas(lens.width * ratio, lens.height * ratio)
  canvas.width = backdrop.width
  canvas.height = backdrop.height

  pen = brush.pen_of(backdrop)
  aim(pen, lens, ratio)
  walls.paint_walls(pen, game.hive, max(lens.width, lens.height) / 2.0 / lens.zoom())
  pieces = List.filled_by(game.hive.comb.pieces.size, piece => {
    wax.piece_sprite(game.hive.comb, piece, 1.5 * lens.zoom() * ratio)
  })

  Scenery { camera: lens, pixel_ratio: ratio, backdrop, pieces }
}

// Makes the pen draw in the hive's units.
fn aim(pen: Pen, lens: Camera, ratio: F64) {
  scale = lens.zoom() * ratio
  across = lens.orient(Point { x: scale })
  down = lens.orient(Point { y: scale })
  middle = lens.middle() * ratio
  pen.set_transform(across.x, across.y, down.x, down.y, middle.x, middle.y)
}

fn paint_scene(pen: Pen, scenery: Scenery, shown: Movables) {
  hive = game.hive
  now = instant()
  pen.reset_transform()
  pen.draw_image(scenery.backdrop, 0, 0)
  aim(pen, scenery.camera, scenery.pixel_ratio)

  for piece, sprite in scenery.pieces {
    if not shown.is_raised(piece) {
      wax.paint_piece(pen, hive, piece, sprite, shown.pieces[piece])
    }
  }

  for spoonful in hive.syrup { spoonfuls.paint_syrup(pen, spoonful) }
  crowd.paint_workers(pen, hive, now)
  if hand.examined is some(bee) { movables.paint_glass(pen, crowd.place_of(bee.stride, now)) }
  movables.paint_preview(pen)
  for piece in shown.raised_pieces() {
    wax.paint_raised_piece(pen, hive, piece, scenery.pieces[piece], shown.pieces[piece])
  }

  paint_court(pen, shown.cage, now)
}

fn paint_court(pen: Pen, cage_at: Point, now: crowd.Instant) {
  if game.hive.colony.is_queen_caged() {
    crowd.paint_caged_queen(pen, game.hive, cage_at, now.seconds)
    if game.pace == :waiting {
      cage.paint_beacon(pen, cage_at, now.seconds)
    } else {
      sparks.paint_sparks(pen, game.hive, now)
    }

    cage.paint_cage(pen, cage_at)
  } else {
    crowd.paint_free_queen(pen, game.hive, now)
    sparks.paint_sparks(pen, game.hive, now)
  }
}

pub fn instant() -> crowd.Instant {
  crowd.Instant { seconds: game.seconds_watched, between_ticks: game.between_ticks }
}
