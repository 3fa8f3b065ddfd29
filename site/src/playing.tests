// The kit for page tests. Start with `Player()`, which opens the page. Use the player to press on
// the hive or to look at it, and use its `tab` for the buttons and the text.
//
// cottage.tests names the places to press, and colors.tests compares what's seen there. twin.tests
// plays the same game by the rules alone, for a test that has to know where each bee is, and
// long_games.tests plays on to a crown.
//
// The arithmetic here is kept apart from camera.stet and paint/, so that a slip in those shows.
import test_tabs { BoundingBox, BrowserTab, TestColor, css, open_blank_tab, wait }
import ./colors { is_about }
import ./cottage { daylight }
import ./rules/comb { cell_offsets }
import ./rules/point { Point }

pub type Pointer = mouse | finger

// `window` is the window's width and height. `seen_sideways` is none until the player has looked.
pub data Player {
  tab: BrowserTab,
  pointer: Pointer,
  window: (Int, Int),
  seen_sideways: Bool? = none,
}

// Opens the page, and lets it paint. Few frames and a small window keep a whole game quick. The
// bees mill about meanwhile, unless it's paused.
pub fn Player.new(
  window: (Int, Int) = (1000, 640),
  pixel_ratio: F64 = 1.0,
  pointer: Pointer = :mouse,
  is_paused: Bool = false,
) -> Player {
  tab = open_blank_tab()
  if pointer == :finger {
    tab.add_touch_screen()
    tab.resize(window.0, window.1, pixel_ratio: pixel_ratio)
  }

  // A resize before the visit would deal other bees to each test that has no KnownLuck.
  tab.visit("/")
  if pointer == :mouse { tab.resize(window.0, window.1, pixel_ratio: pixel_ratio) }
  tab.set_frame_rate(4)
  if is_paused { tab.click("Pause") }
  wait(500ms)
  Player { tab, pointer, window }
}

pub fn Player.resize(edit self, window: (Int, Int), pixel_ratio: F64 = 1.0) {
  @tab.resize(window.0, window.1, pixel_ratio: pixel_ratio)
  @window = window
  @seen_sideways = none
}

pub fn Player.box(self, selector: Str) -> BoundingBox { @tab.bounding_box(css(selector)) }

// The canvas's pixel for a place in the hive. The scene is 940 by 690, and is centered. It's taken
// to lie on its side in a tall canvas, unless the player has looked.
pub fn Player.pixel_of(self, place: Point) -> Point {
  box = @box("#hive")
  zoom = min(max(box.width, box.height) / 940.0, min(box.width, box.height) / 690.0)
  is_sideways = @seen_sideways else (box.height > box.width)
  middle = Point { x: box.width, y: box.height } / 2.0
  middle + (if is_sideways { Point { x: place.y, y: place.x } } else { place }) * zoom
}

// Finds which way the hive lies by the daylight at the cottage's door, and goes by that until the
// window is resized. A canvas that's all but square could have the hive either way up.
pub fn Player.look_for_the_door(edit self) {
  wait(250ms)
  for is_sideways in [false, true] {
    @seen_sideways = is_sideways
    if @color_of(daylight).b > 240 { return }
  }

  panic("no door is drawn")
}

// Moves the mouse, without pressing.
pub fn Player.point_at(self, place: Point) {
  pixel = @pixel_of(place)
  @tab.point_at(css("#hive"), pixel.x, pixel.y)
}

// Presses at the start of the path and follows it, without letting go.
pub fn Player.hold(self, path: [Point]) {
  for i, place in path {
    if @pointer == :mouse {
      @point_at(place)
      if i == 0 { @tab.pointer_down() }
    } else {
      // A finger's steps name the page, or they'd scroll the canvas into view.
      (hive, page) = (@box("#hive"), @box("html"))
      at = @pixel_of(place) + Point { x: hive.x - page.x, y: hive.y - page.y }
      if i == 0 {
        @tab.finger_down(css("html"), at.x, at.y)
      } else {
        @tab.finger_move(css("html"), at.x, at.y)
      }
    }
  }
}

// Lets go, and waits for the picture. The pointer is taken away, so that no preview is painted.
pub fn Player.let_go(self) {
  if @pointer == :mouse {
    @tab.pointer_up()
    @tab.hover(css("h1"))
  } else {
    @tab.finger_up()
  }

  wait(500ms)
}

pub fn Player.press(self, path: [Point]) {
  @hold(path)
  @let_go()
}

pub fn Player.click_at(self, place: Point) { @press([place]) }

pub fn Player.color_of(self, place: Point) -> TestColor {
  pixel = @pixel_of(place)
  @tab.color_at(css("#hive"), pixel.x, pixel.y)
}

// Whether the cage's brass rim shows on all four sides of a place.
pub fn Player.sees_cage_at(self, place: Point, within: Int = 20) -> Bool {
  [0.4, 2.0, 3.5, 5.1].all(
    angle => is_about(@color_of(place + point.polar(angle, 41.0)), 243, 201, 92, within: within)
  )
}

// How a white line shows at the top and the foot of a piece. A raised piece's is solid, a preview's
// is a little see-through, and a broken one shows at just one end.
pub type Outline = missing | broken | faint | solid

// The line may be only two pixels wide, so each end is looked at twice.
pub fn Player.outline_of(self, middle: Point) -> Outline {
  ends = [1.0, -1.0].map(side => {
    colors = [87.5, 89.0].map(up => @color_of(middle + Point { x: 7.3, y: -up } * side))
    colors.filter(color => color.r < color.b + 25).map(color => color.b).max() else 0
  })

  if ends.all(white => white > 235) { return :solid }
  if ends.all(white => white > 185) { return :faint }
  if ends.any(white => white > 185) { :broken } else { :missing }
}

// Where the cells are painted, in a piece that has its middle here. A piece is drawn a little
// small.
pub fn cells_round(middle: Point) -> List<Point> {
  cell_offsets.map(offset => middle + offset * 0.972)
}

// The spot in each of those cells where its floor, or its honey, has its own color.
pub fn floors_round(middle: Point) -> List<Point> {
  cells_round(middle).map(cell => cell + Point { x: 1.5, y: 3.0 })
}

pub fn text_of(tab: BrowserTab, selector: Str) -> Text { tab.texts(css(selector)).join(" | ") }

pub fn numbers_in(text: Str) -> List<Int> {
  text.replace(",", " ").words().list().filter_map(word => word.to_int())
}

pub fn release_queen(tab: BrowserTab) {
  tab.click("Open the cage")
  tab.click("Release her")
}

// Whether the bee under the glass is painted with golden fur.
pub fn is_portrait_golden(tab: BrowserTab) -> Bool {
  tab.color_at(css(".glass canvas"), 49.0, 39.0).r > 200
}

// How much of a bar each of its parts fills, in percent.
pub fn fills_of(tab: BrowserTab, bar: Str) -> List<Int> {
  whole = tab.bounding_box(css(bar)).width
  tab.bounding_boxes(css("{bar} span"))
    .map(part => (100.0 * part.width / whole).round().to_int_clamped(0, 999))
}
