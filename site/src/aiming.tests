// A tool acts on what's drawn under the pointer. These tests find things by looking at the canvas,
// since a canvas that's all but square could have the hive either way up.
import test_tabs { BrowserTab, TestColor, css, open_tab, wait }
import ./colors { is_about, is_honey, is_syrup }
import ./cottage { bottom_left, daylight, top_larder, top_right_larder }
import ./luck { Luck }
import ./playing { color_of, floors_round, numbers_in, pixel_of, point_at, release_queen, text_of }
import ./rules/apiary
import ./rules/point { Point }
import ./twin { KnownLuck }
import ./words

with test_tabs, Luck = KnownLuck()

data Picture { tab: BrowserTab, middle: Point, zoom: F64, is_sideways: Bool }

// The daylight at the cottage's door tells which way the hive lies.
fn picture_in(tab: BrowserTab) -> Picture {
  wait(250ms)
  box = tab.bounding_box(css("#hive"))
  middle = Point { x: box.width, y: box.height } / 2.0
  zoom = min(max(box.width, box.height) / 940.0, min(box.width, box.height) / 690.0)
  [false, true]
      .map(is_sideways => Picture { tab, middle, zoom, is_sideways })
      .first_where(picture => picture.color_of(daylight).b > 240)
    else panic("no door is drawn")
}

fn Picture.pixel_of(self, place: Point) -> Point {
  @middle + (if @is_sideways { Point { x: place.y, y: place.x } } else { place }) * @zoom
}

fn Picture.color_of(self, place: Point) -> TestColor {
  pixel = @pixel_of(place)
  @tab.color_at(css("#hive"), pixel.x, pixel.y)
}

fn Picture.point_at(self, place: Point) {
  pixel = @pixel_of(place)
  @tab.point_at(css("#hive"), pixel.x, pixel.y)
  wait(250ms)
}

fn Picture.click_at(self, place: Point) {
  @point_at(place)
  @tab.pointer_down()
  @tab.pointer_up()
  @tab.hover(css("h1"))
  wait(250ms)
}

// Whether white shows at the piece's top and at its bottom. The line may be only two pixels wide,
// and Harvest's is a little see-through.
fn Picture.is_outlined(self, middle: Point) -> Bool {
  [1.0, -1.0].all(side => {
    colors = [87.5, 89.0].map(up => @color_of(middle + Point { x: 7.3, y: -up } * side))
    colors.any(color => color.b > 185 and color.r < color.b + 25)
  })
}

fn Picture.has_honey(self, middle: Point) -> Bool {
  floors_round(middle).any(floor => is_honey(@color_of(floor), 8))
}

fn Picture.has_cage(self, middle: Point) -> Bool {
  [0.4, 2.0, 3.5, 5.1].all(
    angle => is_about(@color_of(middle + point.polar(angle, 41.0)), 243, 201, 92, within: 8)
  )
}

// A bee may be standing over part of it.
fn Picture.has_syrup(self, middle: Point) -> Bool {
  [0.0, 2.1, 4.2].map(angle => @color_of(middle + point.polar(angle, 9.0))).any(is_syrup)
}

fn open_window(width: Int, height: Int, pixel_ratio: F64) -> BrowserTab {
  tab = open_tab("/")
  tab.set_frame_rate(4)
  tab.click("Pause")
  tab.resize(width, height, pixel_ratio: pixel_ratio)
  tab
}

test "Harvest outlines and empties the larder that's under the pointer, in a square canvas" {
  set_time_limit(2m)
  (width, height) =
    each((1280, 1036), (1280, 1037), (1280, 1038), (1280, 1039), (1280, 1040), (1442, 1200))
  tab = open_window(width, height, each(1.0, 1.25, 2.0))
  release_queen(tab)
  tab.click("Pause")
  tab.click("Harvest")
  picture = picture_in(tab)
  expect not picture.is_outlined(top_larder)
  picture.point_at(top_larder)
  expect picture.is_outlined(top_larder)
  promised = numbers_in(text_of(tab, ".forecast"))[0]

  picture.click_at(top_larder)
  expect promised > 80 and text_of(tab, ".jar, .moves") == "Jar {promised} | 3 moves left"
  for piece in apiary.pieces_of(:cottage).filter(piece => piece.purpose == :larder) {
    expect picture.has_honey(piece.at) != piece.at.is_within(1.0, top_larder)
  }
}

test "every tool acts under the pointer, at each height round the one where the hive turns over" {
  set_time_limit(3m)
  (width, pixel_ratio) = each((500, 2.0), (760, 1.0), (900, 1.25), (1280, 1.0), (1442, 1.0))
  tab = open_window(width, 850, pixel_ratio)
  bee = apiary.open_hive(:cottage, :golden, Luck.seed()).colony.workers[10]
  box = tab.bounding_box(css("#hive"))
  square = 850 + (box.width - box.height).round().to_int_clamped(-999, 999)
  var ways = Set<Bool>()
  for height in square - 1..=square + 1 {
    tab.resize(width, height, pixel_ratio: pixel_ratio)
    picture = picture_in(tab)
    ways.add(picture.is_sideways)

    tab.click("Comb")
    picture.click_at(top_larder)
    expect picture.is_outlined(top_larder)
    picture.click_at(bottom_left)

    tab.click("Syrup")
    picture.click_at(bottom_left)
    expect picture.has_syrup(bottom_left)

    tab.click("Cage")
    picture.click_at(top_right_larder)
    expect picture.has_cage(top_right_larder)

    tab.click("Glass")
    picture.click_at(bee.stride.at)
    expect text_of(tab, ".subject h2") == words.worker_name(bee.birth.name)
    for control in ["Hives", "Begin", "Leave it", "Pause"] { tab.click(control) }
  }

  expect ways.size == 2
}
