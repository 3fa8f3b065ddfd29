import ./rules/point { Point }

const scene_width = 940.0
const scene_height = 690.0

// Fits the hive to a canvas of this size, in the page's pixels. On a tall canvas, such as a
// phone's, the hive lies on its side so that the bees stay large enough to read.
pub type Camera { pub readonly width: F64, pub readonly height: F64 }

pub fn Camera.new(width: F64, height: F64) -> Camera { Camera { width, height } }

pub fn Camera.is_sideways(self) -> Bool { @height > @width }
pub fn Camera.middle(self) -> Point { Point { x: @width / 2.0, y: @height / 2.0 } }

pub fn Camera.zoom(self) -> F64 {
  min(max(@width, @height) / scene_width, min(@width, @height) / scene_height)
}

// Turns a direction on the screen into one in the hive, or back.
pub fn Camera.orient(self, step: Point) -> Point {
  if @is_sideways() { Point { x: step.y, y: step.x } } else { step }
}

pub fn Camera.place_under(self, pixel: Point) -> Point { @orient(pixel - @middle()) / @zoom() }

test "a pixel is traced to its place, on a wide canvas and on a tall one" {
  wide = Camera { width: 2000.0, height: 1380.0 }
  expect wide.place_under(Point { x: 1200.0, y: 650.0 }) == Point { x: 100.0, y: -20.0 }
  tall = Camera { width: 345.0, height: 500.0 }
  expect tall.place_under(Point { x: 162.5, y: 300.0 }) == Point { x: 100.0, y: -20.0 }
}
