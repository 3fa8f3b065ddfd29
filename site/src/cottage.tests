// Places in the cottage hive, where every page opens. A piece is named for what hangs there at the
// start, and stands for its middle.
import ./rules/apiary
import ./rules/comb { Purpose }
import ./rules/point { Point }

// The top row has three larders, and the cage starts on the first.
pub const cage_start = Point { x: -158.2, y: -205.4 }
pub const top_larder = Point { x: 0.0, y: -205.4 }
pub const top_right_larder = Point { x: 158.2, y: -205.4 }

// The second row has two nurseries between two larders.
pub const left_larder = Point { x: -237.2, y: -68.5 }
pub const upper_nursery = Point { x: -79.1, y: -68.5 }
pub const right_larder = Point { x: 237.2, y: -68.5 }

// The third row has three nurseries between two bare pieces.
pub const far_left = Point { x: -316.3, y: 68.5 }
pub const left_nursery = Point { x: -158.2, y: 68.5 }
pub const middle_nursery = Point { x: 0.0, y: 68.5 }

// The bottom row has four bare pieces, and the door is under the last.
pub const bottom_left = Point { x: -237.2, y: 205.4 }
pub const bottom_second = Point { x: -79.1, y: 205.4 }
pub const by_the_door = Point { x: 237.2, y: 205.4 }

// These two are off the comb.
pub const daylight = Point { x: 237.2, y: 314.4 }
pub const on_the_wall = Point { x: -420.0, y: -300.0 }

test "each of the cottage's named pieces is where its name says" {
  named: List<(Purpose, List<Point>)> = [
    (:larder, [cage_start, top_larder, top_right_larder, left_larder, right_larder]),
    (:nursery, [upper_nursery, left_nursery, middle_nursery]),
    (:bare, [far_left, bottom_left, bottom_second, by_the_door]),
  ]

  for (purpose, middles) in named {
    pieces = apiary.pieces_of(:cottage).filter(piece => piece.purpose == purpose)
    for middle in middles { expect pieces.any(piece => piece.at.is_within(0.1, middle)) }
  }
}
