import ./point { Point, polar, turn_between }

const sharpest_turn = 0.3

// Where a bee is and where she's going. `was` is her place a tick ago, for drawing between ticks.
// She picks a new goal when her `resolve` runs out, and stands still while she has `rest` left.
pub data Stride {
  at: Point,
  was: Point,
  heading: F64,
  goal: Point,
  resolve: Int = 0,
  rest: Int = 0,
}

pub fn Stride.new(at: Point, heading: F64 = 0.0) -> Stride {
  Stride { at, was: at, heading, goal: at }
}

pub fn Stride.turn_toward(edit self, target: Point) {
  @heading += turn_between(@heading, @at.angle_to(target)).clamp(-sharpest_turn, sharpest_turn)
}

pub fn Stride.step(edit self, length: F64) { @at += polar(@heading, length) }
