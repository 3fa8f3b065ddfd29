// Follows a press on the hive, and tells a click from a drag.
import ./rules/comb { Comb, cell_width }
import ./rules/point { Point }

// What a press took hold of as it began.
pub type Grip = nothing | cage | piece(number: Size, has_left: Bool)

// A pointer that's down, and where it came down.
pub data Press { pointer: Int, start: Point, grip: Grip, has_strayed: Bool = false }

// Once a press has strayed half a cell, or left its piece, that stays so even if it comes back.
pub fn Press.follow(edit self, at: Point, wax: Comb) {
  if @start.distance(at) >= cell_width / 2.0 { @has_strayed = true }
  if @grip is :piece(number, _) and wax.piece_at(at) != number {
    @grip = :piece(number, has_left: true)
  }
}

pub fn Press.piece(self) -> Size? {
  if @grip is :piece(number, _) { number } else { none }
}

pub fn Press.is_clicking_cage(self) -> Bool { @grip == :cage and not @has_strayed }
pub fn Press.is_dragging_piece(self) -> Bool { @has_strayed and @grip is :piece(_, has_left: true) }
