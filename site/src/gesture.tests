import ./cottage { top_larder }
import ./rules/apiary

fn cottage_comb() -> Comb { apiary.open_hive(:cottage, :golden, 1).comb }

test "a press on the cage becomes a drag at just 13 units" {
  wax = cottage_comb()
  var held = Press { pointer: 1, start: Point {}, grip: :cage }
  held.follow(Point { x: 12.9 }, wax)
  expect held.is_clicking_cage()
  held.follow(Point { x: 5.0, y: 12.0 }, wax)
  expect not held.is_clicking_cage()
}

test "a press on comb becomes a drag once it has strayed 13 units and left, in either order" {
  wax = cottage_comb()
  start = top_larder + Point { x: 75.0 }
  (slip, slide) = (start + Point { x: 12.9 }, start + Point { x: -13.0 })
  (first, second) = each((slip, slide), (slide, slip))
  piece = wax.piece_at(start) else panic("that's off the comb")
  var held = Press { pointer: 1, start, grip: :piece(piece, has_left: false) }
  held.follow(first, wax)
  expect not held.is_dragging_piece()
  held.follow(second, wax)
  held.follow(start, wax)
  expect held.is_dragging_piece()
}
