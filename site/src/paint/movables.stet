// Paints the things that the keeper moves. A move takes effect at once, and its picture glides
// after.
import browser
import ../game
import ../hand
import ../rules/keeper
import ../rules/point { Point }
import ../rules/syrup { Syrup }
import ../rules/walking { syrup_lure }
import ./brush { Pen, ring }
import ./cage
import ./spoonfuls
import ./wax

// Where each thing is shown for now.
pub data Movables { cage: Point, pieces: List<Point> }

// Where each thing belongs, which is in the hand if it's being dragged.
pub fn destinations() -> Movables {
  var found = Movables {
    cage: game.hive.queen.stride.at,
    pieces: game.hive.comb.pieces.map(piece => piece.at),
  }

  if hand.is_carrying and hand.place is some(at) {
    if hand.tool == :cage and not hand.is_clicking_cage { found.cage = at }
    if hand.carried_piece is some(piece) { found.pieces[piece] = at }
  }

  found
}

pub fn Movables.glide(edit self, seconds: F64) {
  goal = destinations()
  share = min(12.0 * seconds, 1.0)
  @cage = @cage.toward(goal.cage, share)
  for i, at in goal.pieces { @pieces[i] = @pieces[i].toward(at, share) }
}

// A piece is painted raised, above the bees, while it's picked up, carried or gliding to its place.
pub fn Movables.is_raised(self, piece: Int) -> Bool {
  hand.picked_up_piece == piece
    or hand.carried_piece == piece
    or not @pieces[piece].is_within(3.0, game.hive.comb.pieces[piece].at)
}

// The one in the hand comes last, so that it's painted over the others.
pub fn Movables.raised_pieces(self) -> List<Int> {
  List
    .filled_by(@pieces.size, piece => piece)
    .filter(piece => @is_raised(piece))
    .sorted_by(piece => hand.carried_piece == piece)
}

// Shows what the tool would do where the hand is.
pub fn paint_preview(pen: Pen) {
  if hand.would_cage_stay {
    cage.paint_highlight(pen, game.hive.queen.stride.at)
    return
  }

  at = hand.place else return
  spot = keeper.resting_place(game.hive, at) else return
  pen.global_alpha = if game.hive.moves_left() >= hand.tool.cost() { 0.75 } else { 0.25 }
  match hand.tool {
    :cage => cage.paint_cage(pen, spot)
    :glass => if game.hive.worker_nearest(at) is some(bee) { paint_glass(pen, bee.stride.at) }
    :syrup => {
      spoonfuls.paint_syrup(pen, Syrup { at: spot })
      pen.set_line_dash([3.0, 9.0])
      ring(pen, spot, syrup_lure, 3.0, "#2fbf98")
      pen.set_line_dash(List<F64>())
    }
    :comb => if hand.aimed_piece is some(piece) {
      wax.outline_piece(pen, game.hive.comb.pieces[piece].at)
    }
    :harvest => if hand.aimed_piece is some(piece) {
      wax.highlight_piece(pen, game.hive.comb.pieces[piece].at)
    }
  }

  pen.global_alpha = 1
}

pub fn paint_glass(pen: Pen, at: Point) {
  brush.begin_line(pen, 6.0, "#3a2410")
  pen.move_to(at.x + 23.0, at.y + 23.0)
  pen.line_to(at.x + 35.0, at.y + 35.0)
  pen.stroke()
  brush.dot(pen, at, 30.0, "#ffffff1c")
  ring(pen, at, 30.0, 4.5, "#3a2410")
  ring(pen, at, 30.0, 2.2, "#ffffff")
}
