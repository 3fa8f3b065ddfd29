// The keeper's hand: which tool it holds, where it is, and the gesture that it's in the middle of.
import widgets/toasts
import ./game
import ./gesture { Grip, Press }
import ./rules/harvest
import ./rules/keeper { Move, MoveKind, Refusal }
import ./rules/point { Point }

pub table Tool | label: Str | makes: MoveKind? {
  cage         | "Cage"     | :move_cage
  syrup        | "Syrup"    | :offer_syrup
  comb         | "Comb"     | :swap_comb
  glass        | "Glass"    | none
  harvest      | "Harvest"  | :harvest
}

pub fn Tool.cost(self) -> Int { @makes?.cost else 0 }

const keyboard_pointer = -1

var chosen_tool = Tool.cage
var press: Press? = none
var examined_id = 1
pub var place: Point? = none

// The piece that a click has picked up. It stays in its own place until the next one.
pub var picked_up_piece: Size? = none

pub live tool = if is_usable(@chosen_tool) { @chosen_tool } else { Tool.glass }

// The piece that's in the hand, for as long as the press that began on it lasts.
pub live carried_piece = @press?.piece()
pub live is_carrying = @press is not none and (@tool == :cage or @carried_piece is not none)
pub live is_clicking_cage = @press is some(held) and held.is_clicking_cage()

// The piece that Comb or Harvest is aimed at. A click with Comb is on the one where it began,
// wherever it has slipped.
pub live aimed_piece = if @tool == :comb and @press is some(held) and not held.is_dragging_piece() {
  held.piece()
} else if @tool is :comb | :harvest and @place is some(at) {
  game.hive.comb.piece_at(at)
} else {
  none
}

// Whether letting go here would leave the cage where it is.
pub live would_cage_stay = @tool == :cage
  and (@is_clicking_cage or (@place is some(at) and keeper.is_on_cage(game.hive, at)))

// What a harvest would give, if it were made now and where the hand is.
pub live forecast = if @tool == :harvest and @aimed_piece is some(piece) {
  harvest.shares_of(game.hive, piece)
} else {
  none
}

// If the bee under the glass has died, another takes her place.
pub live examined = game.hive.colony.workers.first_where(bee => bee.birth.id == @examined_id)
  else game.hive.colony.workers.first()

pub fn is_usable(which: Tool) -> Bool {
  match which {
    :cage => game.hive.colony.is_queen_caged()
    :harvest => game.hive.is_summer()
    else => true
  }
}

pub fn choose(next: Tool) {
  if not is_usable(next) { return }
  let_go()
  @chosen_tool = next
}

// Abandons the gesture, at no cost.
pub fn let_go() {
  @press = none
  @picked_up_piece = none
}

task let_go_for_dialogs {
  restart on game.overlay

  let_go()
}

pub fn start_over() {
  let_go()
  @chosen_tool = :cage
  @place = none
}

pub fn withdraw() {
  if @press is none { @place = none }
}

// While one pointer is down, the others and the keyboard are ignored.
fn is_bystander(pointer: Int) -> Bool { @press is some(held) and held.pointer != pointer }

pub fn move_to(at: Point, pointer: Int) {
  if is_bystander(pointer) { return }
  @place = at
  if edit @press is some(held) {
    held.follow(at, game.hive.comb)
    if held.is_dragging_piece() { @picked_up_piece = none }
  }
}

pub fn press_at(at: Point, pointer: Int) {
  if is_bystander(pointer) { return }
  @place = at
  @press = Press { pointer, start: at, grip: grip_at(at, pointer) }
}

// An Enter can't take hold of the cage, so it's never a silent click there.
fn grip_at(at: Point, pointer: Int) -> Grip {
  if @tool == :cage and pointer != keyboard_pointer and keeper.is_on_cage(game.hive, at) {
    :cage
  } else if @tool == :comb and game.hive.comb.piece_at(at) is some(piece) {
    :piece(piece, has_left: false)
  } else {
    :nothing
  }
}

pub fn release_at(at: Point, pointer: Int) {
  if is_bystander(pointer) { return }
  var held = @press.take() else return
  held.follow(at, game.hive.comb)
  match @tool {
    :cage => if not held.is_clicking_cage() { attempt(:move_cage(at)) }
    :syrup => attempt(:offer_syrup(at))
    :comb => put_comb_down(held, at)
    :glass => if game.hive.worker_nearest(at) is some(bee) { @examined_id = bee.birth.id }
    // It takes the piece that's shown, even if the pointer has jumped as it comes up.
    :harvest => attempt(:harvest(@place else at))
  }
}

pub fn nudge(step: Point) {
  from = @place else game.hive.queen.stride.at
  move_to(keeper.reach_for(game.hive, from + step), keyboard_pointer)
}

pub fn tap() {
  at = @place else return
  press_at(at, keyboard_pointer)
  release_at(at, keyboard_pointer)
}

// A piece can be dragged onto another, or picked up by one click and put down by the next.
fn put_comb_down(held: Press, at: Point) {
  picked_up = @picked_up_piece.take()
  pressed = held.piece() else return
  if held.is_dragging_piece() {
    if game.hive.comb.piece_at(at) is some(target) { swap(pressed, target) }
  } else if picked_up is some(first) {
    swap(first, pressed)
  } else {
    @picked_up_piece = pressed
  }
}

// A piece that's put down in its own place just goes back.
fn swap(first: Size, second: Size) {
  if first == second { return }
  attempt(:swap_comb(game.hive.comb.pieces[first].at, game.hive.comb.pieces[second].at))
}

fn attempt(move: Move) {
  game.make(move) catch refusal { explain(refusal) }
}

pub fn undo_harvest() {
  game.undo_harvest() catch refusal { explain(refusal) }
}

fn explain(refusal: Refusal) { toasts.show(refusal.message, duration: 3s) }
