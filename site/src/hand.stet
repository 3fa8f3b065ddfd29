// The keeper's hand: which tool it holds, where it is, and the gesture that it's in the middle of.
import widgets/toasts
import ./game
import ./rules/comb { cell_width }
import ./rules/harvest
import ./rules/keeper { Move, Refusal }
import ./rules/point { Point }

pub table Tool | label: Str | cost: Int {
  cage         | "Cage"     | keeper.cage_cost
  syrup        | "Syrup"    | 1
  comb         | "Comb"     | 1
  glass        | "Glass"    | 0
  harvest      | "Harvest"  | 1
}

// A pointer that's down. `has_lifted` is whether this very press picked up the piece of comb.
// `cage_click` is where it came down on the cage, for as long as it counts as a click.
data Press { pointer: Int, has_lifted: Bool, cage_click: Point? }

// Once a press has strayed half a cell it's a drag, even if it comes back.
fn Press.follow(edit self, at: Point) {
  if @cage_click is some(start) and start.distance(at) >= cell_width / 2.0 { @cage_click = none }
}

const keyboard_pointer = -1

var chosen_tool = Tool.cage
var press: Press? = none
var examined_id = 1
pub var place: Point? = none
pub var lifted_piece: Size? = none

pub live tool = if is_usable(@chosen_tool) { @chosen_tool } else { Tool.glass }
pub live is_carrying = @press is not none and (@tool == :cage or @lifted_piece is not none)
pub live is_clicking_cage = @press is some(held) and held.cage_click is not none

// Whether letting go here would leave the cage where it is.
pub live is_on_cage = @tool == :cage
  and (@is_clicking_cage or (@place is some(at) and keeper.is_on_cage(game.hive, at)))

// What a harvest would give, if it were made now and where the hand is.
pub live forecast = if @tool == :harvest and @place is some(at) {
  game.hive.comb.piece_at(at).map(piece => harvest.shares_of(game.hive, piece))
} else {
  none
}

// If the bee under the glass has died, another takes her place.
pub live examined = game.hive.colony.workers.first_where(bee => bee.birth.id == @examined_id)
  else game.hive.colony.workers.first()

pub fn is_usable(which: Tool) -> Bool {
  match which {
    :cage => game.hive.colony.is_queen_caged()
    :harvest => game.hive.is_summer()
    else => true
  }
}

pub fn choose(next: Tool) {
  if not is_usable(next) { return }
  let_go()
  @chosen_tool = next
}

// Abandons the gesture, at no cost.
pub fn let_go() {
  @press = none
  @lifted_piece = none
}

task let_go_for_dialogs {
  restart on game.overlay

  let_go()
}

pub fn start_over() {
  let_go()
  @chosen_tool = :cage
  @place = none
}

pub fn withdraw() {
  if @press is none { @place = none }
}

// While one pointer is down, the others and the keyboard are ignored.
fn is_bystander(pointer: Int) -> Bool { @press is some(held) and held.pointer != pointer }

pub fn move_to(at: Point, pointer: Int) {
  if is_bystander(pointer) { return }
  @place = at
  if edit @press is some(held) { held.follow(at) }
}

pub fn press_at(at: Point, pointer: Int) {
  if is_bystander(pointer) { return }
  @place = at
  has_lifted = @tool == :comb and @lifted_piece is none
  if has_lifted { @lifted_piece = game.hive.comb.piece_at(at) }
  is_click = @tool == :cage and keeper.is_on_cage(game.hive, at) and pointer != keyboard_pointer
  @press = Press { pointer, has_lifted, cage_click: if is_click { at } else { none } }
}

pub fn release_at(at: Point, pointer: Int) {
  if is_bystander(pointer) { return }
  var held = @press.take() else return
  held.follow(at)
  match @tool {
    :cage => if held.cage_click is none { attempt(:move_cage(at)) }
    :syrup => attempt(:offer_syrup(at))
    :comb => put_comb_down(at, held.has_lifted)
    :glass => if game.hive.worker_nearest(at) is some(bee) { @examined_id = bee.birth.id }
    // It takes the piece that's shown, even if the pointer has jumped as it comes up.
    :harvest => attempt(:harvest(@place else at))
  }
}

pub fn nudge(step: Point) {
  from = @place else game.hive.queen.stride.at
  move_to(keeper.reach_for(game.hive, from + step), keyboard_pointer)
}

pub fn tap() {
  at = @place else return
  press_at(at, keyboard_pointer)
  release_at(at, keyboard_pointer)
}

// A piece can be dragged onto another, or picked up by one click and put down by the next.
fn put_comb_down(at: Point, has_just_lifted: Bool) {
  lifted = @lifted_piece else return
  target = game.hive.comb.piece_at(at)
  if target == lifted and has_just_lifted { return }
  @lifted_piece = none
  if target is some(other) and other != lifted {
    attempt(:swap_comb(game.hive.comb.pieces[lifted].at, at))
  }
}

fn attempt(move: Move) {
  game.make(move) catch refusal { explain(refusal) }
}

pub fn undo_harvest() {
  game.undo_harvest() catch refusal { explain(refusal) }
}

fn explain(refusal: Refusal) { toasts.show(refusal.message, duration: 3s) }
