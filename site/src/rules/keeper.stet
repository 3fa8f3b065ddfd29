// What the keeper can do to a hive.
import ./comb { cells_per_piece }
import ./contact { Kind }
import ./harvest
import ./hive { Haul, Hive, no_drop_is_astray, ticks_per_move }
import ./point { Point }
import ./scent
import ./stride { Stride }
import ./syrup { Syrup }

pub type Move = move_cage(Point) | offer_syrup(Point) | swap_comb(Point, Point) | harvest(Point)

// How many of the keeper's moves each kind uses up. The tools' labels come from here too.
pub table MoveKind | cost: Int {
  move_cage        | 2
  offer_syrup      | 1
  swap_comb        | 1
  harvest          | 1
}

fn Move.kind(self) -> MoveKind {
  match self {
    :move_cage(_) => :move_cage
    :offer_syrup(_) => :offer_syrup
    :swap_comb(_, _) => :swap_comb
    :harvest(_) => :harvest
  }
}

pub fn Move.cost(self) -> Int { @kind().cost }

pub table Refusal | message: Str {
  hive_lost       | "It's too late for this hive."
  no_moves        | "Not enough moves. Another comes every half day."
  off_comb        | "That's off the comb."
  same_piece      | "Choose two different pieces of comb."
  same_place      | "The cage is already there."
  cage_gone       | "The cage is gone, and she goes where she likes."
  not_summer      | "Honey is harvested only in summer."
  no_honey        | "There's no honey there."
  no_harvest      | "There's no harvest to undo."
  no_room         | "New nectar or eggs have left too little room in that piece for the honey."
}

pub fn make(edit hive: Hive, move: Move) {
  // The keeper's hands carry no scent, and change no bee.
  claim identical(hive.colony, old hive.colony) and hive.queen.coat == old hive.queen.coat
  claim hive.comb.scents == old hive.comb.scents
  claim hive.queen.strength == old hive.queen.strength and hive.fate == old hive.fate
  claim every i, spoonful in hive.syrup {
    spoonful.scent == ((old hive.syrup).get(i)?.scent else scent.of_syrup)
  }

  // A lost hive takes no more moves, and a free queen can't be picked up.
  claim if (old hive).is_lost() { fails }
  claim if not hive.colony.is_queen_caged() { identical(hive.queen, old hive.queen) }

  // The cage goes to the resting place that its preview shows, and never from inside its own rim.
  claim if succeeds and move is :move_cage(to) {
    identical(some(hive.queen.stride.at), resting_place(old hive, to))
      and not to.is_within(Kind.caged_queen.radius, old hive.queen.stride.at)
  }

  // A harvest gives what the page shows for that place, and no other move touches any honey.
  claim if succeeds and move is :harvest(at) {
    (old hive).is_summer()
      and (old hive).comb.piece_at(at) is some(piece)
      and harvest.shares_of(old hive, piece)
        == harvest.Shares { kept: hive.jar - old hive.jar, eaten: hive.eaten - old hive.eaten }
  } else {
    hive.comb.fillings == old hive.comb.fillings
      and hive.jar == old hive.jar
      and hive.eaten == old hive.eaten
  }

  claim no_drop_is_astray(hive, old hive)

  // A harvest takes all of that piece's honey, and nothing from any other cell.
  claim if succeeds and move is :harvest(at) {
    hive.comb.fillings.size == old hive.comb.fillings.size
      and every cell, held in old hive.comb.fillings {
        is_taken = (old hive).comb.piece_at(at) == cell / cells_per_piece and held is :honey(_)
        hive.comb.fillings[cell] == if is_taken { :empty } else { held }
      }
  }

  // A harvest notes just what it put in the jar, for an undo, and any other move wipes that note.
  claim if succeeds and move is :harvest(at) {
    hive.haul is some(haul)
      and haul.kept == hive.jar - old hive.jar
      and haul.kept <= haul.levels.sum()
      and haul.made_at == hive.colony.now
      and (old hive).comb.piece_at(at) == haul.piece
      and haul.levels == (old hive).comb.levels_in(haul.piece)
  } else {
    fails or hive.haul is none
  }

  claim if fails {
    identical(hive, old hive)
  } else {
    hive.moves_left() == old hive.moves_left() - move.cost()
  }

  // Each arm has all of its move's refusals, in the order that they're given.
  can_afford = hive.moves_left() >= move.cost()
  var haul: Haul? = none
  match move {
    :move_cage(to) => {
      if is_on_cage(hive, to) { fail Refusal.same_place }
      if hive.is_lost() { fail Refusal.hive_lost }
      if not can_afford { fail Refusal.no_moves }
      if not hive.colony.is_queen_caged() { fail Refusal.cage_gone }
      spot = resting_place(hive, to) else fail Refusal.off_comb
      hive.queen.stride = Stride(spot)
    }
    :offer_syrup(to) => {
      if hive.is_lost() { fail Refusal.hive_lost }
      if not can_afford { fail Refusal.no_moves }
      spot = resting_place(hive, to) else fail Refusal.off_comb
      hive.syrup.push(Syrup { at: spot })
    }
    :swap_comb(from, to) => {
      if hive.is_lost() { fail Refusal.hive_lost }
      if not can_afford { fail Refusal.no_moves }
      first = hive.comb.piece_at(from) else fail Refusal.off_comb
      second = hive.comb.piece_at(to) else fail Refusal.off_comb
      if first == second { fail Refusal.same_piece }
      hive.comb.swap(first, second)
    }
    :harvest(at) => {
      if hive.is_lost() { fail Refusal.hive_lost }
      if not hive.is_summer() { fail Refusal.not_summer }

      // Another move wouldn't help an empty piece, so that's said even when there are none left.
      found = hive.comb.piece_at(at)
      if found is some(piece) and hive.comb.honey_in(piece) == 0 { fail Refusal.no_honey }
      if not can_afford { fail Refusal.no_moves }
      haul = harvest.gather(edit hive, found else fail Refusal.off_comb)
    }
  }

  hive.haul = haul
  hive.saved_ticks -= move.cost() * ticks_per_move
}

pub fn is_on_cage(hive: Hive, place: Point) -> Bool {
  hive.colony.is_queen_caged() and place.is_within(Kind.caged_queen.radius, hive.queen.stride.at)
}

// Where a thing ends up if it's put down here, which is far enough in for bees to reach it.
pub fn resting_place(hive: Hive, place: Point) -> Point? {
  _ = try hive.comb.piece_at(place)
  hive.cavity.keep_inside(place, margin: 10.0)
}

// Where the hand stops if it's steered toward this place. A bee can stand a little beyond the
// comb's ragged edge, so the hand has to come further in than she would.
pub fn reach_for(hive: Hive, place: Point) -> Point {
  if hive.comb.piece_at(place) is none {
    hive.cavity.keep_inside(place, margin: 13.0)
  } else {
    place
  }
}
