// Taking back the latest harvest.
import ./calendar { day }
import ./colony { Brood }
import ./comb { Comb, Filling, cells_per_piece, drops_per_cell }
import ./hive { Haul, Hive, is_brood_clear_of_honey, no_drop_is_astray, ticks_per_move }
import ./keeper { Refusal }

// The harvest that the keeper may undo now.
pub fn on_offer(hive: Hive) -> Haul? {
  haul = try hive.haul
  if hive.is_summer() and hive.colony.now < haul.made_at + day { haul } else { none }
}

pub fn undo_harvest(edit hive: Hive) {
  claim if fails { identical(hive, old hive) }

  // It's taken just if the harvest is under a day old, in summer, and its piece has room.
  claim succeeds
    == ((old hive).haul is some(haul)
      and (old hive).is_summer()
      and (old hive).colony.now - haul.made_at < day
      and haul.kept <= room_in((old hive).comb.fillings, (old hive).colony.brood, haul.piece))

  // What the harvest put in the jar goes back into its piece, and can't be taken twice.
  claim if succeeds and (old hive).haul is some(haul) {
    hive.jar == old hive.jar - haul.kept
      and hive.comb.honey_in(haul.piece) == (old hive).comb.honey_in(haul.piece) + haul.kept
      and is_topped_up(hive.comb.fillings, old hive.comb.fillings, hive.colony.brood, haul.piece)
      and hive.haul is none
      and hive.moves_left() == min(old hive.moves_left() + 1, 4)
  }

  // If the piece is as the harvest left it, no cell ends up with more than it had before.
  claim if succeeds and (old hive).haul is some(haul) and is_as_left(old hive, haul) {
    every i, level in haul.levels {
      hive.comb.fillings[haul.piece * cells_per_piece + i].drops() <= level
    }
  }

  // Nothing else changes, so what was eaten stays eaten and the clock isn't turned back.
  claim identical(hive, Hive {
    ..old hive,
    comb: Comb { ..old hive.comb, fillings: hive.comb.fillings },
    jar: hive.jar,
    haul: hive.haul,
    saved_ticks: hive.saved_ticks,
  })

  claim no_drop_is_astray(hive, old hive)
  claim if is_brood_clear_of_honey(old hive) { is_brood_clear_of_honey(hive) }

  haul = on_offer(hive) else fail Refusal.no_harvest

  // Each cell gets back what it held. Drops whose place has been taken go wherever there's room.
  var fillings = hive.comb.fillings
  displaced = pour(edit fillings, hive.colony.brood, haul.piece, haul.kept, haul.levels)
  prove if is_as_left(hive, haul) { displaced == 0 }
  brims = List.filled(cells_per_piece, drops_per_cell)
  if pour(edit fillings, hive.colony.brood, haul.piece, displaced, brims) > 0 {
    proof sum_bounds(cells_of(haul.piece), cell => room_at(fillings, hive.colony.brood, cell), 0, 0)
    fail Refusal.no_room
  }

  proof sum_bounds(cells_of(haul.piece), cell => room_at(fillings, hive.colony.brood, cell), 0, 5)

  hive.comb.fillings = fillings
  hive.jar -= haul.kept
  hive.haul = none
  hive.save_ticks(ticks_per_move)
}

// Tops up each cell of a piece to its level, while the drops last, and gives how many are left.
fn pour(
  edit fillings: List<Filling>,
  brood: [Brood],
  piece: Size,
  drops: Int,
  levels: [Int],
) -> Int {
  require drops >= 0 and levels.size == cells_per_piece
  require (piece + 1) * cells_per_piece <= fillings.size
  claim 0 <= result <= drops
  claim is_topped_up(fillings, old fillings, brood, piece)
  claim has_gained(fillings, old fillings, brood, piece, drops - result)

  // A cell gains nothing beyond its level, and nothing at all if there are no drops.
  claim every i, level in levels {
    cell = piece * cells_per_piece + i
    fillings[cell] == (old fillings)[cell] or (drops > 0 and fillings[cell].drops() <= level)
  }

  // Drops are left over only once every cell that can take honey has reached its level.
  claim result == 0 or every i, level in levels {
    cell = piece * cells_per_piece + i
    not is_open(fillings, brood, cell) or fillings[cell].drops() >= level
  }

  var left = drops
  for i, level in levels {
    invariant has_gained(fillings, old fillings, brood, piece, drops - left)

    cell = piece * cells_per_piece + i
    if fillings[cell] == :pollen or brood.any(young => young.cell == cell) { continue }
    poured = min(left, level - fillings[cell].drops())
    if poured > 0 {
      spec earlier = fillings
      fillings[cell] = :honey(fillings[cell].drops() + poured)
      proof sum_differs_at(
        cells_of(piece),
        i,
        at => room_at(fillings, brood, at),
        at => room_at(earlier, brood, at),
      )
      left -= poured
    }
  }

  left
}

// No cell has changed but to gain honey, and only in this piece, where it has no pollen or brood.
spec fn is_topped_up(now: [Filling], earlier: [Filling], brood: [Brood], piece: Int) -> Bool {
  now.size == earlier.size and every cell, held in earlier {
    now[cell] == held
      or (cell / cells_per_piece == piece
        and is_open(earlier, brood, cell)
        and now[cell].drops() > held.drops())
  }
}

// Since the harvest, no nectar has come into the piece, and no egg where there was honey.
spec fn is_as_left(hive: Hive, haul: Haul) -> Bool {
  haul.kept <= haul.levels.sum() and every i, level in haul.levels {
    cell = haul.piece * cells_per_piece + i
    hive.comb.fillings[cell].drops() == 0
      and (level == 0 or (level > 0 and is_open(hive.comb.fillings, hive.colony.brood, cell)))
  }
}

spec fn is_open(fillings: [Filling], brood: [Brood], cell: Int) -> Bool {
  fillings[cell] != :pollen and every young in brood { young.cell != cell }
}

spec fn room_at(fillings: [Filling], brood: [Brood], cell: Int) -> Int {
  if is_open(fillings, brood, cell) { 5 - fillings[cell].drops() } else { 0 }
}

spec fn cells_of(piece: Int) -> [Int] {
  range_list(piece * cells_per_piece, (piece + 1) * cells_per_piece)
}

spec fn room_in(fillings: [Filling], brood: [Brood], piece: Int) -> Int {
  cells_of(piece).sum(cell => room_at(fillings, brood, cell))
}

// The comb and the piece both hold this many more drops, and the piece has that much less room.
spec fn has_gained(
  now: [Filling],
  earlier: [Filling],
  brood: [Brood],
  piece: Int,
  drops: Int,
) -> Bool {
  (first, end) = (piece * cells_per_piece, (piece + 1) * cells_per_piece)
  now.sum(filling => filling.drops()) == earlier.sum(filling => filling.drops()) + drops
    and now[first..end].sum(filling => filling.drops())
      == earlier[first..end].sum(filling => filling.drops()) + drops
    and room_in(now, brood, piece) == room_in(earlier, brood, piece) - drops
}
