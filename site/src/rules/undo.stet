// Taking back the latest harvest.
import ./calendar { day }
import ./colony { Brood }
import ./comb { Filling, cells_per_piece, drops_per_cell }
import ./hive { Haul, Hive, ticks_per_move }
import ./keeper { Refusal }

// The harvest that the keeper may undo now.
pub fn on_offer(hive: Hive) -> Haul? {
  haul = try hive.haul
  if hive.is_summer() and hive.colony.now < haul.made_at + day { haul } else { none }
}

pub fn undo_harvest(edit hive: Hive) {
  haul = on_offer(hive) else fail Refusal.no_harvest

  // Each cell gets back what it held. Drops whose place has been taken go wherever there's room.
  var fillings = hive.comb.fillings
  displaced = pour(edit fillings, hive.colony.brood, haul.piece, haul.kept, haul.levels)
  brims = List.filled(cells_per_piece, drops_per_cell)
  if pour(edit fillings, hive.colony.brood, haul.piece, displaced, brims) > 0 {
    fail Refusal.no_room
  }

  hive.comb.fillings = fillings
  hive.jar -= haul.kept
  hive.haul = none
  hive.save_ticks(ticks_per_move)
}

// Tops up each cell of a piece to its level, while the drops last, and gives how many are left.
fn pour(
  edit fillings: List<Filling>,
  brood: [Brood],
  piece: Size,
  drops: Int,
  levels: [Int],
) -> Int {
  var left = drops
  for i, level in levels {
    cell = piece * cells_per_piece + i
    if fillings[cell] == :pollen or brood.any(young => young.cell == cell) { continue }
    poured = min(left, level - fillings[cell].drops())
    if poured > 0 {
      fillings[cell] = :honey(fillings[cell].drops() + poured)
      left -= poured
    }
  }

  left
}
