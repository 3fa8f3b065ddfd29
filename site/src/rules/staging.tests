// Helpers that set a hive up for a test.
import ./apiary
import ./hive { Hive }
import ./point { Point }
import ./stride { Stride }

// A cottage hive whose first workers stand at these offsets from the cage. The rest are far away,
// and touch nothing.
pub fn hive_with_bees_at(offsets: [Point]) -> Hive {
  var opened = apiary.open_hive(:cottage, :golden, 1)
  for i in 0..apiary.first_workers {
    offset = offsets.get(i) else Point { x: 100.0 * F64(i), y: 5000.0 }
    opened.colony.set_stride(i, Stride(opened.queen.stride.at + offset))
  }

  opened
}
