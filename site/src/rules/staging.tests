// Helpers that set a hive up for a test.
import ./apiary
import ./calendar { day }
import ./hive { Hive }
import ./keeper
import ./point { Point }
import ./stride { Stride }

// A cottage hive whose first workers stand at these offsets from the cage. The rest are far away,
// and touch nothing.
pub fn hive_with_bees_at(offsets: [Point]) -> Hive {
  var opened = apiary.open_hive(:cottage, :golden, 1)
  for i in 0..apiary.first_workers {
    offset = offsets.get(i) else Point { x: 100.0 * F64(i), y: 5000.0 }
    opened.colony.set_stride(i, Stride(opened.queen.stride.at + offset))
  }

  opened
}

// The site that has the most doubters round it.
fn trouble_spot(hive: Hive) -> Point {
  doubters = hive.colony.workers.filter(bee => not bee.accepts(hive.queen.coat))
  worst =
    hive.cavity.sites.max_by(site => doubters.count(bee => bee.stride.at.is_within(140.0, site)))
  worst else panic("the hive has no comb")
}

// Each day, pours syrup by the cage, and then gives the comb from under it to the doubters.
pub fn tend(edit hive: Hive) {
  cage = hive.queen.stride.at
  if hive.colony.now == 0 and trouble_spot(hive) != cage {
    keeper.make(edit hive, :move_cage(trouble_spot(hive)))
  }

  if hive.colony.now % day == 1 {
    keeper.make(edit hive, :offer_syrup(cage + Point { x: 55.0 }))
  }

  if hive.colony.now % day == day / 2 and trouble_spot(hive) != cage {
    keeper.make(edit hive, :swap_comb(cage, trouble_spot(hive)))
  }
}
