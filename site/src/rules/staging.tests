// Helpers that set a hive up for a test.
import ./apiary
import ./breed { Line, Quirk, Stock, brood_time }
import ./calendar { day }
import ./colony { Colony }
import ./comb { cells_per_piece }
import ./hive { Hive }
import ./keeper
import ./point { Point }
import ./stride { Stride }

// A cottage hive whose first workers stand at these offsets from the cage. The rest are far away,
// and touch nothing.
pub fn hive_with_bees_at(offsets: [Point]) -> Hive {
  var opened = apiary.open_hive(:cottage, :golden, 1)
  for i in 0..apiary.first_workers {
    offset = offsets.get(i) else Point { x: 100.0 * F64(i), y: 5000.0 }
    opened.colony.set_stride(i, Stride(opened.queen.stride.at + offset))
  }

  opened
}

// The site that has the most doubters round it.
fn trouble_spot(hive: Hive) -> Point {
  doubters = hive.colony.workers.filter(bee => not bee.accepts(hive.queen.coat))
  worst =
    hive.cavity.sites.max_by(site => doubters.count(bee => bee.stride.at.is_within(140.0, site)))
  worst else panic("the hive has no comb")
}

// Each day, pours syrup by the cage, and then gives the comb from under it to the doubters.
pub fn tend(edit hive: Hive) {
  cage = hive.queen.stride.at
  if hive.colony.now == 0 and trouble_spot(hive) != cage {
    keeper.make(edit hive, :move_cage(trouble_spot(hive)))
  }

  if hive.colony.now % day == 1 {
    keeper.make(edit hive, :offer_syrup(cage + Point { x: 55.0 }))
  }

  if hive.colony.now % day == day / 2 and trouble_spot(hive) != cage {
    keeper.make(edit hive, :swap_comb(cage, trouble_spot(hive)))
  }
}

// The second piece is a larder in every hive.
pub const larder = 1
pub const first_cell = larder * cells_per_piece

// A summer hive whose only workers stand in the middle of an empty larder, the elders first.
pub fn hive_of(stock: Stock, line: Line, elders: [Quirk], daughters: [Quirk]) -> Hive {
  var opened = apiary.open_hive(stock, line, 1)
  var bees = Colony(stock, line)
  for quirk in elders { bees.inherit_egg(first_cell + 18, brood_time, quirk) }
  bees.release_queen()
  bees.grow_older()
  for quirk in daughters { bees.lay_egg(first_cell + 18, quirk) }
  for _ in 0..brood_time { bees.grow_older() }
  bees.turn_over(opened.comb, opened.doors)
  opened.colony = bees
  opened.comb.drain(larder)
  opened
}

pub fn harvest_larder(edit hive: Hive) {
  keeper.make(edit hive, :harvest(hive.comb.pieces[larder].at))
}
