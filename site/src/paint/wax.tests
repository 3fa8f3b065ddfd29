import test_tabs
import ../colors { is_about, is_honey }
import ../cottage { bottom_left, bottom_second, cage_start, far_left, left_nursery, top_larder }
import ../luck { Luck }
import ../playing { Player }
import ../rules/calendar { day }
import ../rules/life
import ../rules/undo
import ../twin { KnownLuck, Twin, middle_of }

with test_tabs, Luck = KnownLuck()

// Whether no bee, halo or cage can be covering a place.
fn is_clear(hive: Hive, place: Point) -> Bool {
  not hive.queen.stride.was.is_within(70.0, place)
    and not hive.colony.workers.any(one => one.stride.was.is_within(43.0, place))
}

// Each drop takes the honey 1.75 units nearer to the cell's corner.
fn drops_shown(player: Player, middle: Point) -> Int {
  outward = polar(comb.tilt + 90.0.to_radians(), 1.0)
  [2.2, 4.2, 6.0, 7.7, 9.4].count(units => is_honey(player.color_of(middle + outward * units), 40))
}

fn is_ringed_with_violet(player: Player, middle: Point) -> Bool {
  [0.0, 180.0].any(degrees => {
    color = player.color_of(middle + polar(comb.tilt + degrees.to_radians(), 11.0))
    color.b > color.g + 20
  })
}

test "honey and pollen show through the violet, which still shows round them" {
  set_time_limit(3m)
  var both = Twin()
  both.run(day)

  // A larder and a nursery each have a day under the cage, and are then hung where it's quiet.
  both.swap(cage_start, left_nursery)
  both.run(day)
  both.swap(cage_start, bottom_left)
  both.swap(left_nursery, far_left)
  both.look_closely()

  var honey = 0, pollen = 0
  for cell, filling in both.hive.comb.fillings {
    middle = middle_of(both.hive, cell)
    if both.hive.comb.scents[cell].royal < 600_000 or not is_clear(both.hive, middle) { continue }
    if filling == :empty { continue }
    expect is_ringed_with_violet(both.player, middle)
    if filling == :pollen {
      color = both.player.color_of(middle)
      expect color.r > 230 and color.b < 80
      pollen += 1
    } else {
      expect drops_shown(both.player, middle) == 5
      honey += 1
    }
  }

  expect honey >= 5 and pollen >= 1
}

// How many ticks it will be until a cell with this many drops is in plain view, and which cell.
fn next_sight_of(drops: Int, take hive: Hive) -> (Int, Int) {
  for ticks in 20..=5 * day by 20 {
    for _ in 0..20 { life.tick(edit hive) }
    for cell, filling in hive.comb.fillings {
      if filling.drops() == drops and is_clear(hive, middle_of(hive, cell)) { return (ticks, cell) }
    }
  }

  panic("no such cell comes into view")
}

test "a cell shows how many drops it holds" {
  set_time_limit(4m)
  var both = Twin()
  both.run(9 * day)
  both.release()
  for drops in 0..=5 {
    (ticks, cell) = next_sight_of(drops, both.hive)
    both.run(ticks)
    both.look_closely()
    expect drops_shown(both.player, middle_of(both.hive, cell)) == drops
    both.player.resize((1000, 640))
  }
}

// Which pieces show a frame, just inside seven of their corners. Bees may cover some of those.
fn framed_pieces(both: Twin) -> List<Bool> {
  both.hive.comb.pieces.map(piece => {
    spots = List.filled_by(7, i => piece.at + piece_corners[6 * i] * 0.95)
    spots.count(spot => is_about(both.player.color_of(spot), 143, 63, 18)) >= 2
  })
}

test "only the larders have frames, even one that's been moved and emptied" {
  set_time_limit(2m)
  var both = Twin()
  both.swap(top_larder, bottom_second)
  both.release()
  both.harvest(bottom_second)
  both.look_closely()
  expect drops_shown(both.player, middle_of(both.hive, cells_per_piece + 18)) == 0
  expect framed_pieces(both) == both.hive.comb.pieces.map(piece => piece.purpose == :larder)
}

test "after an undo the comb shows its honey again" {
  set_time_limit(2m)
  var both = Twin()
  both.release()
  both.harvest(top_larder)
  undo.undo_harvest(edit both.hive)
  both.player.tab.press("u")
  both.look_closely()

  var levels = Set<Int>()
  for cell in cells_per_piece..2 * cells_per_piece {
    if not is_clear(both.hive, middle_of(both.hive, cell)) { continue }
    drops = both.hive.comb.fillings[cell].drops()
    expect drops_shown(both.player, middle_of(both.hive, cell)) == drops
    levels.add(drops)
  }

  expect levels.has(0) and levels.has(5)
}
