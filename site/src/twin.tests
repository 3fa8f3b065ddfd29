// Plays one game twice over: on the page, and by the rules alone. Both start from one seed and take
// the same ticks, so a test knows where each bee on the canvas is, and what she thinks.
import test_tabs { css, wait }
import ./luck { Luck }
import ./playing { Player, cells_round, release_queen, text_of }
import ./rules/apiary
import ./rules/comb { cells_per_piece }
import ./rules/hive { Hive }
import ./rules/keeper
import ./rules/life
import ./rules/point { Point }

const known_seed = 8

// At fast forward, with four frames a second.
const ticks_per_frame = 20

pub shared type KnownLuck { chosen: Int }

pub fn KnownLuck.new(chosen: Int = known_seed) -> KnownLuck { KnownLuck { chosen } }

pub KnownLuck is Luck {
  fn seed(self) -> Int { @chosen }
}

pub data Twin { player: Player, hive: Hive }

// The test has to provide a KnownLuck. The page stays paused between steps.
pub fn Twin.new() -> Twin {
  Twin { player: Player(is_paused: true), hive: apiary.open_hive(:cottage, :golden, known_seed) }
}

pub fn Twin.run(edit self, ticks: Int) {
  require ticks % ticks_per_frame == 0

  @player.tab.click("Fast forward")
  wait(250ms * (ticks / ticks_per_frame))
  @player.tab.click("Pause")
  wait(250ms)
  for _ in 0..ticks { life.tick(edit @hive) }

  // The two clocks agree. A day is 200 ticks.
  expect text_of(@player.tab, ".day") == "Day {@hive.colony.now / 200 + 1}"
  expect @player.tab.attribute(css(".dial"), "style") == "--turned: {@hive.colony.now % 200 / 2}%;"
}

// Pours syrup just right of the cage. It uses the keys, since a pointer is rounded to a pixel.
pub fn Twin.pour(edit self) {
  @player.tab.click("Syrup")
  @player.tab.focus(css("#hive"))
  for key in ["right", "right", "enter", "tab"] { @player.tab.press(key) }
  step = Point { x: 30.0 }
  keeper.make(edit @hive, :offer_syrup(@hive.queen.stride.at + step + step))
}

pub fn Twin.swap(edit self, from: Point, to: Point) {
  @player.tab.click("Comb")
  @player.click_at(from)
  @player.click_at(to)
  keeper.make(edit @hive, :swap_comb(from, to))
}

pub fn Twin.release(edit self) {
  release_queen(@player.tab)
  @player.tab.click("Pause")
  @hive.colony.release_queen()
}

// A small mark, such as a sting, is too fine for the small window that keeps a game quick.
pub fn Twin.look_closely(edit self) {
  @player.resize((1300, 900), pixel_ratio: 2.0)
  wait(500ms)
}

// The game as it is after half a day with no moves, seen closely.
pub fn after_half_a_day() -> Twin {
  var both = Twin()
  both.run(100)
  both.look_closely()
  both
}

pub fn Twin.harvest(edit self, at: Point) {
  @player.tab.click("Harvest")
  @player.click_at(at)
  keeper.make(edit @hive, :harvest(at))
}

// Where the page paints one of this hive's cells.
pub fn middle_of(hive: Hive, cell: Int) -> Point {
  cells_round(hive.comb.pieces[cell / cells_per_piece].at)[cell % cells_per_piece]
}
