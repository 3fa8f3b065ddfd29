// Reads the canvas as a keeper would, and compares it with what the rules say is in the hive.
import test_tabs { TestColor, css, wait }
import ../colors { is_about }
import ../cottage { by_the_door, cage_start }
import ../luck { Luck }
import ../playing { Player, text_of }
import ../rules/breed { Mother }
import ../rules/calendar { day }
import ../rules/comb { cells_per_piece }
import ../rules/hive { Hive }
import ../rules/worker { Posture, Worker }
import ../twin { KnownLuck, Twin, after_half_a_day, middle_of }

const old_mother = Mother.old_queen(:cottage)
const new_mother = Mother.new_queen(:golden)

// The color this far ahead of a bee, and this far to her side. Just as a tick ends, she's painted
// at the start of her step.
fn color_on(player: Player, one: Worker, ahead: F64, aside: F64) -> TestColor {
  forward = point.polar(one.stride.heading, 1.0)
  player.color_of(one.stride.was + forward * ahead + Point { x: -forward.y, y: forward.x } * aside)
}

fn mother_shown(player: Player, one: Worker) -> Mother? {
  fur = color_on(player, one, 3.0, 3.0)
  if is_about(fur, 84, 57, 31) { return old_mother }
  if is_about(fur, 237, 169, 22) { new_mother } else { none }
}

// `look` gives the color so far ahead of a bee, and so far to her side.
fn posture_shown(look: fn(F64, F64) -> TestColor) -> Posture? {
  flared_wing = look(1.9, 20.0)
  sting = look(-22.0, -13.0)
  if flared_wing.r > flared_wing.g + 80 and is_about(sting, 179, 23, 11) { return :hostile }

  // Folded wings veil her back, which has little blue of its own. A vein may cross either spot.
  if [2.0, 4.0].any(aside => look(-7.5, aside).b > 80) {
    ripple = look(-26.7, 0.0)
    return if min(ripple.g, ripple.b) > 210 { :devoted } else { :calm }
  }

  raised_wing = look(-8.4, 14.8)
  if raised_wing.r < 60 and raised_wing.g > 150 and raised_wing.b > 170 { :wary } else { none }
}

// Whether a place is well away from the queen, from the syrup and from the bee under the glass.
fn is_in_the_open(hive: Hive, place: Point) -> Bool {
  examined = hive.colony.workers.first_where(one => one.birth.id == 1) else hive.colony.workers[0]
  covers = [hive.queen.stride.at, examined.stride.at] + hive.syrup.map(spoonful => spoonful.at)
  not covers.any(cover => cover.is_within(80.0, place))
}

fn bees_near(hive: Hive, place: Point) -> Int {
  hive.colony.workers.count(one => one.stride.was.is_within(55.0, place))
}

// Checks each bee who stands apart from the rest, and gives what was seen.
fn check_workers(both: Twin) -> List<(Mother, Posture, Bool)> {
  var seen = List<(Mother, Posture, Bool)>()
  for one in both.hive.colony.workers {
    if bees_near(both.hive, one.stride.was) > 1 or not is_in_the_open(both.hive, one.stride.was) {
      continue
    }

    posture = one.posture(both.hive.queen.coat)
    expect mother_shown(both.player, one) == one.birth.mother
    expect posture_shown((ahead, aside) => color_on(both.player, one, ahead, aside)) == posture
    expect is_about(color_on(both.player, one, 21.5, 2.0), 255, 232, 58) == one.has_drop
    seen.push((one.birth.mother, posture, one.has_drop))
  }

  seen
}

// A cap is dark all round, as no honey or pollen is, and its stripes have the color of her bands.
fn mother_under_cap(player: Player, middle: Point) -> Mother? {
  rim = List.filled_by(6, i => middle + point.polar((60.0 * F64(i)).to_radians(), 8.5))
  if not rim.all(spot => is_about(player.color_of(spot), 43, 29, 22)) { return none }
  stripe = player.color_of(middle)
  if is_about(stripe, 150, 99, 44) { return old_mother }
  if is_about(stripe, 255, 210, 31) { new_mother } else { none }
}

// Checks each capped cell that no bee is near, and gives the mothers that were seen.
fn check_caps(both: Twin) -> List<Mother> {
  var seen = List<Mother>()
  for young in both.hive.colony.brood {
    place = both.hive.comb.place_of(young.cell)
    if both.hive.colony.now < young.birth.laid_at + 4 * day { continue }
    if bees_near(both.hive, place) > 0 or not is_in_the_open(both.hive, place) { continue }
    middle = bare_middle_of(both.hive, young.cell) else panic("a bee is on it after all")
    expect mother_under_cap(both.player, middle) == young.birth.mother
    seen.push(young.birth.mother)
  }

  seen
}

type Young = egg | grub

// An egg is a white speck in the middle of its cell, and a grub curls round a dark middle.
fn young_shown(player: Player, middle: Point) -> Young? {
  ring = List.filled_by(8, i => middle + point.polar((45.0 * F64(i)).to_radians(), 4.3))
  is_curled = ring.count(spot => is_about(player.color_of(spot), 255, 250, 240)) >= 5
  is_speck = is_about(player.color_of(middle), 255, 255, 255)
  expect not (is_curled and is_speck)
  if is_speck { :egg } else if is_curled { :grub } else { none }
}

// Where a cell is painted, unless a bee may be covering it.
fn bare_middle_of(hive: Hive, cell: Int) -> Point? {
  middle = middle_of(hive, cell)
  is_covered = hive.queen.stride.was.is_within(60.0, middle)
    or hive.colony.workers.any(one => one.stride.was.is_within(30.0, middle))
  if is_covered { none } else { middle }
}

// Checks each egg and grub that no bee covers, and gives what was seen.
fn check_young(both: Twin) -> List<(Mother, Young)> {
  var seen = List<(Mother, Young)>()
  for young in both.hive.colony.brood {
    days = F64(both.hive.colony.now - young.birth.laid_at) / F64(day)
    if days >= 3.5 { continue }
    middle = bare_middle_of(both.hive, young.cell) else continue
    expected: Young = if days < 1.2 { :egg } else { :grub }
    expect young_shown(both.player, middle) == expected
    seen.push((young.birth.mother, expected))
  }

  seen
}

test "an egg and a grub show in their own cells, and an empty cell shows neither"
    with test_tabs, Luck = KnownLuck() {
  set_time_limit(2m)
  both = after_half_a_day()
  expect check_young(both).map(((_, young)) => young) == [:grub, :grub, :grub, :egg]

  var empty_cells = 0
  for cell in 0..both.hive.comb.fillings.size {
    is_nursery = both.hive.comb.pieces[cell / cells_per_piece].purpose == :nursery
    if is_nursery
        and both.hive.is_vacant(cell)
        and bare_middle_of(both.hive, cell) is some(middle) {
      expect young_shown(both.player, middle) is none
      empty_cells += 1
    }
  }

  expect empty_cells >= 20
}

test "the hive shows each bee's posture, mother and drop, from the first frame to the succession"
    with test_tabs, Luck = KnownLuck() {
  set_time_limit(8m)
  var both = Twin()
  var bees = List<(Mother, Posture, Bool)>(), caps = List<Mother>()
  var young = List<(Mother, Young)>()
  for tick in [0, 200, 400, 480, 600, 800, 1000, 1200, 3000, 3280] {
    if tick > 0 { both.run(tick - both.hive.colony.now) }
    if tick is not 200 | 800 | 1200 {
      both.look_closely()
      bees.append(check_workers(both))
      caps.append(check_caps(both))
      young.append(check_young(both))
      if tick == 3280 { break }
      both.player.resize((1000, 640))
    }

    if tick < 6 * day and tick % day == 0 {
      both.pour()
      both.swap(cage_start, by_the_door)
    }

    if tick == 6 * day { both.release() }
  }

  // The free queen can be found by her spot of violet paint.
  queen = both.hive.queen.stride
  expect is_about(both.player.color_of(queen.was + point.polar(queen.heading, 13.75)), 155, 92, 246)

  // If a change to the rules leaves one of these unseen, look on more days.
  for posture in Posture.all { expect bees.has((old_mother, posture, false)) }
  expect bees.any(((mother, _, _)) => mother == new_mother)
  expect bees.any(((_, _, has_drop)) => has_drop)
  expect caps.has(old_mother) and caps.has(new_mother)
  expect young.has((new_mother, :egg)) and young.has((new_mother, :grub))
}

// Checks each cap, full cell of honey and cell of pollen that no bee covers. It gives what was
// seen, and whether that was on violet.
fn check_cells(both: Twin) -> List<(Text, Bool)> {
  var seen = List<(Text, Bool)>()
  for cell, filling in both.hive.comb.fillings {
    middle = bare_middle_of(both.hive, cell) else continue
    may_have_halo = both.hive.colony.workers.any(one => one.stride.was.is_within(43.0, middle))
    if may_have_halo or not is_in_the_open(both.hive, middle) { continue }
    stain = both.hive.comb.scents[cell].royal
    if 250_000 < stain < 450_000 { continue }
    young = both.hive.colony.brood.first_where(one => one.cell == cell)
    if young is some(one) and both.hive.colony.now >= one.birth.laid_at + 7 * day / 2 {
      expect mother_under_cap(both.player, middle) == one.birth.mother
      seen.push((if one.birth.is_daughter() { "new cap" } else { "old cap" }, stain >= 450_000))
    } else if filling is :pollen | :honey(5) {
      expect both.player.color_of(middle + Point { x: 6.5 }).r > 190
      seen.push((if filling == :pollen { "pollen" } else { "honey" }, stain >= 450_000))
    }
  }

  seen
}

test "on a small phone caps are dark and show their mothers, where honey and pollen are bright"
    with test_tabs, Luck = KnownLuck() {
  set_time_limit(6m)
  var both = Twin()
  var seen = List<(Text, Bool)>()
  for tick in [0, 480, 1120, 1400, 2400] {
    if tick > 0 { both.run(tick - both.hive.colony.now) }
    both.player.resize((340, 740), pixel_ratio: 3.0)
    wait(500ms)
    seen.append(check_cells(both))
    both.player.resize((1000, 640))
    if tick == 1400 { both.release() }
  }

  // Her own cells are violet by the time that they're capped, in this game.
  expect seen.has(("new cap", true))
  for kind in ["old cap", "honey", "pollen"] {
    expect seen.has((kind, false)) and seen.has((kind, true))
  }
}

test "the guide shows each posture over its own name" with test_tabs {
  tab = Player().tab
  for i, posture in Posture.all {
    entry = ".postures li:nth-child({i + 1})"
    picture = css("{entry} canvas")

    // She faces up, in a picture that's 66 units across.
    unit = tab.bounding_box(picture).width / 66.0
    shown = posture_shown(
      (ahead, aside) => tab.color_at(picture, (33.0 + aside) * unit, (31.0 - ahead) * unit)
    )
    expect shown == posture and text_of(tab, entry) == posture.name
  }
}
