import ./apiary
import ./breed { Line, Stock, brood_time }
import ./calendar { day, summer_end }
import ./colony { Colony }
import ./harvest
import ./keeper
import ./life
import ./scent
import ./staging { tend }
import ./syrup { Syrup }
import ./walking

// A summer hive whose only worker is a house bee, who accepts the queen. Every cell is empty.
fn hive_with_one_bee(stock: Stock, at: Point) -> Hive {
  var opened = apiary.open_hive(stock, :golden, 1)
  opened.comb.fillings.fill(:empty)
  opened.queen.stride = Stride(Point { y: 9000.0 })
  opened.queen.coat = scent.of_hive

  // The first two are a guard and a nurse, and die of old age.
  opened.colony = Colony(stock, :golden)
  for age in [26 * day, 26 * day, brood_time] { opened.colony.inherit_egg(0, age, 0) }
  for _ in 0..2 { opened.colony.turn_over(opened.comb, opened.doors) }
  opened.colony.set_stride(0, Stride(at))
  opened.colony.release_queen()
  opened
}

fn Hive.bee(self) -> Worker { @colony.workers[0] }

// The date doesn't change, and nor does any scent.
fn Hive.work_for(edit self, steps: Int) {
  for _ in 0..steps {
    walking.move_workers(edit self)
    fetch(edit self)
  }
}

fn Hive.work_until(edit self, has_drop: Bool) {
  for _ in 0..3 * day {
    if @bee().has_drop != has_drop { @work_for(1) }
  }

  expect @bee().has_drop == has_drop
}

fn honey_cells(hive: Hive) -> List<(Int, Int)> {
  List
    .filled_by(hive.comb.fillings.size, cell => (cell, hive.comb.fillings[cell].drops()))
    .filter(((_, drops)) => drops > 0)
}

test "from anywhere in any hive, a bee finds her way to a door and then to a larder" {
  stock = each(Stock.all)
  fresh = hive_with_one_bee(stock, Point {})
  for site in fresh.cavity.sites {
    var opened = copy fresh
    opened.colony.set_stride(0, Stride(site))
    opened.work_until(true)
    expect opened.doors.any(door => door.is_within(90.0, opened.bee().stride.at))
    opened.work_until(false)
    [(cell, 1)] = honey_cells(opened) else panic("she should have stored one drop")
    expect opened.comb.pieces[cell / cells_per_piece].purpose == :larder
    expect opened.comb.place_of(cell).is_within(22.0, opened.bee().stride.at)
  }
}

// In the chimney, the door that's nearer in a straight line is a longer walk from these two places.
test "a bee takes the door that's the shorter walk" {
  (from, door) = each((Point { x: -40.0, y: -68.0 }, 1), (Point { x: 40.0, y: 68.0 }, 0))
  var opened = hive_with_one_bee(:soot, from)
  expect opened.doors[door].distance(from) > opened.doors[1 - door].distance(from)
  opened.work_until(true)
  expect opened.doors[door].is_within(90.0, opened.bee().stride.at)
}

test "a drop goes to the nearest larder cell with room, past brood, pollen and full cells" {
  var opened = hive_with_one_bee(:cottage, Point { x: 237.0, y: 205.0 })
  opened.work_until(true)
  opened.colony.grow_older()

  // Piece 6 is the larder that's nearest to the door, and piece 2 is beyond it.
  first = 6 * cells_per_piece
  opened.comb.fillings[first..first + cells_per_piece].fill(:honey(5))
  opened.comb.fillings[first + 36] = :pollen
  opened.comb.fillings[first + 35] = :empty
  opened.colony.lay_egg(first + 35, 0)
  opened.comb.fillings[first + 18] = :honey(4)
  var expected = copy opened.comb.fillings
  expected[first + 18] = :honey(5)
  opened.work_until(false)
  expect opened.comb.fillings == expected

  opened.work_until(true)
  opened.work_until(false)
  expect opened.comb.honey_in(6) == 35 * 5 and opened.comb.honey_in(2) == 1
}

test "a bee keeps her drop while she rejects the queen, and loses it when she dies" {
  var opened = hive_with_one_bee(:cottage, Point {})
  opened.work_until(true)
  opened.queen.coat = scent.of_queen
  opened.colony.set_stride(0, Stride(opened.comb.pieces[0].at))
  opened.work_for(day)
  expect opened.bee().has_drop and honey_cells(opened) == []

  for _ in 0..20 * day { opened.colony.grow_older() }
  opened.colony.turn_over(opened.comb, opened.doors)
  expect opened.colony.workers.is_empty() and opened.colony.lost == 1
}

test "syrup lures a bee from her way to the door, and from her way back" {
  var opened = hive_with_one_bee(:cottage, Point { x: 100.0, y: 205.0 })
  if each(true, false) { opened.work_until(true) }
  had_drop = opened.bee().has_drop
  opened.syrup.push(Syrup { at: Point { x: 20.0, y: 205.0 } })
  opened.work_for(day)
  expect opened.bee().stride.at.is_within(20.0, opened.syrup[0].at)
  expect opened.bee().has_drop == had_drop
}

test "once summer is over a bee puts her last drop away, and fetches no more" {
  var opened = hive_with_one_bee(:cottage, Point {})
  for _ in 1..summer_end { opened.colony.grow_older() }
  opened.work_until(true)
  opened.colony.grow_older()
  opened.work_until(false)
  opened.colony.set_stride(0, Stride(threshold(opened.doors[0])))
  opened.work_for(day)
  expect opened.colony.fetched == 1
}

test "nobody fetches for a caged queen, even a house bee who accepts her" {
  var opened = apiary.open_hive(:cottage, :golden, 1)
  while opened.colony.now < 4 * day {
    tend(edit opened)
    life.tick(edit opened)
    expect not opened.colony.workers.any(bee => bee.has_drop)
  }

  expect opened.colony.workers.any(bee => bee.job == :house_bee and bee.accepts(opened.queen.coat))
}

// A cottage hive that's been tended until the end of day 6, and whose queen is now free.
fn released_on_day_6(line: Line, seed: Int) -> Hive {
  var opened = apiary.open_hive(:cottage, line, seed)
  while opened.colony.now < 6 * day - 1 {
    tend(edit opened)
    life.tick(edit opened)
  }

  opened.colony.release_queen()
  opened
}

fn larders_of(hive: Hive) -> List<Size> {
  List
    .filled_by(hive.comb.pieces.size, piece => Size(piece))
    .filter(piece => hive.comb.pieces[piece].purpose == :larder)
}

fn swap_larder_to_door(edit hive: Hive) {
  farthest = larders_of(hive).max_by(piece => hive.comb.pieces[piece].at.distance(hive.doors[0]))
    else panic("the hive has no larder")
  keeper.make(edit hive, :swap_comb(hive.comb.pieces[farthest].at, hive.doors[0]))
}

// Harvests a larder whenever it holds 60 drops and a move is left, and then takes a tick.
fn harvest_and_tick(edit hive: Hive) {
  for piece in larders_of(hive) {
    if hive.comb.honey_in(piece) >= 60 and hive.moves_left() > 0 {
      keeper.make(edit hive, :harvest(hive.comb.pieces[piece].at))
    }
  }

  life.tick(edit hive)
}

// The drops are counted as they appear, and not from the bees' own tallies.
test "only house bees who accept her take drops, and some of each kind reach their daily limit" {
  set_time_limit(2m)
  (line, limit) = each((Line.golden, 2), (Line.silver, 4), (Line.copper, 5))
  var opened = released_on_day_6(line, 1)
  swap_larder_to_door(edit opened)
  var taken = Map<(Int, Int), Int>()
  var most_by_elder = 0, most_by_daughter = 0
  while opened.colony.now < 18 * day {
    earlier = Map.of(opened.colony.workers, bee => (bee.birth.id, bee))
    her_coat = opened.queen.coat
    harvest_and_tick(edit opened)
    for bee in opened.colony.workers {
      if not bee.has_drop { continue }
      was = earlier.get(bee.birth.id) else panic("a bee has emerged with a drop")
      if was.has_drop { continue }
      expect bee.job == :house_bee and was.accepts(her_coat)
      edit today = taken.get_or_insert((bee.birth.id, opened.colony.now / day), 0)
      today += 1
      edit most = if bee.birth.is_daughter() { most_by_daughter } else { most_by_elder }
      most = max(most, today)
    }
  }

  expect (most_by_elder, most_by_daughter) == (3, limit)
}

test "unharvested larders fill, the bees go about with their drops, and she's still crowned" {
  set_time_limit(2m)
  var opened = released_on_day_6(:golden, 1)
  first_comb = opened.comb
  while opened.fate == :undecided or not larders_with_room(opened).is_empty() {
    life.tick(edit opened)
    expect opened.is_summer()
  }

  expect opened.fate == :crowned
  for cell, filling in opened.comb.fillings {
    if opened.comb.pieces[cell / cells_per_piece].purpose == :larder {
      expect (filling == :honey(5)) != opened.colony.brood.any(young => young.cell == cell)
    } else {
      expect filling == first_comb.fillings[cell]
    }
  }

  // In a day they stand on most of the pieces, and don't wait at the door or at a larder.
  var visited = Set<Size?>()
  for _ in 0..day {
    life.tick(edit opened)
    for bee in opened.colony.workers.filter(one => one.has_drop) {
      visited.add(opened.comb.piece_at(bee.stride.at))
    }
  }

  var laden = opened.colony.workers.filter(bee => bee.has_drop).map(bee => bee.birth.id)
  expect laden.size > 20 and visited.size > 12

  keeper.make(edit opened, :harvest(opened.comb.pieces[6].at))
  for _ in 0..3 * day {
    life.tick(edit opened)
    laden.retain(id => opened.colony.workers.any(bee => bee.birth.id == id and bee.has_drop))
  }

  expect laden == [] and opened.comb.honey_in(6) > 20
}

fn harvest_all_summer(take hive: Hive, has_door_larder: Bool) -> Hive {
  if has_door_larder { swap_larder_to_door(edit hive) }
  while hive.is_summer() { harvest_and_tick(edit hive) }
  expect hive.fate == :crowned
  hive
}

test "a larder at the door brings in more, and Ember's daughters fetch more and eat more" {
  set_time_limit(3m)
  seed = each(1, 2)
  far = harvest_all_summer(released_on_day_6(:golden, seed), false)
  near = harvest_all_summer(released_on_day_6(:golden, seed), true)
  fiery = harvest_all_summer(released_on_day_6(:copper, seed), true)
  expect far.colony.fetched < near.colony.fetched < fiery.colony.fetched
  expect near.eaten < fiery.eaten

  // The door doesn't jam. About 45 house bees have 24 days, and may take two drops in each.
  expect near.colony.fetched > 1800
}

test "syrup lures the eaters off a larder at the door, as the advice says" {
  set_time_limit(2m)
  var left_alone = released_on_day_6(:copper, 1)
  swap_larder_to_door(edit left_alone)
  while left_alone.colony.now < 10 * day + 60 { life.tick(edit left_alone) }

  var lured = copy left_alone
  keeper.make(edit lured, :offer_syrup(Point { x: 90.0, y: 150.0 }))
  for _ in 0..day / 5 {
    life.tick(edit left_alone)
    life.tick(edit lured)
  }

  larder = lured.comb.piece_at(lured.doors[0]) else panic("the door has no comb")
  expect harvest.shares_of(lured, larder).eaten < harvest.shares_of(left_alone, larder).eaten
}
