// House bees carry nectar from the doors to the larders. What's nearest is measured along the way
// that a bee has to walk. By a straight line, two doors across a gap could each draw her back.
import ./calendar { day_of }
import ./comb { cells_per_piece }
import ./hive { Hive, is_brood_clear_of_honey, no_drop_is_astray, smells_the_same }
import ./point { Point }
import ./stride { Stride }
import ./worker { Worker }

const door_reach = 40.0
const cell_reach = 22.0

// She stands for this long to take a drop, so that it's seen even if a larder is right there.
const filling_time = 10

// A larder, and those of its cells that have room.
pub data Larder { at: Point, cells: List<Size> }

pub fn larders_with_room(hive: Hive) -> List<Larder> {
  var larders = List<Larder>()
  for number, piece in hive.comb.pieces {
    var cells = List<Size>()
    for cell in number * cells_per_piece..(number + 1) * cells_per_piece {
      if hive.has_room(cell) { cells.push(cell) }
    }

    if not cells.is_empty() { larders.push(Larder { at: piece.at, cells }) }
  }

  larders
}

fn wants_a_drop(hive: Hive, bee: Worker) -> Bool {
  hive.is_summer()
    and bee.job == :house_bee
    and not bee.has_drop
    and bee.tally.drops_on(day_of(hive.colony.now)) < bee.most_drops_a_day()
    and bee.accepts(hive.queen.coat)
}

fn would_store(hive: Hive, bee: Worker) -> Bool { bee.has_drop and bee.accepts(hive.queen.coat) }

// The edge of the comb, beyond a doorstep.
fn threshold(door: Point) -> Point { door + Point { y: 50.0 * door.y.sign() } }

// Where a bee is going for a drop, or with one.
pub fn errand(hive: Hive, larders: [Larder], bee: Worker) -> Point? {
  from = bee.stride.at
  if would_store(hive, bee) { return nearest_room(hive, larders, from) }
  if not wants_a_drop(hive, bee) { return none }
  hive.doors.map(threshold).min_by(door => hive.cavity.way(from, door).length_to(door))
}

fn nearest_room(hive: Hive, larders: [Larder], from: Point) -> Point? {
  var nearest: Point? = none, least = F64.infinity()
  for larder in larders {
    way = hive.cavity.way(from, larder.at)
    for cell in larder.cells {
      place = hive.comb.place_of(cell)
      length = way.length_to(place)
      if length < least { (nearest, least) = (place, length) }
    }
  }

  nearest
}

// Each bee who has come to a door takes her drop, and each who has come to a cell stores hers.
pub fn fetch(edit hive: Hive) {
  claim smells_the_same(hive, old hive) and identical(hive.syrup, old hive.syrup)
  claim no_drop_is_astray(hive, old hive)
  claim if is_brood_clear_of_honey(old hive) { is_brood_clear_of_honey(hive) }
  claim every i, bee in hive.colony.workers {
    has_worked_fairly(bee, (old hive).colony.workers[i], old hive)
  }

  // Nectar goes only into a larder, and never in with pollen.
  claim hive.comb.fillings.size == old hive.comb.fillings.size
  claim every cell, held in old hive.comb.fillings {
    hive.comb.fillings[cell] == held
      or (hive.comb.pieces.get(cell / cells_per_piece)?.purpose == some(:larder)
        and held != :pollen
        and hive.comb.fillings[cell].drops() > held.drops())
  }

  for i in 0..hive.colony.workers.size {
    if hive.colony.workers[i].stride.rest > 0 { continue }
    if hive.colony.workers[i].has_drop { store(edit hive, i) } else { take_drop(edit hive, i) }
  }
}

// Only a bee who accepts the queen takes a drop or parts with one. To take one she must be a house
// bee at a door in summer, and it goes on her tally for the day.
spec fn has_worked_fairly(bee: Worker, was: Worker, hive: Hive) -> Bool {
  today = day_of(hive.colony.now)
  (bee.has_drop == was.has_drop or was.accepts(hive.queen.coat))
    and if bee.has_drop and not was.has_drop {
      was.job == :house_bee
        and hive.colony.released_at is not none
        and today <= 30
        and (any door in hive.doors { threshold(door).is_within(door_reach, was.stride.at) })
        and bee.tally.drops_on(today) == was.tally.drops_on(today) + 1
    } else {
      bee.tally == was.tally
    }
}

fn take_drop(edit hive: Hive, index: Size) {
  bee = hive.colony.workers[index]
  if not wants_a_drop(hive, bee) { return }
  if not hive.doors.any(door => threshold(door).is_within(door_reach, bee.stride.at)) { return }
  hive.colony.set_stride(index, Stride { ..bee.stride, rest: filling_time })
  hive.colony.take_drop(index)
}

fn store(edit hive: Hive, index: Size) {
  bee = hive.colony.workers[index]
  if not would_store(hive, bee) { return }
  rooms = hive.comb.cells_near(bee.stride.at, cell_reach).filter(near => hive.has_room(near))
  cell = rooms.min_by(room => hive.comb.place_of(room).distance(bee.stride.at)) else return
  hive.comb.fillings[cell] = :honey(hive.comb.fillings[cell].drops() + 1)
  hive.colony.deliver_drop(index)
}
