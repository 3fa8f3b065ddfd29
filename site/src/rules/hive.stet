import random { Rng }
import ./calendar { day, summer_end }
import ./cavity { Cavity }
import ./colony { Colony }
import ./comb { Comb, cells_per_piece, drops_per_cell }
import ./point { Point }
import ./queen { Queen }
import ./syrup { Syrup }
import ./worker { Posture, Worker }

// The keeper earns a move each half day, and can save a few up.
pub const ticks_per_move = day / 2
pub const most_moves = 4
const most_saved = most_moves * ticks_per_move

pub type SavedTicks = Int where 0 <= it <= most_saved

// When the cage opens the queen pipes, and for this long every doubter comes to see her.
const audience_time = 2 * day

pub type Fate = undecided | crowned | slain | dwindled

// What a harvest put in the jar, and when. `levels` has the drops that each cell of its piece held.
pub data Haul { piece: Size, made_at: Int, kept: Size, levels: List<Int> }

pub data Hive {
  cavity: Cavity,
  doors: List<Point>,
  comb: Comb,
  colony: Colony,
  queen: Queen,
  syrup: List<Syrup> = [],
  saved_ticks: SavedTicks = most_saved,
  fate: Fate = :undecided,
  jar: Int = 0,        // The drops of honey that the keeper has harvested.
  eaten: Int = 0,      // The drops that the bees ate at those harvests.
  haul: Haul? = none,  // The keeper's latest move, if that's a harvest and hasn't been undone.
  rng: Rng,
}

pub fn Hive.moves_left(self) -> Int { @saved_ticks / ticks_per_move }

pub fn Hive.save_ticks(edit self, ticks: Size) {
  @saved_ticks = min(@saved_ticks + ticks, most_saved)
}

pub fn Hive.posture_of(self, bee: Worker) -> Posture { bee.posture(@queen.coat) }

// A worker's sisters have no say in her posture, and nor has the cage or the day.
pub proof fn each_bee_judges_alone(one: Hive, other: Hive, bee: Worker) {
  require one.queen.coat == other.queen.coat
  claim one.posture_of(bee) == other.posture_of(bee)
  claim one.posture_of(bee).is_accepting == bee.accepts(one.queen.coat)
}

pub fn Hive.accepting_count(self) -> Size {
  claim result == @colony.workers.count(bee => @posture_of(bee).is_accepting)

  @colony.workers.count(bee => bee.accepts(@queen.coat))
}

pub fn Hive.is_lost(self) -> Bool { @fate is :slain | :dwindled }

pub fn Hive.daughter_count(self) -> Size { @colony.workers.count(bee => bee.birth.is_daughter()) }

pub fn Hive.is_holding_audience(self) -> Bool {
  @colony.released_at is some(release) and @colony.now < release + audience_time
}

pub fn Hive.is_summer(self) -> Bool {
  not @colony.is_queen_caged() and @colony.now < summer_end and not @is_lost()
}

pub fn Hive.is_vacant(self, cell: Size) -> Bool {
  @comb.fillings[cell] == :empty and not @colony.brood.any(young => young.cell == cell)
}

// Whether a drop of nectar can be stored in this cell.
pub fn Hive.has_room(self, cell: Size) -> Bool {
  @comb.pieces[cell / cells_per_piece].purpose == :larder
    and (0 < @comb.fillings[cell].drops() < drops_per_cell or @is_vacant(cell))
}

pub fn Hive.worker_nearest(self, place: Point) -> Worker? {
  @colony.workers.min_by(bee => bee.stride.at.distance(place))
}

// No scent has changed in the comb, in the syrup, on the queen or on a worker, and nor has anyone's
// birth or job.
pub spec fn smells_the_same(now: Hive, earlier: Hive) -> Bool {
  now.comb.scents == earlier.comb.scents
    and now.syrup.size == earlier.syrup.size
    and (every i, spoonful in now.syrup { spoonful.scent == earlier.syrup[i].scent })
    and now.queen.coat == earlier.queen.coat
    and now.colony.brood == earlier.colony.brood
    and now.colony.workers.size == earlier.colony.workers.size
    and every i, bee in now.colony.workers { is_same_bee(bee, earlier.colony.workers[i]) }
}

spec fn is_same_bee(now: Worker, earlier: Worker) -> Bool {
  now.birth == earlier.birth
    and now.job == earlier.job
    and now.coat == earlier.coat
    and now.home == earlier.home
}

pub spec fn without_finished_syrup(hive: Hive) -> Hive {
  Hive { ..hive, syrup: hive.syrup.filter(spoonful => spoonful.sips > 0) }
}

pub spec fn stored_drops(wax: Comb) -> Int { wax.fillings.sum(filling => filling.drops()) }

// The drops that are stored, carried, eaten, lost with the dead and in the jar.
pub spec fn drops_accounted_for(hive: Hive) -> Int {
  stored_drops(hive.comb)
    + hive.colony.workers.count(bee => bee.has_drop)
    + hive.eaten
    + hive.colony.lost
    + hive.jar
}

// No drop has come from anywhere but a door, and none has gone missing.
pub spec fn no_drop_is_astray(now: Hive, earlier: Hive) -> Bool {
  drops_accounted_for(now) - drops_accounted_for(earlier)
    == now.colony.fetched - earlier.colony.fetched
}

pub spec fn is_brood_clear_of_honey(hive: Hive) -> Bool {
  every young in hive.colony.brood { hive.comb.fillings.get(young.cell) is not some(:honey(_)) }
}
