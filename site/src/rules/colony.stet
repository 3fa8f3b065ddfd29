// The third rule: only eggs laid after the queen's release carry her traits, and existing workers
// keep their original mother.
import ./breed { Birth, Line, Mother, Name, Quirk, Stock, name_count }
import ./calendar { day_of }
import ./comb { Comb }
import ./point { Point }
import ./scent { Scent }
import ./stride { Stride }
import ./worker { Job, Tally, Worker }

// An egg, a grub or a pupa, and the cell that it's in.
pub data Brood { birth: Birth, cell: Size }

// Other files can move, feed and scent a worker, but can't write her birth or her idea of home.
pub type Colony {
  pub readonly stock: Stock,
  pub readonly line: Line,
  pub readonly now: Int = 0,
  pub readonly released_at: Int? = none,
  pub readonly workers: List<Worker> = [],
  pub readonly brood: List<Brood> = [],
  // The drops of nectar that have come in at a door, gone into a cell, and died with a bee.
  pub readonly fetched: Int = 0,
  pub readonly delivered: Int = 0,
  pub readonly lost: Int = 0,
  next_id: Int = 0,
}
  claim @fetched == @workers.count(bee => bee.has_drop) + @delivered + @lost
  // A bee takes at most one drop a day for every 20 points of her pace, rounded up.
  claim every bee in @workers { 20 * (bee.tally.drops - 1) < bee.birth.traits().pace }
  claim every bee in @workers { is_rightful(bee.birth, @stock, @line, @released_at, @now) }
  claim every young in @brood { is_rightful(young.birth, @stock, @line, @released_at, @now) }
  claim (@released_at else @now) <= @now
  // No two bees share an id, so the glass can't pass from one to another.
  claim every bee in @workers { bee.birth.id < @next_id }
  claim every young in @brood { young.birth.id < @next_id }
  claim every id: Int {
    @workers.count(bee => bee.birth.id == id) + @brood.count(young => young.birth.id == id) <= 1
  }
  // Nor do two share a name. An egg has hers already, so that it's still free when she emerges.
  claim every name: Int {
    @workers.count(bee => bee.birth.name == name) + @brood.count(young => young.birth.name == name)
      <= 1
  }

// An egg is the new queen's if it was laid after her release, and otherwise it's the old queen's.
spec fn is_rightful(birth: Birth, stock: Stock, line: Line, released_at: Int?, now: Int) -> Bool {
  match birth.mother {
    :old_queen(its_stock) => its_stock == stock and birth.laid_at <= (released_at else now)
    :new_queen(its_line) =>
      its_line == line and released_at is some(release) and birth.laid_at > release
  }
}

pub fn Colony.new(stock: Stock, line: Line) -> Colony { Colony { stock, line } }

pub fn Colony.is_queen_caged(self) -> Bool { @released_at is none }

pub fn Colony.grow_older(edit self) { @now += 1 }

pub fn Colony.set_stride(edit self, index: Size, moved: Stride) { @workers[index].stride = moved }
pub fn Colony.set_crop(edit self, index: Size, crop: Int) { @workers[index].crop = crop }

pub fn Colony.take_drop(edit self, index: Size) {
  require not @workers[index].has_drop
  require @workers[index].tally.drops_on(day_of(@now)) < @workers[index].most_drops_a_day()

  today = day_of(@now)
  @workers[index].has_drop = true
  @workers[index].tally = Tally { day: today, drops: @workers[index].tally.drops_on(today) + 1 }
  @fetched += 1
}

pub fn Colony.deliver_drop(edit self, index: Size) {
  require @workers[index].has_drop

  @workers[index].has_drop = false
  @delivered += 1
}

// Each worker puts on her new coat, and learns a little from it.
pub fn Colony.wear(edit self, coats: [Scent]) {
  require coats.size == @workers.size
  claim @workers.size == old @workers.size and identical(@brood, old @brood)
  claim @now == old @now and @released_at == old @released_at
  claim every i in 0..@workers.size { identical(@workers[i], (old @workers)[i].wearing(coats[i])) }

  for i in 0..@workers.size { @workers[i] = @workers[i].wearing(coats[i]) }
}

// The cage opens once, and opening it again changes nothing.
pub fn Colony.release_queen(edit self) {
  claim @released_at == ((old @released_at) else @now)
  claim identical(@workers, old @workers) and identical(@brood, old @brood)

  if @is_queen_caged() { @released_at = @now }
}

// Names are given in turn, so that a dead bee's has a rest. Those that are in use are passed over.
fn Colony.next_name(self) -> Name {
  for skipped in 0..name_count {
    name = (@next_id + skipped) % name_count
    is_taken =
      @workers.any(bee => bee.birth.name == name) or @brood.any(young => young.birth.name == name)
    if not is_taken { return name }
  }

  panic("the hive has more bees than names")
}

// Adds an egg that the late queen laid `age` ticks ago. None turn up once the cage is open.
pub fn Colony.inherit_egg(edit self, cell: Size, age: Size, quirk: Quirk) {
  if not @is_queen_caged() { return }
  birth = Birth {
    id: @next_id,
    mother: :old_queen(@stock),
    laid_at: @now - age,
    quirk,
    name: @next_name(),
  }

  @brood.push(Brood { birth, cell })
  @next_id += 1
}

// The new queen lays an egg, unless she's still caged.
pub fn Colony.lay_egg(edit self, cell: Size, quirk: Quirk) {
  claim identical(@workers, old @workers) and @now == old @now and @released_at == old @released_at
  claim @brood.size == old @brood.size + (if (@released_at else @now) < @now { 1 } else { 0 })

  if @now <= (@released_at else @now) { return }
  birth = Birth {
    id: @next_id,
    mother: :new_queen(@line),
    laid_at: @now,
    quirk,
    name: @next_name(),
  }

  @brood.push(Brood { birth, cell })
  @next_id += 1
}

pub spec fn is_just_laid(birth: Birth, bees: Colony) -> Bool {
  not bees.is_queen_caged() and birth.mother == :new_queen(bees.line) and birth.laid_at == bees.now
}

// Brood that's ready emerges, and workers whose time is up die.
pub fn Colony.turn_over(edit self, comb: Comb, doors: [Point]) {
  // Every worker is one who was here already, untouched, or has come from a cell with the birth
  // that she had as an egg, and knows no scent but that cell's.
  claim every bee in @workers {
    (any elder in old @workers { identical(elder, bee) })
      or (any young in old @brood { is_fresh_from(bee, young, comb) })
  }

  claim every elder in old @workers {
    if @now < elder.birth.dies_at() {
      any bee in @workers { identical(bee, elder) }
    }
  }

  claim @lost
    == old @lost + (old @workers).count(bee => bee.has_drop and bee.birth.dies_at() <= @now)
  claim everyone_lives_on(self, old self)
  claim every young in @brood { (old @brood).has(young) and @now < young.birth.emerges_at() }
  claim @now == old @now and @released_at == old @released_at

  now = @now
  @lost += @workers.count(bee => bee.has_drop and bee.birth.dies_at() <= now)
  @workers.retain(bee => now < bee.birth.dies_at())
  for at, young in @brood {
    invariant every id: Int {
      @workers.count(bee => bee.birth.id == id)
        <= (old @workers).count(bee => bee.birth.id == id)
          + @brood[..at].count(one => one.birth.id == id and one.birth.emerges_at() <= now)
    }

    invariant every name: Int {
      @workers.count(bee => bee.birth.name == name)
        <= (old @workers).count(bee => bee.birth.name == name)
          + @brood[..at].count(one => one.birth.name == name and one.birth.emerges_at() <= now)
    }

    if young.birth.emerges_at() <= now { @workers.push(emerge(young, comb, doors)) }
  }

  @brood.retain(young => now < young.birth.emerges_at())
}

// A worker stays until her time is up, and brood stays until it becomes a worker.
pub spec fn everyone_lives_on(later: Colony, earlier: Colony) -> Bool {
  workers_stay = every elder in earlier.workers {
    later.now >= elder.birth.dies_at() or any bee in later.workers { bee.birth == elder.birth }
  }

  brood_grows_up = every young in earlier.brood {
    if later.now < young.birth.emerges_at() {
      later.brood.has(young)
    } else {
      any bee in later.workers { bee.birth == young.birth }
    }
  }

  workers_stay and brood_grows_up
}

pub spec fn is_fresh_from(bee: Worker, young: Brood, comb: Comb) -> Bool {
  bee.birth == young.birth and comb.scents.get(young.cell) == bee.coat and bee.home == bee.coat
}

table job_by_turn(turn: Int) -> Job {
  0      => :guard
  1 or 4 => :nurse
  else   => :house_bee
}

fn emerge(young: Brood, comb: Comb, doors: [Point]) -> Worker {
  claim is_fresh_from(result, young, comb)

  id = young.birth.id
  job = job_by_turn(id % 6)
  at = comb.place_of(young.cell)
  Worker {
    birth: young.birth,
    job,
    haunt: if job == :guard { doors[id / 6 % doors.size] } else { at },
    stride: Stride(at, heading: F64(id)),
    coat: comb.scents[young.cell],
    home: comb.scents[young.cell],
  }
}
