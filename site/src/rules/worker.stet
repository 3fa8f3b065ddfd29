// The second rule: each worker accepts or rejects the queen using her own learned scent.
import ./breed { Birth }
import ./point { Point }
import ./scent { Note, Rate, Scent }
import ./stride { Stride }

// Nurses keep to the brood, guards to the door, and house bees to their own corner.
pub type Job = nurse | house_bee | guard

pub table Posture | is_accepting: Bool {
  hostile         | false
  wary            | false
  calm            | true
  devoted         | true
}

// How far beyond her tolerance a scent has to be before a wary bee turns hostile.
const wary_band = 130_000

pub data Worker {
  birth: Birth,
  job: Job,
  haunt: Point,
  stride: Stride,
  coat: Scent,             // What she smells of.
  home: Scent,             // What she has learned that home smells of.
  crop: Int = 0,           // The syrup that she carries, counted in the ticks that it will last.
  has_drop: Bool = false,  // Whether she carries a drop of nectar.
  tally: Tally = Tally {},
}

// How many drops a bee took on the last day that she took any.
pub data Tally { day: Int = 0, drops: Int = 0 }

pub fn Tally.drops_on(self, day: Int) -> Int {
  if @day == day { @drops } else { 0 }
}

pub fn Worker.most_drops_a_day(self) -> Int { Int(@birth.traits().pace).ceil_div(20) }

pub fn Worker.is_fed(self) -> Bool { @crop > 0 }

// How far from her idea of home a scent can be, and still be welcome.
pub fn Worker.tolerance(self) -> Int {
  claim 150_000 <= result <= 450_000

  (if @job == :guard { 220_000 } else { 270_000 }) + 1800 * @birth.traits().gentleness
}

pub fn Worker.accepts(self, queen: Scent) -> Bool { @home.distance(queen) <= @tolerance() }

pub fn Worker.posture(self, queen: Scent) -> Posture {
  // A keeper has only the posture to go by, so it never lies.
  claim result.is_accepting == @accepts(queen)

  strangeness = @home.distance(queen)
  tolerance = @tolerance()
  if strangeness > tolerance + wary_band { return :hostile }
  if strangeness > tolerance { return :wary }
  if strangeness > tolerance / 2 { :calm } else { :devoted }
}

// This worker after a tick in a new coat. She slowly comes to think that home smells as she does.
pub fn Worker.wearing(self, coat: Scent) -> Worker {
  claim identical(result, Worker { ..self, coat, home: result.home })
  claim every note: Note {
    is_slow_step(@home.amount_of(note), result.home.amount_of(note), coat.amount_of(note))
  }

  Worker { ..self, coat, home: @home.toward(coat, @learning_rate()) }
}

// A note moves only toward its goal, and by at most 2%. It does move unless it's within 1%.
spec fn is_slow_step(from: Int, to: Int, goal: Int) -> Bool {
  min(from, goal) <= to <= max(from, goal)
    and (to - from).abs() <= scent.pure / 50
    and (to != from or (goal - from).abs() < scent.pure / 100)
}

fn Worker.learning_rate(self) -> Rate {
  hungry_rate = 14 + @birth.traits().curiosity / 3
  if @is_fed() { 3 * hungry_rate } else { hungry_rate }
}

// Where a worker stands, what she wears and what she has eaten have no say in her verdict.
pub proof fn only_learned_scent_decides(one: Worker, other: Worker, queen: Scent) {
  require one.birth == other.birth and one.job == other.job and one.home == other.home
  claim one.posture(queen) == other.posture(queen)
}

// No worker turns on a queen who smells just like home, or welcomes a perfect stranger.
pub proof fn verdicts_are_fair(worker: Worker) {
  claim worker.accepts(worker.home)
  claim if worker.home == scent.of_hive { not worker.accepts(scent.of_queen) }
}
