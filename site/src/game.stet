// The hive that's open, and its clock.
import widgets/dialog
import ./hand
import ./luck { Luck }
import ./rules/breed { Line, Stock }
import ./rules/calendar { ticks_per_second }
import ./rules/introduction { Introduction }
import ./rules/keeper { Move }
import ./trophies

// A hidden tab gets no frames, so a longer gap than this counts as this many milliseconds.
const longest_frame = 250.0

// While the game is waiting for the keeper's first move, the bees walk about but no time passes.
pub table Pace | speed: F64 {
  waiting      | 1.0
  paused       | 0.0
  normal       | 1.0
  fast         | 4.0
}

// A dialog that covers the hive. The clock stops while there is one.
pub type Overlay = apiary | verdict | summary | help

var current = Introduction(:cottage, :golden, Luck.seed())
pub live hive = @current.hive
pub live record = @current.record
pub live honors = @current.honors

pub var hives_opened = 1
pub var overlay: Overlay? = none
pub var pace = Pace.waiting

// How far the clock has gone toward the next tick, from 0 to 1.
pub var between_ticks = 0.0
pub var seconds_watched = 0.0

// The clock stops during a drag, or bees would take scent from a thing that's shown in the hand.
pub live is_running = @pace != :paused
  and not hand.is_carrying
  and @overlay is none
  and not open_cage.running
  and not begin.running
  and not @hive.is_lost()

// The claim in app.stet names this, so that it's about the game that's open and no other.
fn is_under_way() -> Bool { @current.is_under_way() }

// The question takes the place of the apiary's dialog, so a no returns straight to the hive.
pub action begin(stock: Stock, line: Line) {
  skip if running

  @overlay = none
  if is_under_way() {
    is_sure = await dialog.confirm(
      "Leave this hive?",
      detail: "This game is under way, and won't be saved.",
      accept: "Leave it",
      decline: "Keep playing",
      is_destructive: true,
    )

    if not is_sure { return }
  }

  open(stock, line)
}

fn open(stock: Stock, line: Line) {
  hand.start_over()
  @current = Introduction(stock, line, Luck.seed())
  @hives_opened += 1
  @pace = :waiting
}

pub fn show(chosen: Overlay?) { @overlay = chosen }
pub fn set_pace(chosen: Pace) { @pace = chosen }

pub fn make(move: Move) {
  @current.make(move)
  if @pace == :waiting { @pace = :normal }
}

pub fn undo_harvest() { @current.undo_harvest() }

pub action open_cage() {
  skip if running

  if not @hive.colony.is_queen_caged() or @hive.is_lost() { return }
  is_sure = await dialog.confirm(
    "Open the cage?",
    detail: "Every bee whose wings are still spread will go for her, and she can't be put back.",
    accept: "Release her",
    decline: "Not yet",
  )

  if not is_sure { return }
  @current.release_queen()
  @pace = :normal
}

task keep_time {
  run while @is_running

  var last_frame = await Window.next_frame()
  loop {
    now = await Window.next_frame()
    advance(min(now - last_frame, longest_frame) / 1000.0)
    last_frame = now
  }
}

fn advance(seconds: F64) {
  @seconds_watched += seconds
  @between_ticks += seconds * @pace.speed * F64(ticks_per_second)
  while @between_ticks >= 1.0 {
    @between_ticks -= 1.0
    if @pace == :waiting { @current.mill_about() } else { tick() }
  }
}

fn tick() {
  earlier_fate = @hive.fate
  @current.tick()
  if @hive.fate != earlier_fate {
    trophies.award(@hive.colony.stock, @honors.size)
    @overlay = :verdict
    @pace = :normal
  }

  if @current.final_jar() is some(jar) {
    trophies.award_jar(@hive.colony.stock, @hive.colony.line, jar)
    @overlay = :summary
    @pace = :normal

    // The rest of this frame's ticks are dropped, so that the clock stops right at dawn.
    @between_ticks = 0.0
  }
}
