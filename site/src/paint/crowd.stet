// Paints the bees in their places.
import browser
import ../rules/hive { Hive }
import ../rules/point { Point }
import ../rules/scent
import ../rules/stride { Stride }
import ../rules/worker { Worker }
import ./bee
import ./brush { Pen }
import ./cage

// The moment that's being painted: the seconds that the bees have been moving, and how far that is
// from the last tick to the next.
pub data Instant { seconds: F64, between_ticks: F64 }

pub fn place_of(walker: Stride, instant: Instant) -> Point {
  walker.was.toward(walker.at, instant.between_ticks)
}

fn gait_of(walker: Stride, seconds: F64) -> F64 {
  (22.0 * seconds).sin() * min(walker.was.distance(walker.at) / 1.5, 1.0)
}

pub fn figure_of(hive: Hive, one: Worker, instant: Instant) -> bee.Figure {
  claim is_likeness(result, one, hive)

  time = instant.seconds + 1.7 * F64(one.birth.id)
  bee.Figure {
    mother: one.birth.mother,
    posture: hive.posture_of(one),
    gait: gait_of(one.stride, time),
    time,
    is_fed: one.is_fed(),
    has_drop: one.has_drop,
  }
}

spec fn is_likeness(figure: bee.Figure, one: Worker, hive: Hive) -> Bool {
  figure.mother == one.birth.mother
    and figure.posture == one.posture(hive.queen.coat)
    and figure.is_fed == (one.crop > 0)
    and figure.has_drop == one.has_drop
}

pub fn paint_workers(pen: Pen, hive: Hive, instant: Instant) {
  // Each worker is painted in turn, with her own posture and her own mother's colors.
  claim bee.paint_worker.calls.size == hive.colony.workers.size
  claim before bee.paint_worker(_, figure) {
    hive.colony.workers.get(bee.paint_worker.calls.size) is some(one)
      and is_likeness(figure, one, hive)
  }

  // So is her halo, in her own place.
  claim paint_halo.calls.size == hive.colony.workers.size
  claim before paint_halo(_, at, wearer) {
    hive.colony.workers.get(paint_halo.calls.size) is some(one)
      and identical(wearer, one)
      and identical(at, place_of(one.stride, instant))
  }

  for one in hive.colony.workers { paint_halo(pen, place_of(one.stride, instant), one) }
  for one in hive.colony.workers {
    at = place_of(one.stride, instant)
    pen.save()
    pen.translate(at.x, at.y)
    pen.rotate(one.stride.heading)
    bee.paint_worker(pen, figure_of(hive, one, instant))
    pen.restore()
  }
}

// A bee glows while she wears more of the queen's scent than she has learned.
fn paint_halo(pen: Pen, at: Point, one: Worker) {
  claim before brush.glow(_, middle, _, _, _) {
    one.coat.royal > one.home.royal and identical(middle, at)
  }

  // Only a halo that would be too faint to see is left out.
  claim one.coat.royal < one.home.royal + scent.pure / 25 or brush.glow called

  news = scent.share(one.coat.royal) - scent.share(one.home.royal)
  if news < 0.03 { return }
  pen.global_alpha = min(2.0 * news, 1.0)
  brush.glow(pen, at, 32.0, brush.royal_color, "{brush.royal_color}00")
  pen.global_alpha = 1
}

// A caged queen paces round on the spot.
pub fn paint_caged_queen(pen: Pen, hive: Hive, at: Point, seconds: F64) {
  cage.paint_cage_floor(pen, at)
  pen.save()
  pen.translate(at.x, at.y)
  pen.rotate(2.0 * (0.3 * seconds).sin() - 0.7)
  bee.paint_queen(pen, hive.colony.line, 0.5 * (8.0 * seconds).sin(), seconds)
  pen.restore()
}

// A free queen walks in a pool of light, so that she can be found in a crowd.
pub fn paint_free_queen(pen: Pen, hive: Hive, instant: Instant) {
  walker = hive.queen.stride
  at = place_of(walker, instant)
  light = if hive.fate == :slain { "#1c1008" } else { "#fffbe6" }
  brush.glow(pen, at, 50.0, light, "{light}20")
  brush.ring(pen, at, 50.0, 2.0, light)
  pen.save()
  pen.translate(at.x, at.y)
  pen.rotate(walker.heading)
  bee.paint_queen(pen, hive.colony.line, gait_of(walker, instant.seconds), instant.seconds)
  pen.restore()
}
