// Marks the touches that matter: violet where the queen's scent is passing, and red for a bite.
import browser
import ../rules/contact { are_touching }
import ../rules/court
import ../rules/hive { Hive }
import ../rules/mingling { worker_body }
import ../rules/point { Point, polar }
import ../rules/scent
import ./brush { Pen }
import ./crowd { Instant, place_of }

const star: List<Point> = List.filled_by(8, i => {
  polar((45.0 * F64(i)).to_radians(), if i % 2 == 0 { 1.0 } else { 0.3 })
})

pub fn paint_sparks(pen: Pen, hive: Hive, instant: Instant) {
  claim before paint_spark(_, at, _, color) {
    if color == brush.royal_color {
      marks_a_touch(at, hive, instant)
    } else {
      marks_a_bite(at, hive, instant)
    }
  }

  bees = hive.colony.workers
  bodies = bees.map(worker_body)
  for i, one in bees {
    at = place_of(one.stride, instant)
    twinkle = 0.8 + 0.2 * (11.0 * instant.seconds + F64(i)).sin()
    for j, other in bees {
      gift = scent.share(one.coat.royal) - scent.share(other.coat.royal)
      if gift > 0.14 and are_touching(bodies[i], bodies[j]) {
        between = at.toward(place_of(other.stride, instant), 0.5)
        paint_spark(pen, between, twinkle * (4.0 + 12.0 * gift), brush.royal_color)
      }
    }

    if court.treatment(hive, one) < 0 {
      paint_spark(pen, at + polar(at.angle_to(hive.queen.stride.at), 9.0), 9.0 * twinkle, "#ff2d12")
    }
  }
}

// The place is halfway between two workers who touch.
spec fn marks_a_touch(place: Point, hive: Hive, instant: Instant) -> Bool {
  any i, one in hive.colony.workers {
    any j, other in hive.colony.workers {
      i != j
        and are_touching(worker_body(one), worker_body(other))
        and identical(
          place,
          place_of(one.stride, instant).toward(place_of(other.stride, instant), 0.5),
        )
    }
  }
}

// The place is on a worker who's hurting the queen, on the side that's toward her.
spec fn marks_a_bite(place: Point, hive: Hive, instant: Instant) -> Bool {
  any one in hive.colony.workers {
    at = place_of(one.stride, instant)
    court.treatment(hive, one) < 0
      and identical(place, at + polar(at.angle_to(hive.queen.stride.at), 9.0))
  }
}

fn paint_spark(pen: Pen, at: Point, size: F64, color: Str) {
  brush.glow(pen, at, 1.8 * size, color, "{color}00")
  pen.fill_style = "#ffffff"
  brush.trace_polygon(pen, at, star, scale: size)
  pen.fill()
}
