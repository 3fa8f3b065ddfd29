import browser
import ../rules/breed { Birth, Mother }
import ../rules/calendar { day }
import ../rules/point { Point }
import ./bee
import ./brush { Pen, begin_line, dot, oval }

pub const cap_color = "#2b1d16"

// An egg becomes a grub, and is then capped.
pub fn paint_brood(pen: Pen, at: Point, birth: Birth, now: Int) {
  days = F64(now - birth.laid_at) / F64(day)
  if days >= 3.5 {
    paint_cap(pen, at, birth.mother)
    return
  }

  dot(pen, at, 10.0, "#4a2a1090")
  if days < 1.2 {
    oval(pen, at.x, at.y, 2.2, 5.0, "#ffffff")
  } else {
    start = F64(birth.id)
    begin_line(pen, 1.5 + 1.3 * days, "#fffaf0")
    pen.arc(at.x, at.y, 3.0 + 0.6 * days, start, start + 4.4)
    pen.stroke()
  }
}

// Honey and pollen are bright, so every cap is dark. It has the stripes of the bee that's under it.
fn paint_cap(pen: Pen, at: Point, mother: Mother) {
  dot(pen, at, 10.5, cap_color)
  begin_line(pen, 2.8, bee.livery_of(mother).band)
  for (down, half_width) in [(-4.8, 2.0), (0.0, 4.0), (4.8, 2.0)] {
    pen.move_to(at.x - half_width, at.y + down)
    pen.line_to(at.x + half_width, at.y + down)
  }

  pen.stroke()
}
