import browser
import ../rules/breed { Birth }
import ../rules/calendar { day }
import ../rules/point { Point }
import ./bee
import ./brush { Pen, begin_line, dot, glow, oval, ring }

// An egg becomes a grub, and is then capped. The cap has the colors of the bee that's under it.
pub fn paint_brood(pen: Pen, at: Point, birth: Birth, now: Int) {
  days = F64(now - birth.laid_at) / F64(day)
  colors = bee.livery_of(birth.mother)
  if days >= 3.5 {
    glow(pen, at, 10.5, colors.band, if birth.is_daughter() { colors.fur } else { "#b98445" })
    ring(pen, at, 10.5, 1.2, "{colors.stripe}90")
    return
  }

  dot(pen, at, 10.0, "#4a2a1090")
  if days < 1.2 {
    oval(pen, at.x, at.y, 2.2, 5.0, "#ffffff")
  } else {
    start = F64(birth.id)
    begin_line(pen, 1.5 + 1.3 * days, "#fffaf0")
    pen.arc(at.x, at.y, 3.0 + 0.6 * days, start, start + 4.4)
    pen.stroke()
  }
}
