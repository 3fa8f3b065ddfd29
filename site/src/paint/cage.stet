import browser
import ../rules/contact { Kind }
import ../rules/point { Point }
import ./brush { Pen, begin_line, dot, ring }

const radius: F64 = Kind.caged_queen.radius - 3.0

pub fn paint_cage_floor(pen: Pen, at: Point) {
  dot(pen, at + Point { x: 2.0, y: 4.0 }, radius + 5.0, "#1c100850")
  brush.glow(pen, at, radius, "#d9c2ff", "#7444c4")
}

pub fn paint_cage(pen: Pen, at: Point) {
  begin_line(pen, 0.8, "#2c164860")
  for wire in -4..=4 {
    offset = 9.0 * F64(wire)
    half = (radius * radius - offset * offset).sqrt()
    pen.move_to(at.x + offset, at.y - half)
    pen.line_to(at.x + offset, at.y + half)
    pen.move_to(at.x - half, at.y + offset)
    pen.line_to(at.x + half, at.y + offset)
  }

  pen.stroke()
  ring(pen, at, radius, 7.5, "#4a2c0c")
  ring(pen, at, radius, 5.0, "#f3c95c")
  for rivet in 0..8 {
    dot(pen, at + point.polar((45.0 * F64(rivet)).to_radians(), radius), 1.4, "#7a4d12")
  }
}

// Shows that the hand is on the cage. The dark edge sets it apart from pale wax and the ripples.
pub fn paint_highlight(pen: Pen, at: Point) {
  ring(pen, at, radius + 12.0, 7.5, "#3a2410")
  ring(pen, at, radius + 12.0, 5.0, "#ffffff")
}

// Ripples that draw the eye to the cage, until the keeper's first move.
pub fn paint_beacon(pen: Pen, at: Point, seconds: F64) {
  for head_start in [0.0, 0.5] {
    progress = (0.6 * seconds + head_start).floor_mod(1.0)
    pen.global_alpha = 1.0 - progress
    ring(pen, at, radius + 44.0 * progress, 5.0, "#ffffff")
  }

  pen.global_alpha = 1
}
