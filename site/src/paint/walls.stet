// Paints what's round the comb: the walls, the hollow in them, and the daylight at each door.
import browser
import math { tau }
import random { Rng }
import ../rules/breed { Stock }
import ../rules/hive { Hive }
import ../rules/point { Point }
import ./brush { Pen, glow, oval }

// Straw, planks, bark and brick are all courses of rounded blocks.
data Course { length: F64, height: F64, rounding: F64, hue: Int, saturation: Int }

table course_of(stock: Stock) -> Course {
  :cottage => Course { length: 64.0, height: 26.0, rounding: 13.0, hue: 38, saturation: 52 }
  :orchard => Course { length: 520.0, height: 62.0, rounding: 2.0, hue: 96, saturation: 18 }
  :forest  => Course { length: 24.0, height: 150.0, rounding: 12.0, hue: 26, saturation: 32 }
  :soot    => Course { length: 104.0, height: 42.0, rounding: 4.0, hue: 10, saturation: 42 }
}

// `reach` is how far from the middle the canvas extends.
pub fn paint_walls(pen: Pen, hive: Hive, reach: F64) {
  var rng = random.new(1)
  lay_courses(pen, course_of(hive.colony.stock), reach, edit rng)
  glow(pen, Point {}, 1.45 * reach, "#140c0600", "#140c06e6")
  paint_hollow(pen, hive, 122.0, "#00000040")
  paint_hollow(pen, hive, 109.0, "#1c1008")
  for door in hive.doors { paint_door(pen, door + Point { y: 74.0 * door.y.sign() }) }
}

fn lay_courses(pen: Pen, course: Course, reach: F64, edit rng: Rng) {
  pen.fill_style = "hsl({course.hue} {course.saturation}% 11%)"
  pen.fill_rect(-reach, -reach, 2.0 * reach, 2.0 * reach)
  var y = -reach
  while y < reach {
    var x = -reach - course.length * rng.float()
    while x < reach {
      pen.fill_style = "hsl({course.hue} {course.saturation}% {22 + rng.below(8)}%)"
      pen.begin_path()
      pen.round_rect(x, y, course.length - 2.5, course.height - 2.5, course.rounding)
      pen.fill()
      x += course.length
    }

    y += course.height
  }
}

fn paint_hollow(pen: Pen, hive: Hive, radius: F64, color: Str) {
  pen.fill_style = color
  pen.begin_path()
  for site in hive.cavity.sites {
    pen.move_to(site.x + radius, site.y)
    pen.arc(site.x, site.y, radius, 0, tau)
  }

  pen.fill()
}

fn paint_door(pen: Pen, at: Point) {
  glow(pen, at, 90.0, "#e8f6ff90", "#e8f6ff00")
  oval(pen, at.x, at.y, 42.0, 17.0, "#1c1008")
  oval(pen, at.x, at.y, 37.0, 13.0, "#e4f4fb")
}
