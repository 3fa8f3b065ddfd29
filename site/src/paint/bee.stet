// Paints one bee, at the origin and facing right.
import browser
import ../rules/breed { Line, Mother }
import ../rules/worker { Posture }
import ./brush { Pen, begin_line, oval }

const chitin = "#1d120a"

pub data Livery { band: Literal, stripe: Literal, fur: Literal }

pub table livery_of(mother: Mother) -> Livery {
  :old_queen(_)       => Livery { band: "#96632c", stripe: "#24160c", fur: "#54391f" }
  :new_queen(:golden) => Livery { band: "#ffd21f", stripe: "#7a4304", fur: "#eda916" }
  :new_queen(:silver) => Livery { band: "#e6eef5", stripe: "#38465a", fur: "#9fb0c2" }
  :new_queen(:copper) => Livery { band: "#f9733a", stripe: "#4d1408", fur: "#bd4419" }
}

// Angles are in radians. `spread` is the wings' from the tail, and `feelers` is from straight
// ahead.
data Pose { spread: F64, flutter: F64, curl: F64, feelers: F64, legs: F64, wing: Literal }

table pose_of(posture: Posture) -> Pose {
  :hostile => Pose { spread: 1.45, flutter: 0.09, curl: 0.5, feelers: 1.25, legs: 1.2, wing: "#ff8a70c0" }
  :wary    => Pose { spread: 0.78, flutter: 0.02, curl: 0.0, feelers: 0.12, legs: 1.05, wing: "#00c4e6ff" }
  :calm    => Pose { spread: 0.12, flutter: 0.0, curl: 0.0, feelers: 0.7, legs: 0.85, wing: "#f2f8ff48" }
  :devoted => Pose { spread: 0.2, flutter: 0.14, curl: 0.0, feelers: 0.55, legs: 0.85, wing: "#e5d4ff50" }
}

// `gait` swings her legs, from -1 to 1, and `time` in seconds stirs her wings and feelers.
pub data Figure {
  mother: Mother,
  posture: Posture,
  gait: F64 = 0.0,
  time: F64 = 0.0,
  is_fed: Bool = false,
  has_drop: Bool = false,
}

pub fn paint_worker(pen: Pen, figure: Figure) {
  pose = pose_of(figure.posture)
  colors = livery_of(figure.mother)
  oval(pen, -3.0, 1.5, 20.0, 9.0, "#2a14002b")
  paint_legs(pen, pose.legs, figure.gait)

  pen.save()
  pen.rotate(if figure.posture == :devoted { 0.16 * (9.0 * figure.time).sin() } else { pose.curl })
  if figure.posture == :hostile { paint_sting(pen) }
  if figure.posture == :devoted { paint_shimmy(pen) }
  paint_abdomen(pen, colors, 1.0)
  pen.restore()

  paint_feelers(pen, pose.feelers + 0.12 * (5.0 * figure.time).sin())
  paint_wings(pen, pose.spread + pose.flutter * (47.0 * figure.time).sin(), pose.wing)
  if figure.is_fed { oval(pen, 17.5, 0.0, 3.2, 3.2, "#55d6b0") }
  paint_forebody(pen, colors)
  if figure.has_drop { paint_nectar(pen) }
}

// She holds it in her jaws. The dark edge sets it apart from the honey that she walks over.
fn paint_nectar(pen: Pen) {
  oval(pen, 22.5, 0.0, 7.5, 7.5, chitin)
  oval(pen, 22.5, 0.0, 6.0, 6.0, "#ffe83a")
  oval(pen, 24.5, -2.2, 1.8, 1.8, "#ffffff")
}

pub fn paint_queen(pen: Pen, line: Line, gait: F64, time: F64) {
  colors = livery_of(:new_queen(line))
  pen.save()
  pen.scale(1.25, 1.25)
  pen.translate(7, 0)
  oval(pen, -8.0, 1.5, 26.0, 9.5, "#2a140038")
  paint_legs(pen, 1.1, gait)
  paint_abdomen(pen, colors, 1.5)
  paint_feelers(pen, 0.6 + 0.15 * (3.0 * time).sin())
  paint_wings(pen, 0.1, "#f2f8ff50")
  paint_forebody(pen, colors)

  // Keepers mark a queen with a spot of paint.
  oval(pen, 4.0, 0.0, 3.9, 3.9, "#ffffff")
  oval(pen, 4.0, 0.0, 2.9, 2.9, brush.royal_color)
  pen.restore()
}

const sides = [-1.0, 1.0]

// For each pair of legs, how far forward the hip, the knee and the foot are.
const leg_joints = [(7.0, 10.5, 15.0), (4.0, 3.5, 1.0), (1.0, -4.0, -12.0)]

fn paint_legs(pen: Pen, splay: F64, gait: F64) {
  begin_line(pen, 1.3, chitin)
  for side in sides {
    for pair, (hip, knee, foot) in leg_joints {
      swing = 3.2 * gait * (if pair == 1 { -side } else { side })
      pen.move_to(hip, 3.0 * side)
      pen.line_to(knee + swing / 2.0, 10.0 * splay * side)
      pen.line_to(foot + swing, (if pair == 0 { 10.5 } else { 14.0 }) * splay * side)
    }
  }

  pen.stroke()
}

// Each plate's place and half of its width. They overlap from the tail forward.
const plates = [(-18.5, 3.6), (-15.0, 5.9), (-11.0, 7.0), (-6.6, 6.7)]

fn paint_abdomen(pen: Pen, colors: Livery, stretch: F64) {
  for (x, half_width) in plates {
    oval(pen, x * stretch, 0.0, 5.2 * stretch, half_width, colors.stripe)
    oval(pen, (x + 1.5) * stretch, 0.0, 4.7 * stretch, half_width - 0.8, colors.band)
  }
}

fn paint_sting(pen: Pen) {
  pen.fill_style = "#b3170b"
  pen.begin_path()
  pen.move_to(-21, -2.6)
  pen.line_to(-32, -2)
  pen.line_to(-21, 2.6)
  pen.fill()
}

fn paint_shimmy(pen: Pen) {
  for radius in [10.0, 15.0] {
    begin_line(pen, 1.6, "#ffffffd8")
    pen.arc(-17, 0, radius, 2.45, 3.83)
    pen.stroke()
  }
}

fn paint_feelers(pen: Pen, angle: F64) {
  begin_line(pen, 1.0, chitin)
  for side in sides {
    pen.move_to(15, 1.2 * side)
    pen.line_to(18.5, 3.0 * side)
    pen.line_to(18.5 + 7.5 * angle.cos(), (3.0 + 7.5 * angle.sin()) * side)
  }

  pen.stroke()
}

fn paint_wings(pen: Pen, spread: F64, color: Str) {
  for side in sides {
    pen.save()
    pen.translate(4, 2.5 * side)
    pen.scale(1, side)
    pen.rotate(-spread)
    begin_line(pen, 0.6, "#3a2410a0")
    pen.move_to(0, 0)
    pen.bezier_curve_to(-8, 4, -21, 6, -21, 0.5)
    pen.bezier_curve_to(-21, -5, -8, -5, 0, 0)
    pen.line_to(-15, 0.6)
    pen.fill_style = color
    pen.fill()
    pen.stroke()
    pen.restore()
  }
}

fn paint_forebody(pen: Pen, colors: Livery) {
  oval(pen, 12.5, 0.0, 3.8, 4.8, chitin)
  for side in sides { oval(pen, 13.2, 3.0 * side, 1.4, 0.8, "#8d8578") }
  oval(pen, 4.0, 0.0, 6.4, 6.1, colors.stripe)
  oval(pen, 4.0, 0.0, 5.7, 5.4, colors.fur)
  oval(pen, 4.8, -1.2, 2.8, 2.2, "#ffffff24")
}
