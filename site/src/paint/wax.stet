// Paints the comb.
import browser
import math { tau }
import random { Rng }
import ../rules/comb { Comb, Drops, Filling, Purpose, cell_offsets, cell_width, cells_per_piece }
import ../rules/hive { Hive }
import ../rules/point { Point, polar }
import ../rules/scent { Scent }
import ./brood
import ./brush { Pen, begin_line, dot, glow, oval, trace_polygon }

const sprite_width = 200.0

// Each piece is drawn a little small, so that a seam shows between it and the next.
const seam_scale = 0.972

// No violet is painted this near to the middle of a cell that has honey or pollen in it.
const clear_radius = 8.5

const cell_corners: List<Point> = List.filled_by(6, i => {
  polar(comb.tilt + (30.0 + 60.0 * F64(i)).to_radians(), cell_width / 3.0.sqrt())
})

// The corners round the edge of a piece, in order. They're the ones that lack a third cell.
const piece_corners: List<Point> = cell_offsets
  .flat_map(at => cell_corners.map(corner => at + corner))
  .filter(corner => cell_offsets.count(at => at.is_within(0.6 * cell_width, corner)) < 3)
  .sorted_by(corner => corner.y.atan2(corner.x))

data Wax { wall: Literal, rim: Literal, floor: Literal }

table wax_of(purpose: Purpose) -> Wax {
  :nursery => Wax { wall: "#efc47c", rim: "#b07a38", floor: "#dca85c" }
  :larder  => Wax { wall: "#fff0c2", rim: "#d9b264", floor: "#f8e3a6" }
  :bare    => Wax { wall: "#f6e2a8", rim: "#c09a55", floor: "#e6c783" }
}

// Paints what never changes in a piece, at `sharpness` pixels to the unit.
pub fn piece_sprite(wax: Comb, piece: Int, sharpness: F64) -> HTMLCanvasElement {
  sprite = brush.spare_canvas(sprite_width * sharpness, sprite_width * sharpness)
  pen = brush.pen_of(sprite)
  pixels = F64(sprite.width)
  pen.translate(pixels / 2.0, pixels / 2.0)
  pen.scale(pixels / sprite_width, pixels / sprite_width)

  var rng = random.new(piece)
  for i, at in cell_offsets {
    paint_cell(
      pen,
      at,
      wax_of(wax.pieces[piece].purpose),
      wax.fillings[piece * cells_per_piece + i],
      edit rng,
    )
  }

  sprite
}

fn paint_cell(pen: Pen, at: Point, colors: Wax, filling: Filling, edit rng: Rng) {
  pen.fill_style = colors.wall
  trace_polygon(pen, at, cell_corners, scale: 1.03)
  pen.fill()

  shade_cell(pen, at, colors.floor, colors.rim)
  if filling == :pollen {
    hue = 22 + rng.below(30)
    glow(pen, at, 9.0, "hsl({hue} 90% 60%)", "hsl({hue} 80% 44%)")
    for _ in 0..5 {
      dot(pen, at + polar(7.0 * rng.float(), 5.0), 1.1, "#fff3b070")
    }
  }
}

fn shade_cell(pen: Pen, at: Point, inner: Str, outer: Str) {
  shading = pen.create_radial_gradient(at.x + 1.5, at.y + 3.0, 3, at.x, at.y, 15)
  shading.add_color_stop(0, inner)
  shading.add_color_stop(1, outer)
  pen.fill_style = shading
  trace_polygon(pen, at, cell_corners, scale: 0.86)
  pen.fill()
}

// Paints a piece with its middle at `at`, which needn't be where it hangs.
pub fn paint_piece(pen: Pen, hive: Hive, piece: Int, sprite: HTMLCanvasElement, at: Point) {
  pen.save()
  pen.translate(at.x, at.y)
  pen.scale(seam_scale, seam_scale)
  pen.draw_image(sprite, -sprite_width / 2.0, -sprite_width / 2.0, sprite_width, sprite_width)
  for i, offset in cell_offsets {
    cell = piece * cells_per_piece + i
    paint_stain(pen, offset, hive.comb.scents[cell], hive.comb.fillings[cell])
    if hive.comb.fillings[cell] is :honey(drops) { paint_honey(pen, offset, drops) }
  }

  if hive.comb.pieces[piece].purpose == :larder { paint_larder_frame(pen) }
  for young in hive.colony.brood {
    if young.cell / cells_per_piece != piece { continue }
    brood.paint_brood(pen, cell_offsets[young.cell % cells_per_piece], young.birth, hive.colony.now)
  }

  pen.restore()
}

pub fn outline_piece(pen: Pen, at: Point) {
  begin_line(pen, 4.0, "#ffffff")
  trace_polygon(pen, at, piece_corners, scale: seam_scale)
  pen.stroke()
}

// A bolder outline, which shows in a crowd.
pub fn highlight_piece(pen: Pen, at: Point) {
  for (width, color) in [(13.0, "#1c1008"), (7.0, "#ffffff")] {
    begin_line(pen, width, color)
    trace_polygon(pen, at, piece_corners)
    pen.stroke()
  }
}

pub fn paint_raised_piece(pen: Pen, hive: Hive, piece: Int, sprite: HTMLCanvasElement, at: Point) {
  pen.fill_style = "#140a0280"
  trace_polygon(pen, at + Point { x: 7.0, y: 12.0 }, piece_corners, scale: 1.04)
  pen.fill()
  paint_piece(pen, hive, piece, sprite, at)
  outline_piece(pen, at)
}

// Violet fills an empty cell, and only rings one that holds honey or pollen.
fn paint_stain(pen: Pen, at: Point, held: Scent, filling: Filling) {
  stain = scent.share(held.royal)
  if stain < 0.02 { return }
  pen.global_alpha = 0.8 * stain
  trace_polygon(pen, at, cell_corners, scale: if filling == :empty { 0.86 } else { 1.0 })
  if filling != :empty {
    pen.move_to(at.x + clear_radius, at.y)
    pen.arc(at.x, at.y, clear_radius, 0, tau)
  }

  pen.fill_style = "#ad84ff"
  pen.fill(:evenodd)
  pen.global_alpha = 1
}

// The pool of honey widens with each drop.
fn paint_honey(pen: Pen, at: Point, drops: Drops) {
  size = 0.12 + 0.12 * F64(drops)
  pen.fill_style = "#f59b0a"
  trace_polygon(pen, at, cell_corners, scale: size)
  pen.fill()
  oval(pen, at.x - 4.5 * size, at.y - 6.0 * size, 4.0 * size, 2.2 * size, "#fffbe8b0")
}

// A larder hangs in a wooden frame, so that it's known even when it's empty or stained.
fn paint_larder_frame(pen: Pen) {
  begin_line(pen, 5.5, "#8f3f12")
  trace_polygon(pen, Point {}, piece_corners, scale: 0.99)
  pen.stroke()
}
