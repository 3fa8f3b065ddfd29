// Paints the comb.
import browser
import random { Rng }
import ../rules/comb { Comb, Filling, Purpose, cell_offsets, cell_width, cells_per_piece }
import ../rules/hive { Hive }
import ../rules/point { Point, polar }
import ../rules/scent
import ./brood
import ./brush { Pen, dot, glow, oval, trace_polygon }

const sprite_width = 200.0

// Each piece is drawn a little small, so that a seam shows between it and the next.
const seam_scale = 0.972

const cell_corners: List<Point> = List.filled_by(6, i => {
  polar(comb.tilt + (30.0 + 60.0 * F64(i)).to_radians(), cell_width / 3.0.sqrt())
})

// The corners round the edge of a piece, in order. They're the ones that lack a third cell.
const piece_corners: List<Point> = cell_offsets
  .flat_map(at => cell_corners.map(corner => at + corner))
  .filter(corner => cell_offsets.count(at => at.is_within(0.6 * cell_width, corner)) < 3)
  .sorted_by(corner => corner.y.atan2(corner.x))

data Wax { wall: Literal, rim: Literal, floor: Literal }

table wax_of(purpose: Purpose) -> Wax {
  :nursery => Wax { wall: "#efc47c", rim: "#b07a38", floor: "#dca85c" }
  :larder  => Wax { wall: "#f7d57f", rim: "#b98231", floor: "#e2b056" }
  :bare    => Wax { wall: "#f6e2a8", rim: "#c09a55", floor: "#e6c783" }
}

// Paints what never changes in a piece, at `sharpness` pixels to the unit.
pub fn piece_sprite(wax: Comb, piece: Int, sharpness: F64) -> HTMLCanvasElement {
  sprite = brush.spare_canvas(sprite_width * sharpness, sprite_width * sharpness)
  pen = brush.pen_of(sprite)
  pixels = F64(sprite.width)
  pen.translate(pixels / 2.0, pixels / 2.0)
  pen.scale(pixels / sprite_width, pixels / sprite_width)

  var rng = random.new(piece)
  for i, at in cell_offsets {
    paint_cell(
      pen,
      at,
      wax_of(wax.pieces[piece].purpose),
      wax.fillings[piece * cells_per_piece + i],
      edit rng,
    )
  }

  sprite
}

fn paint_cell(pen: Pen, at: Point, colors: Wax, filling: Filling, edit rng: Rng) {
  pen.fill_style = colors.wall
  trace_polygon(pen, at, cell_corners, scale: 1.03)
  pen.fill()

  match filling {
    :empty => shade_cell(pen, at, colors.floor, colors.rim)
    :honey if rng.chance(0.3 - at.y / 160.0) => shade_cell(pen, at, "#fff0c2", "#ecc56c")
    :honey => {
      shade_cell(pen, at, "#ffc53a", "#cf7a0c")
      oval(pen, at.x - 4.0, at.y - 5.5, 3.2, 1.7, "#fffbe8b0")
    }
    :pollen => {
      shade_cell(pen, at, colors.floor, colors.rim)
      hue = 22 + rng.below(30)
      glow(pen, at, 9.0, "hsl({hue} 90% 60%)", "hsl({hue} 80% 44%)")
      for _ in 0..5 {
        dot(pen, at + polar(7.0 * rng.float(), 5.0), 1.1, "#fff3b070")
      }
    }
  }
}

fn shade_cell(pen: Pen, at: Point, inner: Str, outer: Str) {
  shading = pen.create_radial_gradient(at.x + 1.5, at.y + 3.0, 3, at.x, at.y, 15)
  shading.add_color_stop(0, inner)
  shading.add_color_stop(1, outer)
  pen.fill_style = shading
  trace_polygon(pen, at, cell_corners, scale: 0.86)
  pen.fill()
}

// Paints a piece with its middle at `at`, which needn't be where it hangs.
pub fn paint_piece(pen: Pen, hive: Hive, piece: Int, sprite: HTMLCanvasElement, at: Point) {
  pen.save()
  pen.translate(at.x, at.y)
  pen.scale(seam_scale, seam_scale)
  pen.draw_image(sprite, -sprite_width / 2.0, -sprite_width / 2.0, sprite_width, sprite_width)
  paint_stains(pen, hive.comb, piece)
  for young in hive.colony.brood {
    if young.cell / cells_per_piece != piece { continue }
    brood.paint_brood(pen, cell_offsets[young.cell % cells_per_piece], young.birth, hive.colony.now)
  }

  pen.restore()
}

pub fn outline_piece(pen: Pen, at: Point) {
  brush.begin_line(pen, 4.0, "#ffffff")
  trace_polygon(pen, at, piece_corners, scale: seam_scale)
  pen.stroke()
}

pub fn paint_lifted_piece(pen: Pen, hive: Hive, piece: Int, sprite: HTMLCanvasElement, at: Point) {
  pen.fill_style = "#140a0280"
  trace_polygon(pen, at + Point { x: 7.0, y: 12.0 }, piece_corners, scale: 1.04)
  pen.fill()
  paint_piece(pen, hive, piece, sprite, at)
  outline_piece(pen, at)
}

fn paint_stains(pen: Pen, wax: Comb, piece: Int) {
  pen.fill_style = "#ad84ff"
  for i, at in cell_offsets {
    stain = scent.share(wax.scents[piece * cells_per_piece + i].royal)
    if stain < 0.02 { continue }
    pen.global_alpha = 0.8 * stain
    trace_polygon(pen, at, cell_corners, scale: 0.86)
    pen.fill()
  }

  pen.global_alpha = 1
}
