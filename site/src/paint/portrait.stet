// Paints a single bee, large, on a square canvas of her own.
import browser
import math { pi }
import ../rules/breed { Line }
import ./bee { Figure }
import ./brush { Pen }

// Wipes the canvas, and gives a pen by which it's `span` units across and a bee faces up.
fn easel(canvas: HTMLCanvasElement, span: F64) -> Pen {
  pen = brush.pen_of(canvas)
  size = F64(canvas.width)
  pen.reset_transform()
  pen.clear_rect(0, 0, size, size)
  pen.translate(size / 2.0, size / 2.0)
  pen.scale(size / span, size / span)
  pen.rotate(-pi / 2.0)
  pen.translate(2, 0)
  pen
}

pub fn paint_worker(canvas: HTMLCanvasElement, figure: Figure) {
  bee.paint_worker(easel(canvas, 66.0), figure)
}

pub fn paint_queen(canvas: HTMLCanvasElement, line: Line) {
  bee.paint_queen(easel(canvas, 100.0), line, 0.0, 0.0)
}
