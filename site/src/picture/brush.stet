// Small drawing steps that the pictures share.
import browser
import math { tau }
import ./geometry { Point }

pub type Pen = CanvasRenderingContext2D

pub fn disc(pen: Pen, center: Point, radius: F64, color: Str) {
  pen.fill_style = color
  pen.begin_path()
  pen.arc(center.x, center.y, radius, 0, tau)
  pen.fill()
}

// Strokes the path that has been begun.
pub fn stroke(pen: Pen, width: F64, color: Str) {
  pen.line_width = width
  pen.stroke_style = color
  pen.stroke()
}

pub fn add_line(pen: Pen, from: Point, to: Point) {
  pen.move_to(from.x, from.y)
  pen.line_to(to.x, to.y)
}

// Runs `draw` with the origin moved to `at`, and the x axis turned to `angle`.
pub fn placed(pen: Pen, at: Point, angle: F64, scale: F64, draw: fn()) {
  pen.save()
  pen.translate(at.x, at.y)
  pen.rotate(angle)
  pen.scale(scale, scale)
  draw()
  pen.restore()
}

// Browsers lay out a font badly when it's less than a pixel high, so this scales a large one down.
pub fn label(pen: Pen, text: Str, center: Point, height: F64, color: Str) {
  placed(pen, center, 0.0, height / 40.0, () => {
    pen.font = "600 40px system-ui, sans-serif"
    pen.text_align = :center
    pen.text_baseline = :middle
    pen.fill_style = color
    pen.fill_text(text, 0, 2)
  })
}

// Makes the canvas this many units wide, with round ends and corners on its lines.
pub fn fit(pen: Pen, width: F64, origin: Point) {
  scale = F64(pen.canvas.width) / width
  pen.set_transform(scale, 0, 0, scale, origin.x * scale, origin.y * scale)
  pen.line_cap = :round
  pen.line_join = :round
}
