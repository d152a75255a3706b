// Small strokes that all of the pictures share.
import browser
import math { tau }
import ./hexes { Point }

pub type Pen = CanvasRenderingContext2D

// Wipes a canvas, and scales its pen so that the canvas is `width` units across.
pub fn start_picture(pen: Pen, width: F64) {
  pen.reset_transform()
  pen.clear_rect(0, 0, pen.canvas.width, pen.canvas.height)
  scale = F64(pen.canvas.width) / width
  pen.scale(scale, scale)
  pen.line_cap = :round
  pen.line_join = :round
}

// Draws with the origin moved to `place`, and then puts the pen back as it was.
pub fn draw_at(pen: Pen, place: Point, scale: F64, draw: fn()) {
  pen.save()
  pen.translate(place.x, place.y)
  pen.scale(scale, scale)
  draw()
  pen.restore()
}

pub fn fill(pen: Pen, color: Str, outline: Str) {
  pen.fill_style = color
  pen.fill(Path2D(outline))
}

pub fn stroke(pen: Pen, color: Str, width: F64, line: Str) {
  pen.stroke_style = color
  pen.line_width = width
  pen.stroke(Path2D(line))
}

pub fn dot(pen: Pen, color: Str, x: F64, y: F64, radius: F64) {
  pen.fill_style = color
  pen.begin_path()
  pen.arc(x, y, radius, 0, tau)
  pen.fill()
}
