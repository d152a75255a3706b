// The three plants. They differ in shape as well as in color, so that anyone can tell them apart.
import browser
import math { tau }
import ../rules/situation { Cell }
import ./brush { Pen, dot, draw_at, fill, stroke }
import ./hexes { Point }

pub table color_of(cell: Cell) -> Str {
  :bare => "#a58c6d"
  :fern => "#7fd672"
  :bell => "#ff8c42"
  :puff => "#b9adff"
}

// Each plant is drawn in a box 100 units wide, around its middle, and scaled to `size`.
pub fn draw(pen: Pen, cell: Cell, middle: Point, size: F64) {
  draw_at(pen, middle, size / 100.0, () => match cell {
    :bare => {}
    :fern => draw_fern(pen)
    :bell => draw_bell(pen)
    :puff => draw_puff(pen)
  })
}

// What's left where a plant has just died.
pub fn draw_husk(pen: Pen, middle: Point, size: F64) {
  stalks = "M0 32Q-2-22 16-16Q26-12 24 8M0 32Q-8-2-20 4Q-27 9-26 22M0 32Q12 14 26 30"
  draw_at(pen, middle, size / 100.0, () => stroke(pen, "#a58c6d", 4.0, stalks))
}

fn draw_fern(pen: Pen) {
  for side in [-1.0, 1.0] { draw_frond(pen, side * 0.95, 50.0, "#3c9a58") }
  for side in [-1.0, 1.0] { draw_frond(pen, side * 0.44, 68.0, "#5cc267") }
  draw_frond(pen, 0.0, 78.0, "#9be37f")
}

// A frond curls away from the upright, and its leaflets shrink toward the tip.
fn draw_frond(pen: Pen, lean: F64, length: F64, color: Str) {
  pen.save()
  pen.translate(0, 38)
  pen.rotate(lean)
  pen.fill_style = color
  joint = length / 7.0
  for reach in [0.0, 5.5, 7.5, 7.0, 6.0, 4.5, 2.8] {
    pen.fill_rect(-1.1, -joint, 2.2, joint)
    pen.translate(0, -joint)
    pen.rotate(lean * 0.09)
    for side in [-1.0, 1.0] {
      pen.begin_path()
      pen.ellipse(side * reach * 0.85, -reach * 0.4, reach, reach * 0.42, side * -0.5, 0, tau)
      pen.fill()
    }
  }

  pen.restore()
}

fn draw_bell(pen: Pen) {
  fill(pen, "#8f8a3c", "M-16 40Q-38 34-38 12Q-20 18-16 40Q-6 24 14 30Q2 44-16 40")
  stroke(pen, "#b5a24a", 3.5, "M-16 40C-22 10-34-38-8-40Q4-40 6-28")
  pen.translate(6, -30)
  pen.rotate(-0.22)
  dot(pen, "#ffe08a", 0.0, 47.0, 6.0)
  fill(pen, "#f2622e", "M0 0C-22 0-15 28-29 42Q-18 47-11 39Q0 49 11 39Q18 47 29 42C15 28 22 0 0 0")
  fill(pen, "#ffa04a", "M0 2C-9 6-8 26-11 39Q0 49 11 39C8 26 9 6 0 2")
}

fn draw_puff(pen: Pen) {
  fill(pen, "#6a74a8", "M0 41Q-18 40-25 26Q-8 26 0 41Q8 26 25 26Q18 40 0 41")
  stroke(pen, "#8f96cf", 3.5, "M0 40Q4 16 0-10")
  dot(pen, "rgb(165 150 255 / 0.55)", 0.0, -11.0, 27.0)
  for seed in 0..14 {
    angle = tau * F64(seed) / 14.0
    (x, y) = (26.0 * angle.cos(), 26.0 * angle.sin() - 11.0)
    stroke(pen, "#cfc7ff", 1.4, "M0-11L{x} {y}")
    dot(pen, "#e4dfff", x, y, 4.2)
  }

  dot(pen, "#f6f3ff", 0.0, -11.0, 7.0)
}
