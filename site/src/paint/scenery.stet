// The smoky sky, far ridges and burned trees behind a hillside.
import browser
import random
import ./brush { Pen }
import ./hexes { Point }

pub fn draw_sky(pen: Pen, width: F64, height: F64, sun: Point) {
  sky = pen.create_linear_gradient(0, 0, 0, height)
  sky.add_color_stop(0, "#2c2136")
  sky.add_color_stop(0.5, "#7d3f3c")
  sky.add_color_stop(1, "#e08a4a")
  pen.fill_style = sky
  pen.fill_rect(0, 0, width, height)

  glow = pen.create_radial_gradient(sun.x, sun.y, 0, sun.x, sun.y, width / 3.5)
  glow.add_color_stop(0, "rgb(255 190 110 / 0.6)")
  glow.add_color_stop(1, "rgb(255 150 80 / 0)")
  pen.fill_style = glow
  pen.fill_rect(0, 0, width, height)
  brush.dot(pen, "#ffdca3", sun.x, sun.y, 17.0)
}

// Fills everything under a skyline.
pub fn draw_land(pen: Pen, width: F64, color: Str, skyline: fn(F64) -> F64) {
  pen.begin_path()
  for step in 0..=120 {
    x = width * F64(step) / 120.0
    pen.line_to(x, skyline(x))
  }

  pen.line_to(width, pen.canvas.height)
  pen.line_to(0, pen.canvas.height)
  pen.fill_style = color
  pen.fill()
}

// A rolling skyline around `level`. Each level rolls differently.
pub fn ridge(x: F64, level: F64) -> F64 {
  level + 11.0 * (x / 97.0 + level).sin() + 4.0 * (x / 37.0 + 2.0 * level).sin()
}

pub fn draw_burned_tree(pen: Pen, foot: Point, height: F64, color: Str) {
  var rng = random.new(foot.x.to_int_clamped(0, 10_000))
  pen.stroke_style = color
  draw_branch(pen, edit rng, foot, 0.0, height / 2.8, 4)
}

fn draw_branch(pen: Pen, edit rng: random.Rng, from: Point, lean: F64, length: F64, forks: Int) {
  tip = Point { x: from.x + length * lean.sin(), y: from.y - length * lean.cos() }
  pen.line_width = length / 6.0
  pen.begin_path()
  pen.move_to(from.x, from.y)
  pen.line_to(tip.x, tip.y)
  pen.stroke()
  if forks == 0 { return }
  for side in [-1.0, 1.0] {
    (bend, shrink) = (0.15 + rng.float() * 0.55, 0.5 + rng.float() * 0.3)
    draw_branch(pen, edit rng, tip, lean + side * bend, length * shrink, forks - 1)
  }
}
