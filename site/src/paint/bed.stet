// Draws a few cells close up, as for a test plot.
import browser
import math { tau }
import random
import ../rules/ground { Ground, Spot }
import ../rules/situation { Cell }
import ./brush { Pen, dot }
import ./hexes { Layout, Point }
import ./plants

pub data Bed {
  layout: Layout,
  ground: Ground,
  cursor: Spot? = none,
  // Situations that haven't been tested yet.
  fresh: List<Spot> = [],
  // Cells that are different from a season ago.
  changed: List<Spot> = [],
  // Cells whose fate the player's theory gets wrong.
  puzzling: List<Spot> = [],
}

table soil_color(cell: Cell) -> Str {
  :bare => "#332e2c"
  :fern => "#233c2a"
  :bell => "#4d2c1e"
  :puff => "#322f52"
}

// As `progress` goes from 0 to 1, the plants of `before` give way to the bed's own.
pub fn Bed.draw(self, pen: Pen, before: Ground, progress: F64) {
  brush.start_picture(pen, @layout.width)

  // This leaves out the corners of a patch, which don't touch its center.
  spots = @ground.spots().filter(spot => @layout.middle(spot).x >= @layout.spacing / 2.0)
  for spot in spots { @draw_soil(pen, spot) }
  for spot in spots { @draw_plant(pen, spot, before.at(spot), progress) }
  for spot in @changed { @mark_changed(pen, spot, progress) }
  if @cursor is some(spot) { @draw_cursor(pen, spot) }
  for spot in @fresh { @mark_fresh(pen, spot) }
  for spot in @puzzling { @mark_puzzling(pen, spot, progress) }
}

fn Bed.draw_soil(self, pen: Pen, spot: Spot) {
  middle = @layout.middle(spot)
  trace_hexagon(pen, middle, @layout.radius() - 1.8)
  pen.fill_style = soil_color(@ground.at(spot))
  pen.fill()

  // A cell has its own seed, so that its flecks of ash stay put.
  var rng = random.new(spot.row * 100 + spot.column)
  for _ in 0..9 {
    (angle, reach) = (rng.float() * tau, rng.float().sqrt() * @layout.spacing * 0.38)
    color = if rng.chance(0.6) { "rgb(220 210 200 / 0.13)" } else { "rgb(0 0 0 / 0.28)" }
    dot(
      pen,
      color,
      middle.x + reach * angle.cos(),
      middle.y + reach * angle.sin(),
      0.5 + rng.float() * 1.2,
    )
  }
}

fn Bed.draw_plant(self, pen: Pen, spot: Spot, before: Cell, progress: F64) {
  (cell, middle, size) = (@ground.at(spot), @layout.middle(spot), @layout.spacing * 0.86)
  if cell == before { return plants.draw(pen, cell, middle, size) }
  left = (1.0 - progress).pow(3.0)
  plants.draw(pen, before, middle, size * left)
  plants.draw(pen, cell, middle, size * (1.0 - left))
}

fn Bed.mark_changed(self, pen: Pen, spot: Spot, progress: F64) {
  cell = @ground.at(spot)
  pen.global_alpha = progress
  if cell == :bare {
    plants.draw_husk(pen, @layout.middle(spot), @layout.spacing * 0.8)
  }

  @outline(pen, spot, plants.color_of(cell), 2.0)
  pen.global_alpha = 1
}

fn Bed.mark_fresh(self, pen: Pen, spot: Spot) {
  sparkle = "M0-7Q1-1 7 0Q1 1 0 7Q-1 1-7 0Q-1-1 0-7"
  brush.draw_at(pen, @corner_of(spot), 1.0, () => brush.fill(pen, "#ffd66b", sparkle))
}

fn Bed.mark_puzzling(self, pen: Pen, spot: Spot, progress: F64) {
  brush.draw_at(pen, @corner_of(spot), progress.pow(4.0), () => {
    dot(pen, "#ff6f91", 0.0, -4.0, 9.0)
    brush.stroke(pen, "#2a0f16", 1.9, "M-2.8-6.5C-2.8-10 2.8-10 2.8-6.8C2.8-4.8 0-5 0-2.6M0 1v0.1")
  })
}

fn Bed.corner_of(self, spot: Spot) -> Point {
  middle = @layout.middle(spot)
  Point { x: middle.x + @layout.spacing * 0.32, y: middle.y - @layout.spacing * 0.22 }
}

fn Bed.draw_cursor(self, pen: Pen, spot: Spot) {
  for neighbor in spot.neighbors() {
    if @ground.has(neighbor) { @outline(pen, neighbor, "rgb(255 244 224 / 0.45)", 1.5) }
  }

  @outline(pen, spot, "#fff4e0", 3.0)
}

fn Bed.outline(self, pen: Pen, spot: Spot, color: Str, width: F64) {
  trace_hexagon(pen, @layout.middle(spot), @layout.radius() - 2.0)
  pen.stroke_style = color
  pen.line_width = width
  pen.stroke()
}

fn trace_hexagon(pen: Pen, middle: Point, radius: F64) {
  pen.begin_path()
  for corner in 0..6 {
    angle = tau * F64(corner) / 6.0
    pen.line_to(middle.x + radius * angle.sin(), middle.y + radius * angle.cos())
  }

  pen.close_path()
}
