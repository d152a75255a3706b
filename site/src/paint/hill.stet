// Draws a whole hillside. It has too many plants to draw stroke by stroke in each frame, so the
// backdrop and one of each plant are drawn once, and then stamped.
import browser
import ../rules/ground { Ground, Spot }
import ../rules/hillside { hill_columns, hill_rows }
import ../rules/situation { Cell }
import ./brush { Pen }
import ./hexes { Point }
import ./plants
import ./scenery

pub const width = 620.0
pub const height = 372.0

const spacing = 13.6
const stamp_pixels = 56.0

pub data Hill { ground: Ground, marked: List<Spot> = [] }

data Stamps { backdrop: HTMLCanvasElement, plants: List<HTMLCanvasElement> }

var stamps: Stamps? = none

// As `progress` goes from 0 to 1, the plants of `before` give way to the hill's own.
pub fn Hill.draw(self, pen: Pen, before: Ground, progress: F64) {
  art = load_stamps()
  brush.start_picture(pen, width)
  pen.draw_image(art.backdrop, 0, 0, width, height)
  for spot in @ground.spots() {
    (was, now) = (before.at(spot), @ground.at(spot))
    if was != now { stamp(pen, art, was, spot, 1.0 - progress) }
    stamp(pen, art, now, spot, if was == now { 1.0 } else { progress })
  }

  draw_crosses(pen, @marked)
}

// A few crosses have to stand out, but a thousand mustn't hide the plants.
fn draw_crosses(pen: Pen, spots: [Spot]) {
  arm = (2.8 - F64(spots.size) / 400.0).clamp(1.0, 2.5)
  pen.begin_path()
  for spot in spots {
    Point { x, y } = place_of(spot)
    for across in [-arm, arm] {
      pen.move_to(x - across, y - arm)
      pen.line_to(x + across, y + arm)
    }
  }

  for (color, thickness) in [("#2a0f16", 1.4), ("#ff6f91", 0.72)] {
    pen.stroke_style = color
    pen.line_width = arm * thickness
    pen.stroke()
  }
}

fn stamp(pen: Pen, art: Stamps, cell: Cell, spot: Spot, growth: F64) {
  if cell == :bare or growth <= 0.0 { return }
  (place, size) = (place_of(spot), (15.5 + 4.0 * nearness(spot)) * growth)
  pen.draw_image(art.plants[Int(cell)], place.x - size / 2.0, place.y - size * 0.7, size, size)
}

// From 0 at the crest to 1 at the foot.
fn nearness(spot: Spot) -> F64 { F64(spot.row) / F64(hill_rows - 1) }

fn crest(x: F64) -> F64 {
  112.0 - 62.0 * (-((x - 215.0) / 210.0).pow(2.0)).exp() + 4.0 * (x / 48.0).sin()
}

// Rows follow the crest at the top, and flatten and spread out as they come nearer.
pub fn place_of(spot: Spot) -> Point {
  x = 14.0 + (F64(spot.column) + F64(spot.row.floor_mod(2)) / 2.0) * spacing
  (top, bottom, near) = (crest(x) + 6.0, height - 10.0, nearness(spot))
  Point { x, y: top + (bottom - top) * near * (0.8 + 0.2 * near) }
}

fn load_stamps() -> Stamps {
  if @stamps is some(ready) { return ready }
  made = Stamps { backdrop: draw_backdrop(), plants: Cell.all.map(cell => draw_stamp(cell)) }
  @stamps = copy made
  made
}

fn draw_backdrop() -> HTMLCanvasElement {
  pen = blank_picture(width * 2.0, height * 2.0)
  brush.start_picture(pen, width)
  scenery.draw_sky(pen, width, 125.0, Point { x: 492.0, y: 58.0 })
  scenery.draw_land(pen, width, "#7a4340", x => scenery.ridge(x, 78.0))
  scenery.draw_land(pen, width, "#4f3034", x => scenery.ridge(x, 93.0))
  for (x, tall) in [(62.0, 44.0), (96.0, 30.0), (268.0, 46.0), (566.0, 52.0)] {
    scenery.draw_burned_tree(pen, Point { x, y: crest(x) + 2.0 }, tall, "#1c1716")
  }

  scenery.draw_land(pen, width, "#211c1b", x => crest(x))
  for spot in Ground.bare(hill_columns, hill_rows).spots() {
    place = place_of(spot)
    brush.dot(pen, "#352e2b", place.x, place.y, 1.0 + nearness(spot))
  }

  pen.canvas
}

// The mound under each plant gives the patterns their color from a distance.
fn draw_stamp(cell: Cell) -> HTMLCanvasElement {
  pen = blank_picture(stamp_pixels, stamp_pixels)
  brush.start_picture(pen, 100.0)
  pen.global_alpha = 0.4
  brush.fill(pen, plants.color_of(cell), "M12 72a38 25 0 1 0 76 0a38 25 0 1 0-76 0")
  pen.global_alpha = 1
  plants.draw(pen, cell, Point { x: 50.0, y: 46.0 }, 100.0)
  pen.canvas
}

fn blank_picture(pixels_across: F64, pixels_down: F64) -> Pen {
  canvas = document.create_element("canvas")
  canvas.width = pixels_across
  canvas.height = pixels_down
  canvas.get_context("2d") else panic("This browser can't draw on a canvas.")
}
