// The landscape behind the title. It greens as burns are solved.
import browser
import random
import ../rules/situation
import ./brush { Pen }
import ./hexes { Point }
import ./plants
import ./scenery

pub const width = 1600.0
pub const height = 150.0

// This is the page's background, so that the page seems to be the nearest ground.
const soil = "#171311"

pub fn draw(pen: Pen, burns_solved: Int) {
  brush.start_picture(pen, width)
  scenery.draw_sky(pen, width, height, Point { x: 1010.0, y: 66.0 })
  scenery.draw_land(pen, width, "#5e3639", x => scenery.ridge(x / 1.6, 90.0))
  scenery.draw_land(pen, width, "#38252a", x => scenery.ridge(x / 1.3, 111.0))
  for (x, tall) in [
    (790.0, 78.0), (858.0, 118.0), (1130.0, 104.0), (1196.0, 64.0), (1520.0, 70.0),
  ] {
    scenery.draw_burned_tree(pen, Point { x, y: foreground(x) + 2.0 }, tall, soil)
  }

  scenery.draw_land(pen, width, soil, x => foreground(x))
  draw_embers(pen, max(0, 60 - 10 * burns_solved))
  draw_shoots(pen, 16 + 40 * min(burns_solved, 8))
}

fn foreground(x: F64) -> F64 { 139.0 + 5.0 * (x / 150.0).sin() }

fn draw_embers(pen: Pen, count: Int) {
  var rng = random.new(1)
  for _ in 0..count {
    (x, y) = (width * (0.4 + 0.6 * rng.float()), 130.0 * rng.float())
    brush.dot(pen, "rgb(255 190 100 / {rng.float()})", x, y, 0.6 + rng.float())
  }
}

fn draw_shoots(pen: Pen, count: Int) {
  var rng = random.new(2)
  for i in 0..count {
    (x, size) = (width * rng.float(), 22.0 + 18.0 * rng.float())
    plants.draw(pen, situation.plants[i % 3], Point { x, y: foreground(x) - size * 0.3 }, size)
  }
}
