// Planting and inspecting cells, with a pointer or the keys.
import ./notebook
import ./paint/hexes { Point }
import ./rules/ground { Spot }
import ./rules/situation { Cell }
import ./rules/study { Plot, plot_columns, plot_rows }
import ./screens

data Stroke { pointer: Int, seedling: Cell, last_point: Point, has_planted: Bool = false }

pub var seedling = Cell.fern
pub var cursor: Spot? = none
var stroke: Stroke? = none

// A plot that goes away in the middle of a stroke never hears the pointer lift.
task put_down {
  restart on screens.current, notebook.place

  @stroke = none
  @cursor = none
}

pub fn choose(cell: Cell) { @seedling = cell }

pub fn press(event: PointerEvent) {
  if event.button != 0 { return }
  point = point_of(event)
  spot = spot_under(point) else return
  @stroke = Stroke { pointer: event.id, seedling: toggled(spot), last_point: point }
  drag(event)
}

pub fn drag(event: PointerEvent) {
  inspect(event)
  held = @stroke else return
  if held.pointer != event.id { return }
  point = point_of(event)
  crossed = hexes.plot.spots_along(held.last_point, point, notebook.planting)
  plot = planted(crossed, held.seedling)
  has_planted = held.has_planted or plot != notebook.planting
  notebook.replant(plot, starts_step: not held.has_planted)
  @stroke = Stroke { ..held, last_point: point, has_planted }
}

pub fn lift(event: PointerEvent) {
  if @stroke?.pointer == event.id { @stroke = none }
}

pub fn inspect(event: PointerEvent) { @cursor = spot_under(point_of(event)) }

// A finger can't hover, so the cell that it last touched stays chosen.
pub fn leave(event: PointerEvent) {
  lift(event)
  if not event.touch { @cursor = none }
}

pub fn move_cursor(event: KeyEvent) {
  (across, down) = direction_of(event.key) else return
  event.prevent_default()
  @cursor = match @cursor {
    none => Spot { column: 0, row: 0 }
    some(from) => Spot {
      column: (from.column + across).clamp(0, plot_columns - 1),
      row: (from.row + down).clamp(0, plot_rows - 1),
    }
  }
}

pub fn plant_at_cursor() {
  if @cursor is some(spot) { notebook.replant(planted([spot], toggled(spot))) }
}

table direction_of(key: Str) -> (Int, Int)? {
  "ArrowLeft"  => (-1, 0)
  "ArrowRight" => (1, 0)
  "ArrowUp"    => (0, -1)
  "ArrowDown"  => (0, 1)
  else         => none
}

// Planting a seedling on its own kind pulls that up.
fn toggled(spot: Spot) -> Cell {
  if notebook.planting.at(spot) == @seedling { :bare } else { @seedling }
}

fn planted(spots: [Spot], cell: Cell) -> Plot {
  var plot: ground.Ground = notebook.planting
  for spot in spots { plot.plant(spot, cell) }
  plot
}

fn spot_under(point: Point) -> Spot? { hexes.plot.spot_under(point, notebook.planting) }

fn point_of(event: PointerEvent) -> Point {
  scale = hexes.plot.width / event.width
  Point { x: event.x * scale, y: event.y * scale }
}
