import browser
import ../paint/bed { Bed }
import ../paint/brush { Pen }
import ../paint/hexes { Point }
import ../paint/hill { Hill }
import ../paint/plants
import ../rules/ground { Ground }
import ../rules/situation { Cell }

pub fn prefers_stillness() -> Bool { Window.matches_media("(prefers-reduced-motion: reduce)") }

pub view BedPicture(shown: Bed, start: Ground, growth_ms: F64 = 300.0, ...canvas) {
  <Growing
    shown={:bed(shown)}
    start={start}
    growth_ms={growth_ms}
    width={shown.layout.width * 2.0}
    height={shown.layout.height * 2.0}
    ...
  />
}

pub view HillPicture(shown: Hill, growth_ms: F64, ...canvas) {
  <Growing
    shown={:hill(shown)}
    start={shown.ground}
    growth_ms={growth_ms}
    width={hill.width * 2.0}
    height={hill.height * 2.0}
    ...
  />
}

type Scene = bed(Bed) | hill(Hill)

fn Scene.ground(self) -> Ground {
  match self {
    :bed(it) => it.ground
    :hill(it) => it.ground
  }
}

fn Scene.draw(self, pen: Pen, before: Ground, progress: F64) {
  match self {
    :bed(it) => it.draw(pen, before, progress)
    :hill(it) => it.draw(pen, before, progress)
  }
}

// A canvas whose plants grow out of `start`, and grow again whenever the ground changes.
view Growing(shown: Scene, start: Ground, growth_ms: F64, ...canvas) {
  var pen: Pen? = none
  var before = start
  var after = start
  var progress = 1.0

  task paint {
    restart on shown, @pen is none

    surface = @pen else return
    if shown.ground() != @after {
      (@before, @after) = (@after, shown.ground())
      @progress = if prefers_stillness() { 1.0 } else { 0.0 }
    }

    shown.draw(surface, @before, @progress)
    var last_frame = await Window.next_frame()
    while @progress < 1.0 {
      now = await Window.next_frame()
      @progress = min(1.0, @progress + (now - last_frame) / growth_ms)
      last_frame = now
      shown.draw(surface, @before, @progress)
    }
  }

  <canvas on.mount={@pen = element.get_context("2d")} ...></canvas>
}

pub view PlantIcon(plant: Cell) {
  <canvas
    class="plant-icon"
    key={plant}
    width="96"
    height="96"
    aria-hidden="true"
    on.mount={paint_icon(element, plant)}
  ></canvas>
}

fn paint_icon(canvas: HTMLCanvasElement, plant: Cell) {
  pen = canvas.get_context("2d") else return
  brush.start_picture(pen, 90.0)
  if plant == :bare {
    brush.fill(pen, "#554c47", "M45 13L73 29V61L45 77L17 61V29Z")
  }

  plants.draw(pen, plant, Point { x: 45.0, y: 45.0 }, 100.0)
}
