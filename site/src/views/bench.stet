// The test plot and its tools.
import icons { Icon }
import ../notebook
import ../paint/bed { Bed }
import ../paint/hexes
import ../rules/situation { Cell, plants }
import ../rules/study { bare_plot }
import ../trowel
import ./pictures { BedPicture, PlantIcon }

pub view Bench() {
  <div class="bench">
    <Tools/>
    <div class="plots"><Planting/></div>
  </div>
}

view Tools() {
  <div class="tools">
    <div class="seedlings" role="group" aria-label="What to plant">
      for i, plant in plants key i {
        <Seedling cell={plant} shortcut={i + 1}><PlantIcon plant={plant}/>{plant.title}</Seedling>
      }
      <Seedling cell={:bare} shortcut={4}><Icon name={icons.shovel}/>"Dig up"</Seedling>
    </div>
    <div>
      <button
        class="ghost icon"
        aria-label="Undo planting"
        data-tip="Undo planting"
        disabled={not notebook.can_undo}
        on.click={notebook.undo_planting()}
      >
        <Icon name={icons.undo_2}/>
      </button>
      <button
        class="ghost icon"
        aria-label="Redo planting"
        data-tip="Redo planting"
        disabled={not notebook.can_redo}
        on.click={notebook.redo_planting()}
      >
        <Icon name={icons.redo_2}/>
      </button>
      <button
        class="ghost"
        disabled={notebook.planting == bare_plot}
        on.click={notebook.replant(bare_plot)}
      >
        "Clear plot"
      </button>
    </div>
  </div>
}

view Seedling(cell: Cell, shortcut: Int, children: view()) {
  <button
    class="seedling {cell.name}"
    aria-pressed={trowel.seedling == cell}
    data-tip="Key {shortcut}"
    on.click={trowel.choose(cell)}
  >
    children()
  </button>
}

view Planting() {
  <figure>
    <figcaption><h2>"Your planting"</h2></figcaption>
    <BedPicture
      shown={Bed { layout: hexes.plot, ground: notebook.planting, cursor: trowel.cursor }}
      start={bare_plot}
      id="planting"
      class="plot"
      tabindex="0"
      role="application"
      aria-label="Your planting. The arrow keys choose a cell, and Space plants it."
      on.pointerdown={trowel.press(event)}
      on.pointermove={trowel.drag(event)}
      on.pointerup={trowel.lift(event)}
      on.pointercancel={trowel.lift(event)}
      on.pointerleave={trowel.leave(event)}
      on.keydown={trowel.move_cursor(event)}
      on.keydown.space.prevent={trowel.plant_at_cursor()}
    />
  </figure>
}
