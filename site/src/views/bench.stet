// The test plot and its tools.
import browser
import icons { Icon }
import ../notebook
import ../paint/bed { Bed }
import ../paint/hexes
import ../rules/situation { Cell, plants }
import ../rules/study { bare_plot }
import ../rules/wording { amount }
import ../trowel
import ./pictures { BedPicture, PlantIcon }

live fresh = study.fresh_spots(notebook.planting, notebook.seen)

pub view Bench() {
  <div class="bench">
    <Tools/>
    <div class="plots"><Planting/><Outcome/></div>
    <Reading/>
    <div class="actions"><Trials/><Advance/></div>
  </div>
}

view Tools() {
  <div class="tools">
    <div class="seedlings" role="group" aria-label="What to plant">
      for i, plant in plants key i {
        <Seedling cell={plant} shortcut={i + 1}><PlantIcon plant={plant}/>{plant.title}</Seedling>
      }
      <Seedling cell={:bare} shortcut={4}><Icon name={icons.shovel}/>"Dig up"</Seedling>
    </div>
    <div>
      <button
        class="ghost icon"
        aria-label="Undo planting"
        data-tip="Undo planting"
        disabled={not notebook.can_undo}
        on.click={notebook.undo_planting()}
      >
        <Icon name={icons.undo_2}/>
      </button>
      <button
        class="ghost icon"
        aria-label="Redo planting"
        data-tip="Redo planting"
        disabled={not notebook.can_redo}
        on.click={notebook.redo_planting()}
      >
        <Icon name={icons.redo_2}/>
      </button>
      <button
        class="ghost"
        disabled={notebook.planting == bare_plot}
        on.click={notebook.replant(bare_plot)}
      >
        "Clear plot"
      </button>
    </div>
  </div>
}

view Seedling(cell: Cell, shortcut: Int, children: view()) {
  <button
    class="seedling {cell.name}"
    aria-pressed={trowel.seedling == cell}
    data-tip="Key {shortcut}"
    on.click={trowel.choose(cell)}
  >
    children()
  </button>
}

fn focus_plot() {
  if document.get_element_by_id("planting") is some(plot) {
    plot.focus(prevent_scroll: true, focus_visible: false)
  }
}

view Planting() {
  live situation_count = study.situations_in(notebook.planting).size

  <figure>
    <figcaption>
      <h2>"Your planting"</h2>
      <span id="packing">
        "{amount(@situation_count, "situation")} · "<b class="fresh">"✦ {@fresh.size} new"</b>
      </span>
    </figcaption>
    <BedPicture
      shown={Bed {
        layout: hexes.plot,
        ground: notebook.planting,
        cursor: trowel.cursor,
        fresh: @fresh,
      }}
      start={bare_plot}
      id="planting"
      class="plot"
      tabindex="0"
      role="application"
      aria-label="Your planting. The arrow keys choose a cell, and Space plants it."
      on.pointerdown={trowel.press(event)}
      on.pointermove={trowel.drag(event)}
      on.pointerup={trowel.lift(event)}
      on.pointercancel={trowel.lift(event)}
      on.pointerleave={trowel.leave(event)}
      // A tap would end in a click on whatever is under the finger by then, so it's given none.
      // That click is also what would have focused the plot.
      on.touchend.prevent={focus_plot()}
      on.keydown={trowel.move_cursor(event)}
      on.keydown.space.prevent={trowel.plant_at_cursor()}
    />
  </figure>
}

view Outcome() {
  live is_known = notebook.grown is not none
  live forecast = notebook.planting.next_season(notebook.theory)
  live later = notebook.grown else @forecast
  live changed = @later.differences(notebook.planting)
  live puzzling = @later.differences(@forecast)

  <figure class.forecast={not @is_known}>
    <figcaption>
      <h2>"One season later"</h2>
      <span id="summary">
        if @is_known {
          "{amount(@changed.size, "change")} · "
          if @puzzling.is_empty() {
            <b class="right">"all explained"</b>
          } else {
            <b class="wrong">"{@puzzling.size} unexplained"</b>
          }
        } else {
          "Your theory's forecast"
        }
      </span>
    </figcaption>
    <BedPicture
      shown={Bed {
        layout: hexes.plot,
        ground: @later,
        cursor: trowel.cursor,
        changed: @changed,
        puzzling: @puzzling,
      }}
      start={notebook.planting}
      growth_ms={if @is_known { 1400.0 } else { 300.0 }}
      id="outcome"
      class="plot"
      role="img"
      aria-label="The plot one season later"
      on.pointerdown={trowel.inspect(event)}
      on.pointermove={trowel.inspect(event)}
      on.pointerleave={trowel.leave(event)}
    />
  </figure>
}

// The cell under the cursor, in words.
view Reading() {
  <p id="reading" role="status">
    if trowel.cursor is some(spot) {
      here = notebook.planting.situation_at(spot)
      "{wording.setting(here)} → "
      found = notebook.findings.first_where(it => it.situation == here)?.outcome
      expected = notebook.theory.outcome(here)
      if found is some(outcome) {
        <b>"{wording.fate(here.center, outcome)}."</b>
      } else {
        <b class="fresh">"Not tested yet."</b>
      }
      if found != expected {
        <span class.wrong={found is not none}>
          " Your theory: {wording.fate(here.center, expected)}."
        </span>
      }
    } else if notebook.grown is none {
      "A cell's fate depends on how many of each plant touch it. Each ✦ is a situation that you haven't tested, so pack in as many as you can."
    } else if notebook.unexplained.is_empty() {
      "Your theory fits all that you've seen. Change the planting to test it somewhere new, or submit it."
    } else {
      "Point at a cell to read what happened there. Then write a rule card, or change the planting for another trial."
    }
  </p>
}

view Trials() {
  <div class="trials" role="group" aria-label="Earlier trials">
    <span class="muted">
      if notebook.progress.trials.is_empty() { "No trials yet" } else { "Trials" }
    </span>
    for i, trial in notebook.progress.trials key i {
      <button
        class="small"
        aria-label="Trial {i + 1}"
        aria-pressed={trial == notebook.planting}
        on.click={notebook.replant(trial)}
      >
        "{i + 1}"
      </button>
    }
  </div>
}

view Advance() {
  <div class="row">
    if notebook.grown is some(grown) and grown != notebook.planting {
      <button on.click={notebook.replant(grown)}>
        <Icon name={icons.arrow_left}/>"Plant what grew"
      </button>
    }
    <button
      class="primary"
      disabled={notebook.grown is not none}
      on.click={notebook.advance_season()}
    >
      <Icon name={icons.cloud_sun_rain}/>"Advance one season"
    </button>
  </div>
}
