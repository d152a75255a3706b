// The dialog for choosing a burn.
import icons { Icon }
import widgets/dialog
import widgets/toasts
import ../notebook
import ../rules/burns { BurnNumber, charted, last_burn }
import ../rules/link
import ../rules/saved_work { Place }
import ../rules/sharing { SharedBurn }
import ../rules/wording { amount }
import ../screens
import ./link_field { LinkField }
import ./stars { Stars }

// In the workshop, the player isn't on any burn.
live current: Place? = if screens.current == :workshop { none } else { notebook.place }

// Returns false if the player would rather keep the draft that they have.
fn copy_to_draft(place: Place, name: Text) -> Bool {
  notebook.start_draft(place, may_replace: false) catch :draft_has_work {
    question = "Replace your draft?"
    detail = "Its name and cards will be erased, and those of {name} put in their place."
    agreed = await dialog.confirm(question, detail: detail, accept: "Replace", is_destructive: true)
    if not agreed { return false }
    notebook.start_draft(place, may_replace: true)
  }

  true
}

pub view BurnList(on.close) {
  // There's one more wild burn to go on to, until they run out.
  live last: BurnNumber = min(max(charted.size, notebook.furthest_burn) + 1, last_burn)

  fn visit(place: Place) {
    screens.visit_burn(place)
    on.close()
  }

  fn make_burn() {
    screens.show_workshop()
    on.close()
  }

  action start_draft() {
    skip if running

    is_started = await copy_to_draft(notebook.place, notebook.burn.name) catch _ {
      toasts.show("That burn is no longer solved, so your draft was kept.", kind: :warning)
      return
    }

    if is_started {
      screens.show_workshop()
      await on.close()
    }
  }

  action start_over() {
    skip if running

    (place, question) = (notebook.place, "Start {notebook.burn.name} over?")
    detail = "Its trials, cards, clues and score will be erased."
    if await dialog.confirm(question, detail: detail, accept: "Erase", is_destructive: true) {
      notebook.start_over(place)
      screens.show_tab(:plot)
      await on.close()
    }
  }

  action remove(shared: SharedBurn) {
    skip if running

    question = "Remove {shared.name}?"
    detail = "Its trials, cards, clues and score will be erased. Only its link can open it again."
    if await dialog.confirm(question, detail: detail, accept: "Remove", is_destructive: true) {
      notebook.remove_burn(shared)
      screens.show_tab(:plot)
      await on.close()
    }
  }

  <dialog.Dialog aria-label="Burns" on.close={on.close()}>
    <header>
      <h2>"Every burn has its own laws"</h2>
      <button on.click={make_burn()}><Icon name={icons.hammer}/>"Make a burn"</button>
    </header>
    if not notebook.shared_burns.is_empty() {
      <h3>"Shared burns"</h3>
      <ul>
        for shared in notebook.shared_burns key link.code_for(shared) {
          <li>
            <Choice place={:shared(shared)} on.choose={visit(:shared(shared))}/>
            if @current == Place.shared(shared) {
              <div class="offers">
                <LinkField shared={shared}/>
                <button class="ghost" on.click={remove(shared)}>"Remove this burn"</button>
              </div>
            }
          </li>
        }
      </ul>
      <h3>"Numbered burns"</h3>
    }
    <ol>
      for number in 1..=@last {
        <li><Choice place={:numbered(number)} on.choose={visit(:numbered(number))}/></li>
      }
    </ol>
    <footer>
      if @current is not none {
        if notebook.progress.solved_in is not none {
          <button class="whole-line" on.click={start_draft()}>
            "Start a draft from this burn"
          </button>
        }
        <button class="ghost" on.click={start_over()}>"Start this burn over"</button>
      }
      <button on.click={on.close()}>"Close"</button>
    </footer>
  </dialog.Dialog>
}

view Choice(place: Place, on.choose) {
  live progress = notebook.progress_at(place)

  <button class="plain burn" aria-current={if place == @current { "true" }} on.click={on.choose()}>
    match place {
      :numbered(number) => {
        <span class="ordinal">"{number}"</span>
        <b>{burns.name_of(number)}</b>
      }
      :shared(shared) => {
        <span class="ordinal"><Icon name={icons.link}/></span>
        <b><bdi>{shared.name}</bdi></b>
      }
    }
    <span class="score muted">
      if @progress.solved_in is some(moves) {
        "Solved in {amount(moves, "move")} "
        if notebook.par_at(place) is some(par) { <Stars count={burns.stars_for(moves, par)}/> }
      } else if @progress.moves() > 0 {
        "{amount(@progress.moves(), "move")} so far"
      }
    </span>
  </button>
}
