// The player's theory, with its clues and its price.
import icons { Icon }
import ../notebook
import ../rules/evidence
import ../rules/situation { situation_count }
import ../rules/study { Price }
import ../rules/wording { amount }
import ../screens
import ./card_stack { CardStack, new_card }

// This goes by the time, since not every browser counts a double tap's clicks.
const double_press_ms = 600.0
var clue_pressed_at: F64? = none

fn take_clue(event: PointerEvent) {
  is_repeat = @clue_pressed_at is some(last) and event.time_stamp - last < double_press_ms
  @clue_pressed_at = event.time_stamp
  if is_repeat { return }
  notebook.take_clue()
  Window.scroll_into_view("clues")
}

fn submit() {
  notebook.submit_theory()
  screens.show_tab(:hillside)
  Window.focus("verdict")
}

pub view TheoryPanel() {
  live can_submit = notebook.theory.can_be_submitted()
  live is_solved = notebook.progress.solved_in is not none

  <aside aria-label="Your theory" tabindex="-1">
    <header>
      <h2>"Your theory"</h2>
      <button
        class="ghost"
        data-tip={if @is_solved { "Free, now that this burn is solved" } else { "Costs a move" }}
        disabled={notebook.progress.clues >= notebook.burn.laws.cards.size}
        on.click={take_clue(event)}
      >
        <Icon name={icons.lightbulb}/>"Clue"
      </button>
      <button
        on.click={new_card(
          :theory(notebook.place),
          evidence.blank_card(notebook.theory, notebook.findings),
        )}
      >
        <Icon name={icons.plus}/>"New card"
      </button>
    </header>
    <div class="deck">
      <Clues/>
      if notebook.theory.cards.is_empty() {
        <FirstSteps/>
      } else {
        <CardStack stack={:theory(notebook.place)}/>
      }
    </div>
    <Fit/>
    <button
      class.primary={@can_submit and notebook.unexplained.is_empty()}
      disabled={not @can_submit}
      aria-describedby={if @can_submit { "price" }}
      on.click={submit()}
    >
      <Icon name={icons.mountain}/>"Submit and grow the hillside"
    </button>
    if @can_submit {
      <small id="price" class="muted">
        {price_tag(notebook.progress.price_of(notebook.theory))}
      </small>
    }
  </aside>
}

table price_tag(price: Price) -> Str {
  :move_if_wrong  => "Costs a move if it's wrong"
  :free_as_repeat => "Free, since you've submitted this before"
  :free_as_solved => "Free, now that this burn is solved"
}

view FirstSteps() {
  <ol class="steps">
    <li>
      <b>"Plant a trial"</b>
      "Click or drag on the plot, and advance one season to see what spreads, waits or dies."
    </li>
    <li>
      <b>"Write rule cards"</b>
      "Each says one thing, such as "
      <q>"Ashfern sprouts beside exactly 2 ferns."</q>
    </li>
    <li>
      <b>"Grow the hillside"</b>"Submit your theory, and watch it grow side by side with the truth."
    </li>
  </ol>
}

view Fit() {
  live total = notebook.findings.size
  live explained = @total - notebook.unexplained.size

  <p id="fit">
    if @total == 0 {
      "Advance a season to get your first findings."
    } else {
      <b class={if @explained == @total { "right" } else { "wrong" }}>
        "Fits {@explained} of your {amount(@total, "finding")}."
      </b>
      " {amount(situation_count - @total, "situation")} untested."
    }
  </p>
}

view Clues() {
  <div id="clues" class="clues" role="log" aria-label="Clues">
    for i, law in notebook.burn.laws.cards key i {
      if i < notebook.progress.clues {
        <p><Icon name={icons.lightbulb}/>" {wording.clue(law)}"</p>
      }
    }
  </div>
}
