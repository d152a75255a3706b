// The title, and the burn that's being studied.
import icons { Icon }
import ../notebook
import ../rules/wording { amount }
import ./burn_list { BurnList }

pub view Masthead() {
  var is_choosing = false

  <header>
    <div class="bar">
      <div class="titles">
        <h1>"What Grows After Fire"</h1>
        <p id="story"><b>"{notebook.burn.name}."</b>" {notebook.burn.story}"</p>
      </div>
      <button on.click={@is_choosing = true}><Icon name={icons.map}/>"Burns"</button>
    </div>
  </header>
  if @is_choosing { <BurnList on.close={@is_choosing = false}/> }
}

pub view Scoreline() {
  <p id="scoreline">
    <b>
      if notebook.progress.solved_in is none {
        "Find {amount(notebook.burn.laws.cards.size, "secret law")}"
      } else {
        "Solved"
      }
    </b>
    " · {amount(notebook.progress.moves(), "move")} · par {notebook.burn.par()}"
  </p>
}
