// The dialog for choosing a burn.
import widgets/dialog
import ../notebook
import ../rules/burns { BurnNumber, charted, last_burn }
import ../rules/wording { amount }
import ../screens
import ./stars { Stars }

pub view BurnList(on.close) {
  // There's one more wild burn to go on to, until they run out.
  live last: BurnNumber = min(max(charted.size, notebook.furthest_burn) + 1, last_burn)

  fn visit(number: BurnNumber) {
    screens.visit_burn(number)
    on.close()
  }

  action start_over() {
    skip if running

    (number, question) = (notebook.burn_number, "Start {notebook.burn.name} over?")
    detail = "Its trials, cards, clues and score will be erased."
    if await dialog.confirm(question, detail: detail, accept: "Erase", is_destructive: true) {
      notebook.start_over(number)
      screens.show(:plot)
      await on.close()
    }
  }

  <dialog.Dialog aria-label="Burns" on.close={on.close()}>
    <h2>"Every burn has its own laws"</h2>
    <ol>
      for number in 1..=@last {
        <li><Choice number={number} on.choose={visit(number)}/></li>
      }
    </ol>
    <footer>
      <button class="ghost" on.click={start_over()}>"Start this burn over"</button>
      <button on.click={on.close()}>"Close"</button>
    </footer>
  </dialog.Dialog>
}

view Choice(number: BurnNumber, on.choose) {
  live progress = notebook.progress_at(number)

  <button
    class="plain burn"
    aria-current={if number == notebook.burn_number { "true" }}
    on.click={on.choose()}
  >
    <span class="ordinal">"{number}"</span>
    <b>{burns.name_of(number)}</b>
    <span class="score muted">
      if @progress.solved_in is some(moves) {
        "Solved in {amount(moves, "move")} "
        if notebook.par_at(number) is some(par) { <Stars count={burns.stars_for(moves, par)}/> }
      } else if @progress.moves() > 0 {
        "{amount(@progress.moves(), "move")} so far"
      }
    </span>
  </button>
}
