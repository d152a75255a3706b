// The player's theory, as a stack of cards.
import icons { Icon }
import extra/sortable { Sortable }
import widgets/toasts
import ../notebook
import ../rules/cards { Card }
import ../rules/deck { Entry }
import ../rules/evidence { Standing }
import ../rules/situation { situation_count }
import ../rules/study { Price }
import ../rules/wording { amount }
import ../screens
import ./card_editor { CardEditor }
import ./pictures { PlantIcon }

var open_id: Int? = none

fn write_card() {
  notebook.add_card(evidence.blank_card(notebook.theory, notebook.findings))
  if notebook.entries.last() is some(entry) { open_card(entry.id) }
}

fn open_card(id: Int) {
  @open_id = id
  Window.focus("card-{id}")
  Window.scroll_into_view("rule-{id}")
}

fn take_clue() {
  notebook.take_clue()
  Window.scroll_into_view("clues")
}

action discard(entry: Entry) {
  overlap if running

  place = notebook.place
  discarded = notebook.discard_card(entry.id) else return
  if await toasts.show_with_button("Card discarded", "Undo") {
    notebook.restore_card(place, discarded)
  }
}

fn submit() {
  notebook.submit_theory()
  screens.show(:hillside)
  Window.focus("verdict")
}

pub view TheoryPanel() {
  live can_submit = notebook.theory.can_be_submitted()
  live is_solved = notebook.progress.solved_in is not none

  <aside aria-label="Your theory" tabindex="-1">
    <header>
      <h2>"Your theory"</h2>
      <button
        class="ghost"
        data-tip={if @is_solved { "Free, now that this burn is solved" } else { "Costs a move" }}
        disabled={notebook.progress.clues >= notebook.burn.laws.cards.size}
        on.click={take_clue()}
      >
        <Icon name={icons.lightbulb}/>"Clue"
      </button>
      <button on.click={write_card()}>
        <Icon name={icons.plus}/>"New card"
      </button>
    </header>
    <div class="deck">
      <Clues/>
      if notebook.entries.is_empty() {
        <FirstSteps/>
      } else {
        <Sortable
          items={notebook.entries}
          id={entry => entry.id}
          name={entry => wording.card(entry.card)}
          label="Rule cards"
          by_handle_only={true}
          on.move={notebook.move_card(value)}
        >
          view row(entry) { <RuleCard entry={entry}/> }
        </Sortable>
        <small class="muted">
          "The highest card that fits a cell decides. If none fits, it waits."
        </small>
      }
    </div>
    <Fit/>
    <button
      class.primary={@can_submit and notebook.unexplained.is_empty()}
      disabled={not @can_submit}
      aria-describedby={if @can_submit { "price" }}
      on.click={submit()}
    >
      <Icon name={icons.mountain}/>"Submit and grow the hillside"
    </button>
    if @can_submit {
      <small id="price" class="muted">
        {price_tag(notebook.progress.price_of(notebook.theory))}
      </small>
    }
  </aside>
}

table price_tag(price: Price) -> Str {
  :move_if_wrong  => "Costs a move if it's wrong"
  :free_as_repeat => "Free, since you've submitted this before"
  :free_as_solved => "Free, now that this burn is solved"
}

view FirstSteps() {
  <ol class="steps">
    <li>
      <b>"Plant a trial"</b>
      "Click or drag on the plot, and advance one season to see what spreads, waits or dies."
    </li>
    <li>
      <b>"Write rule cards"</b>
      "Each says one thing, such as "
      <q>"Ashfern sprouts beside exactly 2 ferns."</q>
    </li>
    <li>
      <b>"Grow the hillside"</b>"Submit your theory, and watch it grow side by side with the truth."
    </li>
  </ol>
}

view RuleCard(entry: Entry) {
  live is_open = @open_id == entry.id
  live subject = entry.card.change.subject()
  live sentence = wording.card(entry.card)
  live position = notebook.entries.find_where(it => it.id == entry.id)
  live standing = @position.map(at => evidence.standing(notebook.theory, at, notebook.findings))

  fn rewrite(card: Card) {
    notebook.rewrite_card(entry.id, card)
    if card.conditions.size > entry.card.conditions.size {
      Window.scroll_into_view("rule-{entry.id}")
    }
  }

  <div id="rule-{entry.id}" class="rule light {@subject.name}">
    <div class="face">
      <button
        id="card-{entry.id}"
        class="plain sentence"
        aria-expanded={@is_open}
        on.click={if @is_open { @open_id = none } else { open_card(entry.id) }}
      >
        <span class="emblem"><PlantIcon plant={@subject}/></span>
        <span class="words">{@sentence}</span>
        <Icon name={if @is_open { icons.chevron_up } else { icons.pencil }}/>
      </button>
      <button class="ghost icon small" aria-label="Discard: {@sentence}" on.click={discard(entry)}>
        <Icon name={icons.trash_2}/>
      </button>
    </div>
    if @standing is some(standing) {
      <p
        class="standing"
        class.supported={standing is :supported(_)}
        class.contradicted={standing is :contradicted(_)}
      >
        {describe(standing)}
      </p>
    }
    if @is_open {
      <CardEditor card={entry.card} on.rewrite={rewrite(value)}/>
    }
  </div>
}

fn describe(standing: Standing) -> Text {
  match standing {
    :unfinished => "Choose a count to finish this card"
    :impossible => "No cell can have these neighbors"
    :overruled => "A higher card always decides first"
    :untested => "No finding tests this yet"
    :supported(count) => "Explains {amount(count, "finding")}"
    :contradicted(count) => "Contradicted by {amount(count, "finding")}"
  }
}

view Fit() {
  live total = notebook.findings.size
  live explained = @total - notebook.unexplained.size

  <p id="fit">
    if @total == 0 {
      "Advance a season to get your first findings."
    } else {
      <b class={if @explained == @total { "right" } else { "wrong" }}>
        "Fits {@explained} of your {amount(@total, "finding")}."
      </b>
      " {amount(situation_count - @total, "situation")} untested."
    }
  </p>
}

view Clues() {
  <div id="clues" class="clues" role="log" aria-label="Clues">
    for i, law in notebook.burn.laws.cards key i {
      if i < notebook.progress.clues {
        <p><Icon name={icons.lightbulb}/>" {wording.clue(law)}"</p>
      }
    }
  </div>
}
