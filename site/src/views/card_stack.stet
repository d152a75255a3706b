// A stack of rule cards, to write, reorder and discard.
import icons { Icon }
import extra/sortable { Sortable }
import widgets/toasts
import ../notebook
import ../rules/cards { Card }
import ../rules/deck { Entry }
import ../rules/evidence { Standing }
import ../rules/wording { amount }
import ./card_editor { CardEditor }
import ./pictures { PlantIcon }

var open_id: Int? = none

pub fn write_card() {
  notebook.add_card(evidence.blank_card(notebook.theory, notebook.findings))
  if notebook.entries.last() is some(entry) { open_card(entry.id) }
}

fn open_card(id: Int) {
  @open_id = id
  Window.focus("card-{id}")
  Window.scroll_into_view("rule-{id}")
}

action discard(entry: Entry) {
  overlap if running

  place = notebook.place
  discarded = notebook.discard_card(entry.id) else return
  if await toasts.show_with_button("Card discarded", "Undo") {
    notebook.restore_card(place, discarded)
  }
}

pub view CardStack() {
  <div class="cards">
    <Sortable
      items={notebook.entries}
      id={entry => entry.id}
      name={entry => wording.card(entry.card)}
      label="Rule cards"
      by_handle_only={true}
      on.move={notebook.move_card(value)}
    >
      view row(entry) { <RuleCard entry={entry}/> }
    </Sortable>
    <small class="muted">
      "The highest card that fits a cell decides. If none fits, it waits."
    </small>
  </div>
}

view RuleCard(entry: Entry) {
  live is_open = @open_id == entry.id
  live subject = entry.card.change.subject()
  live sentence = wording.card(entry.card)
  live position = notebook.entries.find_where(it => it.id == entry.id)
  live standing = @position.map(at => evidence.standing(notebook.theory, at, notebook.findings))

  fn rewrite(card: Card) {
    notebook.rewrite_card(entry.id, card)
    if card.conditions.size > entry.card.conditions.size {
      Window.scroll_into_view("rule-{entry.id}")
    }
  }

  <div id="rule-{entry.id}" class="rule light {@subject.name}">
    <div class="face">
      <button
        id="card-{entry.id}"
        class="plain sentence"
        aria-expanded={@is_open}
        on.click={if @is_open { @open_id = none } else { open_card(entry.id) }}
      >
        <span class="emblem"><PlantIcon plant={@subject}/></span>
        <span class="words">{@sentence}</span>
        <Icon name={if @is_open { icons.chevron_up } else { icons.pencil }}/>
      </button>
      <button class="ghost icon small" aria-label="Discard: {@sentence}" on.click={discard(entry)}>
        <Icon name={icons.trash_2}/>
      </button>
    </div>
    if @standing is some(standing) {
      <p
        class="standing"
        class.supported={standing is :supported(_)}
        class.contradicted={standing is :contradicted(_)}
      >
        {describe(standing)}
      </p>
    }
    if @is_open {
      <CardEditor card={entry.card} on.rewrite={rewrite(value)}/>
    }
  </div>
}

fn describe(standing: Standing) -> Text {
  match standing {
    :unfinished => "Choose a count to finish this card"
    :impossible => "No cell can have these neighbors"
    :overruled => "A higher card always decides first"
    :untested => "No finding tests this yet"
    :supported(count) => "Explains {amount(count, "finding")}"
    :contradicted(count) => "Contradicted by {amount(count, "finding")}"
  }
}
