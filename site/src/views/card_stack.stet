// A stack of rule cards, to write, reorder and discard.
import icons { Icon }
import extra/sortable { Sortable }
import widgets/toasts
import ../notebook { Stack }
import ../rules/cards { Card }
import ../rules/deck { Entry }
import ../rules/evidence { Standing }
import ../rules/judge
import ../rules/wording { amount }
import ./card_editor { CardEditor }
import ./pictures { PlantIcon }

// The card whose editor is showing. Each stack counts its ids from 1, so an id alone won't do.
var opened: (Stack, Int)? = none

pub fn new_card(stack: Stack, blank: Card) {
  notebook.add_card(stack, blank)
  if notebook.deck_in(stack).entries.last() is some(entry) { open_card(stack, entry.id) }
}

fn open_card(stack: Stack, id: Int) {
  @opened = (stack, id)
  Window.focus("card-{id}")
  Window.scroll_into_view("rule-{id}")
}

fn close_card() { @opened = none }

action discard(stack: Stack, entry: Entry) {
  overlap if running

  discarded = notebook.discard_card(stack, entry.id) else return
  if await toasts.show_with_button("Card discarded", "Undo") {
    notebook.restore_card(stack, discarded)
  }
}

pub view CardStack(stack: Stack) {
  live entries = notebook.deck_in(stack).entries

  <div class="cards">
    <Sortable
      items={@entries}
      id={entry => entry.id}
      name={entry => wording.card(entry.card)}
      label="Rule cards"
      by_handle_only={true}
      on.move={notebook.move_card(stack, value)}
    >
      view row(entry) {
        <RuleCard
          stack={stack}
          entry={entry}
          position={@entries.find_where(it => it.id == entry.id)}
        />
      }
    </Sortable>
    <small class="muted">
      "The highest card that fits a cell decides. If none fits, it waits."
    </small>
  </div>
}

view RuleCard(stack: Stack, entry: Entry, position: Size?) {
  live is_open = @opened == (stack, entry.id)
  live subject = entry.card.change.subject()
  live sentence = wording.card(entry.card)

  fn rewrite(card: Card) {
    notebook.rewrite_card(stack, entry.id, card)
    if card.conditions.size > entry.card.conditions.size {
      Window.scroll_into_view("rule-{entry.id}")
    }
  }

  <div id="rule-{entry.id}" class="rule light {@subject.name}">
    <div class="face">
      <button
        id="card-{entry.id}"
        class="plain sentence"
        aria-expanded={@is_open}
        on.click={if @is_open { close_card() } else { open_card(stack, entry.id) }}
      >
        <span class="emblem"><PlantIcon plant={@subject}/></span>
        <span class="words">{@sentence}</span>
        <Icon name={if @is_open { icons.chevron_up } else { icons.pencil }}/>
      </button>
      <button
        class="ghost icon small"
        aria-label="Discard: {@sentence}"
        on.click={discard(stack, entry)}
      >
        <Icon name={icons.trash_2}/>
      </button>
    </div>
    if position is some(at) {
      if stack == :draft { <Worth position={at}/> } else { <Evidence position={at}/> }
    }
    if @is_open {
      <CardEditor card={entry.card} shows_evidence={stack != :draft} on.rewrite={rewrite(value)}/>
    }
  </div>
}

// How one of a theory's cards stands with the findings.
view Evidence(position: Size) {
  live standing = evidence.standing(notebook.theory, position, notebook.findings)

  <p
    class="standing"
    class.supported={@standing is :supported(_)}
    class.contradicted={@standing is :contradicted(_)}
  >
    {describe(@standing)}
  </p>
}

// Whether one of the draft's cards is fit to be a law.
view Worth(position: Size) {
  if not notebook.draft_laws.cards[position].has_all_counts() {
    <p class="standing">{describe(:missing_count)}</p>
  } else if not judge.is_needed(notebook.draft_laws, position) {
    <p class="standing needless">"Makes no difference"</p>
  }
}

fn describe(standing: Standing) -> Text {
  match standing {
    :missing_count => "Choose a count to finish this card"
    :impossible => "No cell can have these neighbors"
    :overruled => "A higher card always decides first"
    :untested => "No finding tests this yet"
    :supported(count) => "Explains {amount(count, "finding")}"
    :contradicted(count) => "Contradicted by {amount(count, "finding")}"
  }
}
