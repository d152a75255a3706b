// Where the player makes a burn of their own.
import icons { Icon }
import ../notebook
import ../rules/cards { Theory }
import ../rules/evidence
import ../rules/sharing { Flaw, SharedBurn }
import ../screens
import ./card_stack { CardStack, new_card }
import ./hills { DraftHillside }
import ./link_field { LinkField }

pub view Workshop() {
  <button class="ghost back" on.click={screens.show_tab(:plot)}>
    <Icon name={icons.arrow_left}/>"Back to the plot"
  </button>
  <div class="workshop">
    <section class="draft" aria-label="Your draft" tabindex="-1">
      <label>
        "Name"
        <input
          autofocus
          autocomplete="off"
          dir="auto"
          value={notebook.draft_name}
          on.input={notebook.name_draft(value)}
        />
      </label>
      <header>
        <h2>"Your laws"</h2>
        <button on.click={new_card(:draft, evidence.blank_card(notebook.draft_laws, []))}>
          <Icon name={icons.plus}/>"New card"
        </button>
      </header>
      if notebook.draft_laws.cards.is_empty() {
        <p class="first-step">
          "Write a card for each secret law, and watch the hillside to see what it does."
        </p>
      } else {
        <CardStack stack={:draft}/>
      }
    </section>
    <div class="results">
      <Sharing/>
      <DraftHillside laws={notebook.draft_laws}/>
    </div>
  </div>
}

type Readiness = ready(SharedBurn) | flawed(Flaw)

fn readiness_of(name: Str, laws: Theory) -> Readiness {
  :ready(sharing.share(name, laws) catch flaw { return :flawed(flaw) })
}

view Sharing() {
  live readiness = readiness_of(notebook.draft_name, notebook.draft_laws)

  <section class="sharing" aria-label="Sharing">
    <p id="readiness" role="status">
      match @readiness {
        :ready(shared) => {
          <b class="right">"Ready to share"</b>" · par {shared.burn().par()}"
        }
        :flawed(flaw) => <b class="flaw">{flaw.message}</b>
      }
    </p>
    if @readiness is :ready(shared) { <LinkField shared={shared}/> }
  </section>
}
