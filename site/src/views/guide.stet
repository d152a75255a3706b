// How to play.
import widgets/dialog
import widgets/shortcuts
import ../keys
import ../rules/situation { plants, situation_count }
import ./pictures { PlantIcon }

pub view Guide(on.close) {
  <dialog.Dialog aria-label="Guide" class="guide" on.close={on.close()}>
    <h2 tabindex="-1" autofocus>"Three plants come back after the fire"</h2>
    <div class="species">
      for i, plant in plants key i {
        <b class="{plant.name}"><PlantIcon plant={plant}/>" {plant.title}"</b>
      }
    </div>
    <p>
      "Each season, all cells change together. What a cell does depends only on what it holds, and on "
      "how many of each plant are among its six neighbors. The ground beyond the edge is bare."
    </p>
    <ol>
      <li>
        <b>"Plant a trial, and advance one season. "</b>
        "A cell and its neighbor counts make a situation. Pack in as many new ones (✦) as you can."
      </li>
      <li>
        <b>"Write rule cards "</b>
        "until no cell has a question mark. The field notes list all that you've seen."
      </li>
      <li>
        <b>"Submit your theory. "</b>
        "It's judged in all {situation_count} situations, however you've worded it, and grown beside the truth."
      </li>
    </ol>
    <p>
      "Until a burn is solved, a trial, a clue or a wrong theory costs a move. A theory is free if it's "
      "right, or if it does the same as one that you've already submitted there, however it's worded. "
      "Finish within par for three stars."
    </p>
    <p>
      "To invent laws of your own, open the workshop with “Make a burn”, in the list of burns. It gives "
      "you a link to send to a friend."
    </p>
    <p>
      "While you're on a burn that you've solved, the list also offers “Start a draft from this burn”. "
      "That copies its name and laws into the workshop for you to vary, and asks before it replaces a "
      "draft with work in it. It costs no move, and the burn stays as it is."
    </p>
    <details>
      <summary>"Keys"</summary>
      <p>"On the plot, the arrow keys choose a cell and Space plants it."</p>
      <shortcuts.Sheet commands={keys.commands}/>
    </details>
    <footer><button class="primary" on.click={on.close()}>"Got it"</button></footer>
  </dialog.Dialog>
}
