// The title, and the burn that's being studied.
import browser
import icons { Icon }
import ../notebook
import ../paint/banner
import ../rules/wording { amount }
import ../screens
import ./burn_list { BurnList }
import ./guide { Guide }

pub view Masthead() {
  var is_choosing = false
  var is_reading = false

  <header>
    <Banner/>
    <div class="bar">
      <div class="titles">
        <h1>"What Grows After Fire"</h1>
        <p id="story">
          if screens.current == :workshop {
            <b>"The workshop."</b>" Invent laws for a friend to work out."
          } else {
            <b><bdi>{notebook.burn.name}</bdi>"."</b>" {notebook.burn.story}"
          }
        </p>
      </div>
      <button on.click={@is_choosing = true}><Icon name={icons.map}/>"Burns"</button>
      <button on.click={@is_reading = true}><Icon name={icons.book_open}/>"How to play"</button>
    </div>
  </header>
  if @is_choosing { <BurnList on.close={@is_choosing = false}/> }
  if @is_reading { <Guide on.close={@is_reading = false}/> }
}

view Banner() {
  <canvas
    key={notebook.burns_solved}
    width={banner.width * 2.0}
    height={banner.height * 2.0}
    aria-hidden="true"
    on.mount={if element.get_context("2d") is some(pen) { banner.draw(pen, notebook.burns_solved) }}
  ></canvas>
}

pub view Scoreline() {
  <p id="scoreline">
    <b>
      if notebook.progress.solved_in is none {
        "Find {amount(notebook.burn.laws.cards.size, "secret law")}"
      } else {
        "Solved"
      }
    </b>
    " · {amount(notebook.progress.moves(), "move")} · par {notebook.burn.par()}"
  </p>
}
