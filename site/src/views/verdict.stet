// What the judge made of the theory that was last submitted.
import icons { Icon }
import ../notebook
import ../paint/bed { Bed }
import ../paint/hexes
import ../rules/burns
import ../rules/cards { Theory }
import ../rules/ground { Ground }
import ../rules/judge
import ../rules/situation { Cell, Situation, situation_count }
import ../rules/wording { amount }
import ../screens
import ./pictures { BedPicture }
import ./stars { Stars }

pub view Verdict(judged: Theory) {
  live mistake = judge.simplest_mistake(judged, notebook.burn.laws)

  <section id="verdict" tabindex="-1" aria-label="Verdict">
    if @mistake is some(mistake) {
      <Refuted judged={judged} mistake={mistake}/>
    } else {
      <Confirmed/>
    }
  </section>
}

view Refuted(judged: Theory, mistake: Situation) {
  live mistake_count = judge.mistakes(judged, notebook.burn.laws).size
  live patch = judge.patch_for(mistake)

  <div class="headline">
    <h2 class="wrong">"Not quite"</h2>
    <p>
      if judged == notebook.theory { "Your theory" } else { "The theory that you last submitted" }
      " goes wrong in {@mistake_count} of the {situation_count} situations. This one is in your field notes."
    </p>
    <button on.click={screens.show_tab(:plot)}>
      <Icon name={icons.arrow_left}/>"Back to the plot"
    </button>
  </div>
  <div class="exhibits">
    <figure>
      <BedPicture
        shown={Bed { layout: hexes.patch, ground: @patch, cursor: judge.patch_center }}
        start={@patch}
        id="patch"
        class="patch"
        aria-hidden="true"
      />
      <figcaption><small>"The middle cell"</small>{wording.setting(mistake)}</figcaption>
    </figure>
    <Fate
      title="By your theory"
      before={mistake.center}
      after={judged.outcome(mistake)}
      id="expected"
    />
    <Fate
      title="In truth"
      before={mistake.center}
      after={notebook.burn.laws.outcome(mistake)}
      id="actual"
    />
  </div>
}

view Fate(title: Str, before: Cell, after: Cell, ...figure) {
  live cell = Ground { rows: [[after]] }

  <figure class="fate" ...>
    <BedPicture
      shown={Bed { layout: hexes.single_cell, ground: @cell }}
      start={@cell}
      class="single"
      aria-hidden="true"
    />
    <figcaption><small>{title}</small>{wording.fate(before, after)}</figcaption>
  </figure>
}

view Confirmed() {
  <div class="headline">
    <h2 class="right">"You've read the land"</h2>
    <p>"Your theory matches the truth in all {situation_count} situations."</p>
    if notebook.progress.solved_in is some(moves) {
      <p id="score">
        <Stars count={burns.stars_for(moves, notebook.burn.par())}/>
        " Solved in {amount(moves, "move")}. Par is {notebook.burn.par()}."
      </p>
    }
    if notebook.place is :numbered(number) {
      if burns.after(number) is some(next) {
        <button class="primary" on.click={screens.visit_burn(:numbered(next))}>
          "Next burn"<Icon name={icons.arrow_right}/>
        </button>
      } else {
        <p>"That was the last burn."</p>
      }
    }
  </div>
  <div class="laws">
    <h3>"The laws of "<bdi>{notebook.burn.name}</bdi></h3>
    <ol>
      for i, law in notebook.burn.laws.cards key i {
        <li class="{law.change.subject().name}">{wording.card(law)}</li>
      }
    </ol>
  </div>
}
