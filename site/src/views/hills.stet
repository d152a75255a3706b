// The submitted theory and the truth, growing side by side, and the workshop's one hillside.
import icons { Icon }
import ../notebook
import ../paint/hill { Hill }
import ../rules/cards { Theory }
import ../rules/hillside { Hillsides, hill_columns, hill_rows }
import ../screens
import ./pictures { HillPicture, prefers_stillness }
import ./verdict { Verdict }

const first_seed = 1
const usual_speed = 3

pub view HillsideScreen() {
  <div class="screen">
    if notebook.progress.last_judged is some(judged) {
      <Verdict judged={judged}/>
      <Race theory={judged} truth={notebook.burn.laws}/>
    } else {
      <div class="waiting">
        <h2>"Two hillsides, sown alike"</h2>
        <p>
          "Submit a theory, and one will grow by your cards while the other grows by the truth."
        </p>
        <button on.click={screens.show_tab(:plot)}>
          <Icon name={icons.arrow_left}/>"Back to the plot"
        </button>
      </div>
      sown = Hill { ground: hillside.sow(first_seed) }
      <Pair by_theory={sown} by_truth={sown}/>
    }
  </div>
}

view Race(theory: Theory, truth: Theory) {
  var seed = first_seed
  var hills = Hillsides(theory, truth, first_seed)
  var seasons_a_second = usual_speed
  var marks_differences = true
  live differences = @hills.by_theory.differences(@hills.by_truth)

  fn start_over() { @hills = Hillsides(theory, truth, @seed) }

  task follow_sowing {
    restart on theory, truth, @seed

    start_over()
  }

  <Pair
    by_theory={Hill {
      ground: @hills.by_theory,
      marked: if @marks_differences { @differences } else { [] },
    }}
    by_truth={Hill { ground: @hills.by_truth }}
    growth_ms={growth_ms_at(@seasons_a_second)}
  />
  <Controls
    seasons_a_second={edit @seasons_a_second}
    on.advance={@hills.advance()}
    on.rewind={start_over()}
    on.sow={@seed += 1}
  >
    <label>
      <input type="checkbox" role="switch" checked={edit @marks_differences}/>"Mark differences"
    </label>
    <p id="race">
      "Season {@hills.season} · "
      <b class={if @differences.is_empty() { "right" } else { "wrong" }}>
        "different in {@differences.size.with_commas()} of {(hill_columns * hill_rows).with_commas()} cells"
      </b>
    </p>
  </Controls>
}

pub view DraftHillside(laws: Theory) {
  var seed = first_seed
  var ground = hillside.sow(first_seed)
  var season = 0
  var seasons_a_second = usual_speed

  fn start_over() { (@ground, @season) = (hillside.sow(@seed), 0) }

  fn advance() {
    (@ground, @season) = (@ground.next_season(laws), @season + 1)
  }

  task follow_sowing {
    restart on laws, @seed

    start_over()
  }

  <HillPicture
    shown={Hill { ground: @ground }}
    growth_ms={growth_ms_at(@seasons_a_second)}
    id="by-draft"
    class="hill"
    role="img"
    aria-label="A hillside that grows by your cards"
  />
  <Controls
    seasons_a_second={edit @seasons_a_second}
    on.advance={advance()}
    on.rewind={start_over()}
    on.sow={@seed += 1}
  >
    <p id="season">"Season {@season}"</p>
  </Controls>
}

fn growth_ms_at(seasons_a_second: Int) -> F64 { 750.0 / F64(seasons_a_second) }

view Controls(edit seasons_a_second: Int, children: view(), on.advance, on.rewind, on.sow) {
  var is_playing = not prefers_stillness()

  task play {
    run while @is_playing

    loop {
      await sleep(1s / @seasons_a_second)

      // A hidden tab has no frames, so this holds the seasons until someone is watching.
      _ = await Window.next_frame()
      on.advance()
    }
  }

  <div class="controls">
    <button class="play" on.click={@is_playing = not @is_playing}>
      if @is_playing { <Icon name={icons.pause}/>"Pause" } else { <Icon name={icons.play}/>"Play" }
    </button>
    <button
      class="ghost"
      on.click={
        @is_playing = false
        on.advance()
      }
    >
      <Icon name={icons.step_forward}/>"Step"
    </button>
    <button class="ghost" on.click={on.rewind()}><Icon name={icons.rotate_ccw}/>"Rewind"</button>
    <button class="ghost" on.click={on.sow()}><Icon name={icons.sprout}/>"Sow afresh"</button>
    <label>"Speed" <input type="range" min="1" max="8" value={edit @seasons_a_second}/></label>
    children()
  </div>
}

view Pair(by_theory: Hill, by_truth: Hill, growth_ms: F64 = 250.0) {
  <div class="pair">
    <figure>
      <figcaption>"Your theory"</figcaption>
      <HillPicture
        shown={by_theory}
        growth_ms={growth_ms}
        id="by-theory"
        class="hill"
        role="img"
        aria-label="A hillside that grows by your theory"
      />
    </figure>
    <figure>
      <figcaption>"The truth"</figcaption>
      <HillPicture
        shown={by_truth}
        growth_ms={growth_ms}
        id="by-truth"
        class="hill"
        role="img"
        aria-label="A hillside that grows by the true laws"
      />
    </figure>
  </div>
}
