// The submitted theory and the truth, growing side by side, and the workshop's one hillside.
import icons { Icon }
import ../notebook
import ../paint/hill { Hill }
import ../rules/cards { Theory }
import ../rules/hillside { Hillsides, hill_columns, hill_rows }
import ../screens
import ./pictures { HillPicture, prefers_stillness }
import ./verdict { Verdict }

const first_seed = 1
const usual_speed = 3

pub view HillsideScreen() {
  <div class="screen">
    if notebook.progress.last_judged is some(judged) {
      <Verdict judged={judged}/>
      <Race theory={judged} truth={notebook.burn.laws}/>
    } else {
      <div class="waiting">
        <h2>"Two hillsides, sown alike"</h2>
        <p>
          "Submit a theory, and one will grow by your cards while the other grows by the truth."
        </p>
        <button on.click={screens.show_tab(:plot)}>
          <Icon name={icons.arrow_left}/>"Back to the plot"
        </button>
      </div>
      sown = Hill { ground: hillside.sow(first_seed) }
      <Pair by_theory={sown} by_truth={sown}/>
    }
  </div>
}

view Race(theory: Theory, truth: Theory) {
  var hills = Hillsides(theory, truth, first_seed)
  var marks_differences = true
  live differences = @hills.by_theory.differences(@hills.by_truth)
  live seasons = playback(
    [theory, truth],
    on.rewind: @hills = Hillsides(theory, truth, value),
    on.advance: @hills.advance(),
  )

  <Pair
    by_theory={Hill {
      ground: @hills.by_theory,
      marked: if @marks_differences { @differences } else { [] },
    }}
    by_truth={Hill { ground: @hills.by_truth }}
    growth_ms={@seasons.growth_ms}
  />
  <Controls seasons={@seasons}>
    <label>
      <input type="checkbox" role="switch" checked={edit @marks_differences}/>"Mark differences"
    </label>
    <p id="race">
      "Season {@hills.season} · "
      <b class={if @differences.is_empty() { "right" } else { "wrong" }}>
        "different in {@differences.size.with_commas()} of {(hill_columns * hill_rows).with_commas()} cells"
      </b>
    </p>
  </Controls>
}

pub view DraftHillside(laws: Theory) {
  var ground = hillside.sow(first_seed)
  var season = 0
  live seasons = playback(
    [laws],
    on.rewind: (@ground, @season) = (hillside.sow(value), 0),
    on.advance: (@ground, @season) = (@ground.next_season(laws), @season + 1),
  )

  <HillPicture
    shown={Hill { ground: @ground }}
    growth_ms={@seasons.growth_ms}
    id="by-draft"
    class="hill"
    role="img"
    aria-label="A hillside that grows by your cards"
  />
  <Controls seasons={@seasons}><p id="season">"Season {@season}"</p></Controls>
}

// Runs the seasons of whatever grows by these theories, and rewinds it when one of them changes.
// `on.rewind` is given the seed to sow from.
helper playback(theories: List<Theory>, on.rewind: Int, on.advance) {
  var seed = first_seed
  pub var seasons_a_second = usual_speed
  pub var is_playing = not prefers_stillness()
  pub live growth_ms = 750.0 / F64(@seasons_a_second)

  task follow_sowing {
    restart on theories, @seed

    rewind()
  }

  task play {
    run while @is_playing

    loop {
      await sleep(1s / @seasons_a_second)

      // A hidden tab has no frames, so this holds the seasons until someone is watching.
      _ = await Window.next_frame()
      on.advance()
    }
  }

  pub fn play_or_pause() { @is_playing = not @is_playing }

  pub fn step() {
    @is_playing = false
    on.advance()
  }

  pub fn rewind() { on.rewind(@seed) }

  pub fn sow_afresh() { @seed += 1 }

  pub fn set_speed(speed: Int) { @seasons_a_second = speed }
}

view Controls(seasons: playback, children: view()) {
  <div class="controls">
    <button class="play" on.click={seasons.play_or_pause()}>
      if seasons.is_playing {
        <Icon name={icons.pause}/>"Pause"
      } else {
        <Icon name={icons.play}/>"Play"
      }
    </button>
    <button class="ghost" on.click={seasons.step()}><Icon name={icons.step_forward}/>"Step"</button>
    <button class="ghost" on.click={seasons.rewind()}>
      <Icon name={icons.rotate_ccw}/>"Rewind"
    </button>
    <button class="ghost" on.click={seasons.sow_afresh()}>
      <Icon name={icons.sprout}/>"Sow afresh"
    </button>
    <label>
      "Speed"
      <input
        type="range"
        min="1"
        max="8"
        value={seasons.seasons_a_second}
        on.input={seasons.set_speed(value)}
      />
    </label>
    children()
  </div>
}

view Pair(by_theory: Hill, by_truth: Hill, growth_ms: F64 = 250.0) {
  <div class="pair">
    <figure>
      <figcaption>"Your theory"</figcaption>
      <HillPicture
        shown={by_theory}
        growth_ms={growth_ms}
        id="by-theory"
        class="hill"
        role="img"
        aria-label="A hillside that grows by your theory"
      />
    </figure>
    <figure>
      <figcaption>"The truth"</figcaption>
      <HillPicture
        shown={by_truth}
        growth_ms={growth_ms}
        id="by-truth"
        class="hill"
        role="img"
        aria-label="A hillside that grows by the true laws"
      />
    </figure>
  </div>
}
