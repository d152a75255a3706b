// What a player has learned about one burn, and how many moves it took.
import json { Json }
import ./cards { Theory }
import ./ground { Ground }
import ./judge
import ./remains { Remains }
import ./situation { Situation }

pub const plot_columns = 6
pub const plot_rows = 7

pub type Plot = Ground
  where it.rows.size == plot_rows and it.rows.all(row => row.size == plot_columns)

pub const bare_plot: Plot = Ground.bare(plot_columns, plot_rows)

// A new player finds this planted, so that their first press of a button shows them something.
pub const first_planting: Plot = ground.sketch([
  ". . . . . .",
  " . f f . . p",
  ". . . . . .",
  " . . . . b .",
  ". f . . . b",
  " . . . . p .",
  ". . f . . .",
])

pub type Study {
  // Each plot as it was planted. What grew is worked out from the laws.
  pub readonly trials: List<Plot> = [],
  // The mistakes that wrong theories have been shown.
  pub readonly patches: List<Situation> = [],
  pub readonly clues: Size = 0,
  pub readonly last_judged: Theory? = none,
  // The moves that had been made when a theory was first right.
  pub readonly solved_in: Int? = none,
}

pub Study is Json

pub fn Study.new() -> Study { Study {} }

pub fn Study.salvage(saved: Remains) -> Study {
  Study {
    trials: saved.field("trials").sound_items<Plot>(),
    patches: saved.field("patches").sound_items<Situation>(),
    clues: saved.field("clues").if_sound<Size>() else 0,
    last_judged: saved.field("last_judged").if_sound<Theory>(),
    solved_in: saved.field("solved_in").if_sound<Int>(),
  }
}

pub fn Study.moves(self) -> Int {
  // Whoever asks about a solved burn is told the moves that it was solved in.
  claim if @solved_in is some(score) { result == score }

  @solved_in else (@trials.size + @patches.size + @clues)
}

pub fn Study.run_trial(edit self, planting: Plot) {
  spec added = if old @trials.has(planting) { 0 } else { 1 }
  claim @trials.has(planting) and @trials.size == old @trials.size + added
  claim @moves() == old @moves() + (if @solved_in is none { added } else { 0 })
  claim @solved_in == old @solved_in

  if not @trials.has(planting) { @trials.push(planting) }
}

pub fn Study.submit(edit self, theory: Theory, truth: Theory) {
  // Only a theory that's right everywhere solves a burn, and the score then stands for good.
  spec is_exact = every it: Situation { theory.outcome(it) == truth.outcome(it) }
  claim if old @solved_in is none {
    @solved_in == (if is_exact { some(old @moves()) } else { none })
  }

  claim if old @solved_in is not none { @solved_in == old @solved_in }

  @last_judged = theory
  if judge.simplest_mistake(theory, truth) is some(mistake) {
    if not @patches.has(mistake) { @patches.push(mistake) }
  } else if @solved_in is none {
    @solved_in = @moves()
  }
}

// There's one clue for each law.
pub fn Study.take_clue(edit self, truth: Theory) {
  claim @solved_in == old @solved_in

  if @clues < truth.cards.size { @clues += 1 }
}

// The situations whose true outcome the player has been shown, oldest first.
pub fn Study.seen(self) -> List<Situation> {
  distinct(@trials.flat_map(trial => situations_in(trial)) + @patches)
}

pub fn situations_in(planting: Ground) -> List<Situation> {
  distinct(planting.spots().map(spot => planting.situation_at(spot)))
}

// The first spot of each situation that this planting would show for the first time.
pub fn fresh_spots(planting: Ground, seen: [Situation]) -> List<ground.Spot> {
  var known = Set.of(seen), fresh = List<ground.Spot>()
  for spot in planting.spots() {
    if known.add(planting.situation_at(spot)) { fresh.push(spot) }
  }

  fresh
}

fn distinct(situations: [Situation]) -> List<Situation> {
  var kept = List<Situation>()
  for it in situations {
    if not kept.has(it) { kept.push(it) }
  }

  kept
}
