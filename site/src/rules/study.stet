// What a player has learned about one burn, and how many moves it took.
import json { Json }
import ./cards { Theory }
import ./ground { Ground }
import ./judge
import ./remains { Remains }
import ./situation { Situation }

pub const plot_columns = 6
pub const plot_rows = 7

pub type Plot = Ground
  where it.rows.size == plot_rows and it.rows.all(row => row.size == plot_columns)

pub const bare_plot: Plot = Ground.bare(plot_columns, plot_rows)

// A new player finds this planted, so that their first press of a button shows them something.
pub const first_planting: Plot = ground.sketch([
  ". . . . . .",
  " . f f . . p",
  ". . . . . .",
  " . . . . b .",
  ". f . . . b",
  " . . . . p .",
  ". . f . . .",
])

pub type Score = Int where it >= 0

pub type Study {
  // Each plot as it was planted. What grew is worked out from the laws.
  pub readonly trials: List<Plot> = [],
  // The mistakes that wrong theories have been shown.
  pub readonly patches: List<Situation> = [],
  pub readonly clues: Size = 0,
  pub readonly last_judged: Theory? = none,
  // The theories that were submitted before that one, with just one wording for each effect.
  pub readonly judged_earlier: List<Theory> = [],
  // What wrong theories have cost. Older saves don't have this, and paid a move for each patch.
  pub readonly guesses_paid: Size? = none,
  // The moves that had been made when a theory was first right.
  pub readonly solved_in: Score? = none,
}

pub Study is Json

pub fn Study.new() -> Study {
  claim result.moves() == 0 and result.solved_in is none and result.last_judged is none
  claim every it: Theory { not result.has_submitted(it) }

  Study {}
}

pub fn Study.salvage(saved: Remains, law_count: Size) -> Study {
  Study {
    trials: saved.field("trials").sound_items<Plot>(),
    patches: saved.field("patches").sound_items<Situation>(),
    clues: min(saved.field("clues").if_sound<Size>() else 0, law_count),
    last_judged: saved.field("last_judged").if_sound<Theory>(),
    judged_earlier: saved.field("judged_earlier").sound_items<Theory>(),
    guesses_paid: saved.field("guesses_paid").if_sound<Size>(),
    solved_in: saved.field("solved_in").if_sound<Score>(),
  }
}

pub fn Study.moves(self) -> Int {
  // Whoever asks about a solved burn is told the moves that it was solved in.
  claim if @solved_in is some(score) { result == score }

  // Whatever a save says, nobody is shown fewer moves than none.
  claim result >= 0

  // A save from before theories were charged for has just the moves that it had.
  claim if @solved_in is none and @guesses_paid is none {
    result == @trials.size + @patches.size + @clues
  }

  @solved_in else (@trials.size + @moves_on_guesses() + @clues)
}

fn Study.moves_on_guesses(self) -> Size { @guesses_paid else @patches.size }

// Whether this theory has been submitted, in any wording.
fn Study.has_submitted(self, theory: Theory) -> Bool {
  (@last_judged is some(last) and judge.act_alike(last, theory)) or @was_judged_earlier(theory)
}

fn Study.was_judged_earlier(self, theory: Theory) -> Bool {
  @judged_earlier.any(it => judge.act_alike(it, theory))
}

pub type Price = move_if_wrong | free_as_repeat | free_as_solved

// This isn't given the truth, so it can't give away whether the theory is right.
pub fn Study.price_of(self, theory: Theory) -> Price {
  claim (result == :free_as_solved) == (@solved_in is not none)
  claim (result == :free_as_repeat) == (@solved_in is none and @has_submitted(theory))

  if @solved_in is not none { return :free_as_solved }
  if @has_submitted(theory) { :free_as_repeat } else { :move_if_wrong }
}

pub fn Study.run_trial(edit self, planting: Plot) {
  spec added = if old @trials.has(planting) { 0 } else { 1 }
  claim @moves() == old @moves() + (if @solved_in is none { added } else { 0 })
  claim @trials == (if added == 0 { old @trials } else { old @trials + [planting] })
  claim identical(self, Study { ..old self, trials: @trials })

  if not @trials.has(planting) { @trials.push(planting) }
}

pub fn Study.submit(edit self, theory: Theory, truth: Theory) {
  // Only a theory that's right everywhere solves a burn, and the score then stands for good.
  spec is_exact = every it: Situation { theory.outcome(it) == truth.outcome(it) }
  claim if old @solved_in is none {
    @solved_in == (if is_exact { some(old @moves()) } else { none })
  }

  claim if old @solved_in is not none { @solved_in == old @solved_in }

  // Until then, a wrong theory costs one move, unless it does the same as one that came before.
  spec is_charged = old @solved_in is none and not is_exact and not old @has_submitted(theory)
  claim @moves() == old @moves() + (if is_charged { 1 } else { 0 })

  // Nobody who was told that it's free is charged.
  claim @moves() == old @moves() or old @price_of(theory) == :move_if_wrong

  // From now on this theory counts as submitted, in any wording. No other is added or forgotten.
  claim every other: Theory {
    @has_submitted(other) == (old @has_submitted(other) or judge.act_alike(theory, other))
  }

  // The patch that the verdict shows is recorded, unless it's been shown before.
  spec new_patches = match judge.simplest_mistake(theory, truth) {
    some(shown) if not old @patches.has(shown) => [shown]
    else => []
  }

  claim @patches == old @patches + new_patches
  claim @last_judged == theory
  claim @trials == old @trials and @clues == old @clues

  // Nobody is given a patch that their theory gets right.
  claim every it in @patches {
    old @patches.has(it) or theory.outcome(it) != truth.outcome(it)
  }

  if judge.simplest_mistake(theory, truth) is some(mistake) {
    cost = if @price_of(theory) == :move_if_wrong { 1 } else { 0 }
    @guesses_paid = @moves_on_guesses() + cost
    if not @patches.has(mistake) { @patches.push(mistake) }
  } else if @solved_in is none {
    @solved_in = @moves()
  }

  if @last_judged is some(last) and not @was_judged_earlier(last) { @judged_earlier.push(last) }
  @last_judged = theory
}

// One move never buys the verdicts on two wrong theories that differ anywhere.
pub proof fn no_guess_rides_on_another(first: Theory, second: Theory, truth: Theory) {
  spec are_wrong = not judge.is_right(first, truth) and not judge.is_right(second, truth)
  spec differ = any it: Situation { first.outcome(it) != second.outcome(it) }
  claim if are_wrong and differ { moves_after(first, second, truth) == 2 }
}

spec fn moves_after(first: Theory, second: Theory, truth: Theory) -> Int {
  var study = Study()
  study.submit(first, truth)
  study.submit(second, truth)
  study.moves()
}

// There's one clue for each law.
pub fn Study.take_clue(edit self, truth: Theory) {
  spec added = if old @clues < truth.cards.size { 1 } else { 0 }
  claim @clues == old @clues + added
  claim @moves() == old @moves() + (if @solved_in is none { added } else { 0 })
  claim identical(self, Study { ..old self, clues: @clues })

  // Nobody pays for a clue unless there's a law for it to tell of.
  claim @moves() == old @moves() or truth.cards.get(old @clues) is not none

  if @clues < truth.cards.size { @clues += 1 }
}

// The situations whose true outcome the player has been shown, oldest first.
pub fn Study.seen(self) -> List<Situation> {
  // The page tells the truth about these, so one that wasn't earned would give away an answer.
  claim every it: Situation {
    result.has(it) == (@patches.has(it) or any trial in @trials { is_planted(it, trial) })
  }

  claim has_no_repeats(result)

  distinct(@trials.flat_map(trial => situations_in(trial)) + @patches)
}

pub fn situations_in(planting: Ground) -> List<Situation> {
  claim every it: Situation { result.has(it) == is_planted(it, planting) }
  claim has_no_repeats(result)

  distinct(planting.spots().map(spot => planting.situation_at(spot)))
}

spec fn is_planted(wanted: Situation, planting: Ground) -> Bool {
  any spot in planting.spots() { planting.situation_at(spot) == wanted }
}

spec fn has_no_repeats(situations: [Situation]) -> Bool {
  every i in 0..situations.size {
    every j in 0..i { situations[i] != situations[j] }
  }
}

// The first spot of each situation that this planting would show for the first time.
pub fn fresh_spots(planting: Ground, seen: [Situation]) -> List<ground.Spot> {
  // Each untested situation gets exactly one mark, and nothing else gets any.
  claim every it in result { planting.has(it) and not seen.has(planting.situation_at(it)) }
  claim every it in planting.spots() {
    seen.has(planting.situation_at(it)) or is_at_one_of(planting.situation_at(it), planting, result)
  }

  claim all_differ(planting, result)

  var known = Set.of(seen), fresh = List<ground.Spot>()
  for at, spot in planting.spots() {
    invariant all_differ(planting, fresh)
    invariant every it: Situation {
      known.has(it) == (seen.has(it) or is_at_one_of(it, planting, fresh))
    }

    invariant every it in fresh { planting.has(it) and not seen.has(planting.situation_at(it)) }
    invariant every done in planting.spots()[..at] { known.has(planting.situation_at(done)) }

    if known.add(planting.situation_at(spot)) { fresh.push(spot) }
  }

  fresh
}

spec fn is_at_one_of(wanted: Situation, planting: Ground, spots: [ground.Spot]) -> Bool {
  any spot in spots { planting.situation_at(spot) == wanted }
}

spec fn all_differ(planting: Ground, spots: [ground.Spot]) -> Bool {
  every i in 0..spots.size {
    every j in 0..i {
      planting.situation_at(spots[i]) != planting.situation_at(spots[j])
    }
  }
}

fn distinct(situations: [Situation]) -> List<Situation> {
  claim every it: Situation { result.has(it) == situations.has(it) }
  claim has_no_repeats(result)

  var kept = List<Situation>()
  for it in situations {
    if not kept.has(it) { kept.push(it) }
  }

  kept
}
