// The player's work as the page shows it, and all that the page can do to it. Each change is saved.
import extra/sortable
import extra/undo
import ./rules/burns { Burn }
import ./rules/cards { Card, Theory }
import ./rules/deck { Deck, Discard, Pile }
import ./rules/evidence { Finding }
import ./rules/saved_work { Place, Refusal, Work }
import ./rules/sharing { SharedBurn }
import ./rules/study { Plot, Study }
import ./saving { shared_save }

// Which cards are meant.
pub type Stack = theory(Place) | draft

live saved = shared_save(on.outside_change: @history.clear())

pub live is_unsaved = @saved.is_unsaved
pub live losses = @saved.losses
pub live damaged_text = @saved.damaged_text

// What Undo can bring back. These belong to one tab, and aren't saved.
var history = undo.History<Plot>.new()
var piles = Map<Stack, Pile>()

pub live place: Place = @saved.value.place()
pub live shared_burns = @saved.value.work_by_shared_burn.keys()

pub live furthest_burn =
  max(@saved.value.burn_number, @saved.value.work_by_burn.keys().max() else 1)

pub live burns_solved = @saved.value.work_by_burn.count((_, it) => it.study.solved_in is not none)
live work: Work = @saved.value.work_at(@place) else Work {}

pub live planting: Plot = @work.planting

pub live burn: Burn = @place.burn()
pub live progress: Study = @work.study
pub live theory: Theory = @work.deck.theory()
pub live seen = @progress.seen()
pub live findings = @seen.map(it => Finding { situation: it, outcome: @burn.laws.outcome(it) })
pub live unexplained = evidence.unexplained(@theory, @findings)

// The truth about a planting is shown only once it has been paid for with a trial.
pub live grown: Plot? = if @progress.trials.has(@planting) {
  @planting.next_season(@burn.laws)
} else {
  none
}

pub live draft_name: Text = @saved.value.draft.name
pub live draft_laws: Theory = @saved.value.draft.deck.theory()

pub live can_undo = @history.can_undo()
pub live can_redo = @history.can_redo()

fn change(make_change: pure fn(edit Work)) { change_at(@place, make_change) }

fn change_at(at: Place, make_change: pure fn(edit Work)) {
  @saved.change(it => match at {
    :numbered(number) => make_change(edit it.work_by_burn.get_or_insert(number, Work {}))
    // A late change mustn't bring back a burn that has been removed.
    :shared(shared) => if edit it.work_by_shared_burn.get(shared) is some(found) {
      make_change(edit found)
    }
  })
}

pub fn progress_at(at: Place) -> Study { @saved.value.work_at(at)?.study else Study() }

// This invents no laws, so it's none for another wild burn whose par hasn't been noted.
pub fn par_at(at: Place) -> Int? {
  if at == @place { return @burn.par() }
  match at {
    :shared(shared) => shared.burn().par()
    :numbered(number) if number <= burns.charted.size => burns.charted[number - 1].par()
    :numbered(_) => try @saved.value.work_at(at)?.par
  }
}

pub fn go_to_burn(to: Place) {
  if to == @place { return }
  @history.clear()
  (leaving, par) = (@place, @burn.par())
  @saved.change(it => {
    if leaving is :numbered(number) and edit it.work_by_burn.get(number) is some(left) {
      left.par = par
    }

    it.go_to(to)
  })
}

pub fn start_over(at: Place) {
  @history.clear()
  change_at(at, it => {
    it.deck.clear()
    it = Work { deck: it.deck }
  })
}

pub fn remove_burn(shared: SharedBurn) {
  go_to_burn(:numbered(1))
  _ = @piles.swap_remove(:theory(:shared(shared)))
  @saved.change(it => it.remove(shared))
}

// A stroke of the trowel calls this for each cell, and is undone as one step.
pub fn replant(plot: Plot, starts_step: Bool = true) {
  if plot == @planting { return }

  // A step that has been undone can't be added to.
  if starts_step or @can_redo { @history.record(@planting) }
  change(it => it.planting = plot)
}

pub fn undo_planting() {
  var plot: Plot = copy @planting
  if @history.undo(edit plot) { change(it => it.planting = plot) }
}

pub fn redo_planting() {
  var plot: Plot = copy @planting
  if @history.redo(edit plot) { change(it => it.planting = plot) }
}

pub fn advance_season() {
  plot = @planting
  change(it => it.study.run_trial(plot))
}

pub fn submit_theory() {
  (proposed, truth) = (@theory, @burn.laws)
  change(it => it.study.submit(proposed, truth))
}

pub fn take_clue() {
  truth = @burn.laws
  change(it => it.study.take_clue(truth))
}

// This goes by the newest save, where another tab may have written a draft or started a burn over.
pub fn start_draft(from: Place, may_replace: Bool) fails Refusal {
  @saved.change(it => it.start_draft(from, may_replace))
}

pub fn name_draft(name: Str) { @saved.change(it => it.draft.name = name) }

pub fn deck_in(stack: Stack) -> Deck {
  match stack {
    :theory(at) => @saved.value.work_at(at)?.deck else Deck {}
    :draft => @saved.value.draft.deck
  }
}

fn change_deck(stack: Stack, make_change: pure fn(edit Deck)) {
  match stack {
    :theory(at) => change_at(at, it => make_change(edit it.deck))
    :draft => @saved.change(it => make_change(edit it.draft.deck))
  }
}

pub fn add_card(stack: Stack, card: Card) { change_deck(stack, it => it.add(card)) }

pub fn rewrite_card(stack: Stack, id: Int, card: Card) {
  change_deck(stack, it => it.rewrite(id, card))
}

pub fn discard_card(stack: Stack, id: Int) -> Discard? {
  before = deck_in(stack)
  discard = try @piles.get_or_insert(stack, Pile {}).add(before, id)
  change_deck(stack, it => it.discard(id))
  discard
}

// The player may have gone on to another burn before they ask for the card back. If they've removed
// the card's own burn, its discards went with it.
pub fn restore_card(stack: Stack, discard: Discard) {
  if @piles.get(stack) is some(pile) and pile.discards.has(discard) {
    match stack {
      :theory(at) => change_at(at, it => it.deck.restore(discard))
      :draft => @saved.change(it => it.draft.restore(discard))
    }
  }
}

pub fn move_card(stack: Stack, move: sortable.Move<Int>) {
  change_deck(stack, it => move.apply(edit it.entries, entry => entry.id))
}
