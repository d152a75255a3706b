// The player's work, which is saved in the browser after every change.
import json { Json }
import storage
import extra/sortable
import extra/undo
import ./rules/burns { Burn, BurnNumber }
import ./rules/cards { Card, Theory }
import ./rules/deck { Deck, Discard, Entry, Pile }
import ./rules/evidence { Finding }
import ./rules/remains { Remains }
import ./rules/study { Plot, Study, first_planting }

data Work {
  planting: Plot = first_planting,
  study: Study = Study(),
  deck: Deck = Deck {},
  // This is noted as the player leaves the burn, since a wild burn's laws are slow to invent.
  par: Size? = none,
}

data Notebook {
  burn_number: BurnNumber = 1,
  work_by_burn: Map<BurnNumber, Work> = Map(),
  // The damaged text that this was read from, until a save replaces it.
  salvaged_from: Text? = none,
}

Work is Json
Notebook is Json { skip salvaged_from }

fn read_notebook(text: Str) -> Notebook? {
  if json.try_decode<Notebook>(text) is some(whole) {
    if whole.work_by_burn.all((_, it) => it.deck.has_sound_ids()) { return whole }
  }

  Notebook.salvage(Remains { text })
}

fn Notebook.salvage(saved: Remains) -> Notebook {
  var work_by_burn = Map<BurnNumber, Work>()
  for pair in saved.field("work_by_burn").items() {
    [key, value] = pair.items() else continue
    if key.if_sound<BurnNumber>() is some(number) { work_by_burn[number] = Work.salvage(value) }
  }

  current = saved.field("burn_number").if_sound<BurnNumber>() else 1
  Notebook { burn_number: current, work_by_burn, salvaged_from: saved.text }
}

fn Work.salvage(saved: Remains) -> Work {
  Work {
    planting: saved.field("planting").if_sound<Plot>() else first_planting,
    study: Study.salvage(saved.field("study")),
    deck: Deck.salvage(saved.field("deck")),
    par: saved.field("par").if_sound<Size>(),
  }
}

live saved = storage.slot(
  "notebook",
  Notebook {},
  from_text: read_notebook,
  on.outside_change: @history.clear(),
)

var history = undo.History<Plot>.new()
var piles_by_burn = Map<Int, Pile>()

// The last damaged text that was saved over, and whether it's still waiting for room to be copied.
var replaced_text: Text? = none
var owes_copy = false

pub live damaged_text: Text? = @saved.value.salvaged_from else @replaced_text

pub live burn_number: BurnNumber = @saved.value.burn_number
pub live furthest_burn = max(@burn_number, @saved.value.work_by_burn.keys().max() else 1)
pub live burns_solved = @saved.value.work_by_burn.count((_, it) => it.study.solved_in is not none)
live work: Work = @saved.value.work_by_burn.get(@burn_number) else Work {}

pub live planting: Plot = @work.planting
pub live burn: Burn = burns.numbered(@burn_number)
pub live progress: Study = @work.study
pub live entries: List<Entry> = @work.deck.entries
pub live theory: Theory = @work.deck.theory()
pub live seen = @progress.seen()
pub live findings = @seen.map(it => Finding { situation: it, outcome: @burn.laws.outcome(it) })
pub live unexplained = evidence.unexplained(@theory, @findings)

// The truth about a planting is shown only once it has been paid for with a trial.
pub live grown: Plot? = if @progress.trials.has(@planting) {
  @planting.next_season(@burn.laws)
} else {
  none
}

pub live can_undo = @history.can_undo()
pub live can_redo = @history.can_redo()

fn save(make_change: pure fn(edit Notebook)) {
  replaced = @saved.change(it => {
    make_change(edit it)
    it.salvaged_from.take()
  })

  if replaced is not none { (@replaced_text, @owes_copy) = (replaced, true) }
  if @owes_copy {
    @owes_copy = not Storage.set(:local, "notebook.unread", @replaced_text)
  }
}

fn change(make_change: pure fn(edit Work)) { change_at(@burn_number, make_change) }

fn change_at(number: BurnNumber, make_change: pure fn(edit Work)) {
  save(it => make_change(edit it.work_by_burn.get_or_insert(number, Work {})))
}

pub fn progress_at(number: BurnNumber) -> Study {
  @saved.value.work_by_burn.get(number)?.study else Study()
}

// This invents no laws, so it's none for another wild burn whose par hasn't been noted.
pub fn par_at(number: BurnNumber) -> Int? {
  if number == @burn_number { return @burn.par() }
  if burns.charted.get(number - 1) is some(charted) { return charted.par() }
  try @saved.value.work_by_burn.get(number)?.par
}

pub fn go_to_burn(number: BurnNumber) {
  if number == @burn_number { return }
  @history.clear()
  (leaving, par) = (@burn_number, @burn.par())
  save(it => {
    if edit it.work_by_burn.get(leaving) is some(left) { left.par = par }
    it.burn_number = number
  })
}

pub fn start_over(number: BurnNumber) {
  @history.clear()
  change_at(number, it => {
    it.deck.clear()
    it = Work { deck: it.deck }
  })
}

// A stroke of the trowel calls this for each cell, and is undone as one step.
pub fn replant(plot: Plot, starts_step: Bool = true) {
  if plot == @planting { return }

  // A step that has been undone can't be added to.
  if starts_step or @can_redo { @history.record(@planting) }
  change(it => it.planting = plot)
}

pub fn undo_planting() {
  var plot: Plot = copy @planting
  if @history.undo(edit plot) { change(it => it.planting = plot) }
}

pub fn redo_planting() {
  var plot: Plot = copy @planting
  if @history.redo(edit plot) { change(it => it.planting = plot) }
}

pub fn advance_season() {
  plot = @planting
  change(it => it.study.run_trial(plot))
}

pub fn submit_theory() {
  (proposed, truth) = (@theory, @burn.laws)
  change(it => it.study.submit(proposed, truth))
}

pub fn take_clue() {
  truth = @burn.laws
  change(it => it.study.take_clue(truth))
}

pub fn add_card(card: Card) { change(it => it.deck.add(card)) }

pub fn rewrite_card(id: Int, card: Card) { change(it => it.deck.rewrite(id, card)) }

pub fn discard_card(id: Int) -> Discard? {
  discard = try @piles_by_burn.get_or_insert(@burn_number, Pile {}).add(@work.deck, id)
  change(it => it.deck.discard(id))
  discard
}

// The player may have gone on to another burn before they ask for the card back.
pub fn restore_card(number: BurnNumber, discard: Discard) {
  change_at(number, it => it.deck.restore(discard))
}

pub fn move_card(move: sortable.Move<Int>) {
  change(it => move.apply(edit it.deck.entries, entry => entry.id))
}
