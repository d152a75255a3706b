// The player's work, which is saved in the browser after every change.
import json { Json }
import storage
import unicode
import extra/sortable
import extra/undo
import ./rules/burns { Burn, BurnNumber }
import ./rules/cards { Card, Theory }
import ./rules/deck { Deck, Discard, Pile }
import ./rules/evidence { Finding }
import ./rules/remains { Remains }
import ./rules/sharing { SharedBurn }
import ./rules/study { Plot, Study, first_planting }

data Work {
  planting: Plot = first_planting,
  study: Study = Study(),
  deck: Deck = Deck {},
  // This is noted as the player leaves the burn, since a wild burn's laws are slow to invent.
  par: Size? = none,
}

// The burn that the player is making.
data Draft {
  name: Text = "",
  deck: Deck = Deck {},
  // Cards with lower ids were an earlier draft's. This is saved, since any tab may offer their
  // Undo.
  first_id: Int = 1,
}

// Which burn is meant.
pub type Place = numbered(BurnNumber) | shared(SharedBurn)

fn Place.burn(self) -> Burn {
  match self {
    :numbered(number) => burns.numbered(number)
    :shared(shared) => shared.burn()
  }
}

// Why a draft wasn't started from a burn.
pub type Refusal = unsolved | draft_has_work

// Which cards are meant.
pub type Stack = theory(Place) | draft

data Notebook {
  burn_number: BurnNumber = 1,
  work_by_burn: Map<BurnNumber, Work> = Map(),
  // These are in the order that they were first opened.
  work_by_shared_burn: Map<SharedBurn, Work> = Map(),
  // While the player is on one of those, `burn_number` is 1, which is where they land if it goes.
  shared_burn: SharedBurn? = none,
  draft: Draft = Draft {},
  // The damaged text that this was read from, until a save replaces it.
  salvaged_from: Text? = none,
}

Work is Json
Draft is Json
Notebook is Json { skip salvaged_from }

fn read_notebook(text: Str) -> Notebook? {
  // Whatever the text is, it opens, and nobody is charged for more clues than there are laws.
  claim result is some(book) and has_no_spare_clues(book)

  remains = Remains { text }
  if remains.if_sound<Notebook>() is some(whole) and whole.is_sound() { return whole }
  Notebook.salvage(remains)
}

spec fn has_no_spare_clues(book: Notebook) -> Bool {
  (every number, it in book.work_by_burn { it.study.clues <= burns.law_count(number) })
    and every shared, it in book.work_by_shared_burn { it.study.clues <= shared.laws.cards.size }
}

// Damaged text stays as it is until the player's next change, which keeps a copy.
fn text_of(book: Notebook) -> Text { book.salvaged_from else json.encode(book) }

fn Notebook.is_sound(self) -> Bool {
  if @shared_burn is some(current) and not @work_by_shared_burn.has(current) { return false }
  @work_by_burn.all((number, it) => it.is_sound(burns.law_count(number)))
    and @work_by_shared_burn.all((shared, it) => it.is_sound(shared.laws.cards.size))
    and @draft.deck.has_sound_ids()
}

fn Work.is_sound(self, law_count: Size) -> Bool {
  @deck.has_sound_ids() and @study.clues <= law_count
}

fn Notebook.salvage(saved: Remains) -> Notebook {
  claim has_no_spare_clues(result)

  shared = salvage_by_burn<SharedBurn>(saved.field("work_by_shared_burn"), it => it.laws.cards.size)
  current = saved.field("shared_burn").if_sound<SharedBurn>()
  Notebook {
    burn_number: saved.field("burn_number").if_sound<BurnNumber>() else 1,
    work_by_burn: salvage_by_burn<BurnNumber>(saved.field("work_by_burn"), burns.law_count),
    work_by_shared_burn: shared,
    shared_burn: if current is some(found) and shared.has(found) { current } else { none },
    draft: Draft.salvage(saved.field("draft")),
    salvaged_from: saved.text,
  }
}

fn salvage_by_burn<K: Json + Key + Copy + Owned>(
  saved: Remains,
  law_count: pure fn(K) -> Size,
) -> Map<K, Work> {
  claim every burn_key, it in result { it.study.clues <= law_count(burn_key) }

  var work_by_burn = Map<K, Work>()
  for pair in saved.items() {
    invariant every burn_key, it in work_by_burn { it.study.clues <= law_count(burn_key) }

    [key, value] = pair.items() else continue
    if key.if_sound<K>() is some(found) {
      work_by_burn[found] = Work.salvage(value, law_count(found))
    }
  }

  work_by_burn
}

fn Work.salvage(saved: Remains, law_count: Size) -> Work {
  Work {
    planting: saved.field("planting").if_sound<Plot>() else first_planting,
    study: Study.salvage(saved.field("study"), law_count),
    deck: Deck.salvage(saved.field("deck")),
    par: saved.field("par").if_sound<Size>(),
  }
}

fn Draft.salvage(saved: Remains) -> Draft {
  found = Deck.salvage(saved.field("deck"))

  // A damaged deck may count from 1 again, and its cards are still this draft's own.
  lowest_id = found.entries.map(entry => entry.id).min() else found.next_id
  Draft {
    name: saved.field("name").if_sound<Text>() else "",
    deck: found,
    first_id: min(saved.field("first_id").if_sound<Int>() else 1, lowest_id),
  }
}

fn Draft.has_work(self) -> Bool {
  not @deck.entries.is_empty() or not unicode.trim(@name).is_empty()
}

fn Draft.start_from(edit self, source: Burn) {
  claim @name == source.name and @deck.theory() == source.laws

  // Every id that the old draft handed out is an earlier draft's now, and no new card's is.
  claim @first_id == old @deck.next_id and every it in @deck.entries { it.id >= @first_id }

  (@name, @first_id) = (source.name, @deck.next_id)
  @deck.clear()
  for at, law in source.laws.cards {
    invariant @deck.entries.size == at and @deck.next_id >= @first_id

    @deck.add(law)
  }
}

fn Draft.restore(edit self, discard: Discard) {
  claim if discard.entry.id < old @first_id {
    identical(self, old self)
  } else {
    any it in @deck.entries { it.id == discard.entry.id }
  }

  if discard.entry.id >= @first_id { @deck.restore(discard) }
}

fn Notebook.place(self) -> Place {
  if @shared_burn is some(current) { :shared(current) } else { :numbered(@burn_number) }
}

fn Notebook.work_at(self, at: Place) -> read Work? {
  match at {
    :numbered(number) => @work_by_burn.get(number)
    :shared(shared) => @work_by_shared_burn.get(shared)
  }
}

fn Notebook.go_to(edit self, to: Place) {
  claim @place() == to

  // No work changes, and a shared burn that's new joins the end of the list with none.
  claim identical(@work_by_burn, old @work_by_burn) and @draft == old @draft
  claim every shared, was in old @work_by_shared_burn { @work_by_shared_burn.get(shared) == was }
  claim if to is :shared(opened) and not (old @work_by_shared_burn).has(opened) {
    @work_by_shared_burn.keys() == (old @work_by_shared_burn).keys() + [opened]
      and @work_by_shared_burn.get(opened) == Work {}
  } else {
    identical(@work_by_shared_burn, old @work_by_shared_burn)
  }

  match to {
    :numbered(number) => (@burn_number, @shared_burn) = (number, none)
    :shared(shared) => {
      if not @work_by_shared_burn.has(shared) { @work_by_shared_burn[shared] = Work {} }
      (@burn_number, @shared_burn) = (1, shared)
    }
  }
}

fn Notebook.remove(edit self, removed: SharedBurn) {
  claim not @work_by_shared_burn.has(removed) and @shared_burn != removed

  // Nothing else goes with it.
  claim identical(@work_by_burn, old @work_by_burn) and @draft == old @draft
  claim every other: SharedBurn {
    other == removed or @work_by_shared_burn.get(other) == (old @work_by_shared_burn).get(other)
  }

  @work_by_shared_burn.retain((shared, _) => shared != removed)
  if @shared_burn == removed { @shared_burn = none }
}

fn Notebook.start_draft(edit self, from: Place, may_replace: Bool) fails Refusal {
  spec is_solved = match from {
    :numbered(number) => (old @work_by_burn).get(number)?.study.solved_in is not none
    :shared(shared) => (old @work_by_shared_burn).get(shared)?.study.solved_in is not none
  }

  spec is_empty = old @draft.deck.entries.size == 0 and unicode.trim(old @draft.name) == ""
  claim succeeds == (is_solved and (is_empty or may_replace))
  claim (fails :unsolved) == not is_solved
  claim if succeeds and from is :numbered(number) {
    @draft.name == burns.numbered(number).name
      and @draft.deck.theory() == burns.numbered(number).laws
  }

  // Sharing the new draft gives the very burn that it came from, and so that burn's link.
  claim if succeeds and from is :shared(shared) {
    @draft.name == shared.name
      and @draft.deck.theory() == shared.laws
      and sharing.share(@draft.name, @draft.deck.theory()) returns again
      and again == shared
  }

  // No secret law is given away, no draft is lost unasked, and nothing but the draft ever changes.
  claim if not is_solved or not (is_empty or may_replace) { identical(self, old self) }
  claim identical(self, Notebook { ..old self, draft: @draft })

  if from is :shared(shared) {
    proof sharing.a_burn_can_be_shared_again(shared)
  }

  if @work_at(from)?.study.solved_in is none { fail Refusal.unsolved }
  if @draft.has_work() and not may_replace { fail Refusal.draft_has_work }
  @draft.start_from(from.burn())
}

const save_key = "notebook"

live saved = storage.slot(
  save_key,
  Notebook {},
  from_text: read_notebook,
  to_text: text_of,
  shows_notice: false,
  on.outside_change: @history.clear(),
)

// The slot doesn't listen to other tabs while its saves are failing.
live other_tabs = storage.watch(save_key, on.outside_change: give_way())

// What the storage held when a save last failed.
var text_at_failure: Text? = none

pub live is_unsaved = @saved.has_failed

// How often this tab's unsaved work has given way to another's save.
pub var losses = 0

var history = undo.History<Plot>.new()
var piles = Map<Stack, Pile>()

// The last damaged text that was saved over, and whether it's still waiting for room to be copied.
var replaced_text: Text? = none
var owes_copy = false

pub live damaged_text: Text? = @saved.value.salvaged_from else @replaced_text

pub live place: Place = @saved.value.place()
pub live shared_burns = @saved.value.work_by_shared_burn.keys()

pub live furthest_burn =
  max(@saved.value.burn_number, @saved.value.work_by_burn.keys().max() else 1)

pub live burns_solved = @saved.value.work_by_burn.count((_, it) => it.study.solved_in is not none)
live work: Work = @saved.value.work_at(@place) else Work {}

pub live planting: Plot = @work.planting

pub live burn: Burn = @place.burn()
pub live progress: Study = @work.study
pub live theory: Theory = @work.deck.theory()
pub live seen = @progress.seen()
pub live findings = @seen.map(it => Finding { situation: it, outcome: @burn.laws.outcome(it) })
pub live unexplained = evidence.unexplained(@theory, @findings)

// The truth about a planting is shown only once it has been paid for with a trial.
pub live grown: Plot? = if @progress.trials.has(@planting) {
  @planting.next_season(@burn.laws)
} else {
  none
}

pub live draft_name: Text = @saved.value.draft.name
pub live draft_laws: Theory = @saved.value.draft.deck.theory()

pub live can_undo = @history.can_undo()
pub live can_redo = @history.can_redo()

// Nothing is saved if the change fails.
fn save<E>(make_change: pure fn(edit Notebook) fails E) fails E {
  // A tab that was frozen may not have heard of another's save.
  give_way()
  replaced = @saved.change(it => {
    make_change(edit it)
    it.salvaged_from.take()
  })

  note_failure()
  if replaced is not none { (@replaced_text, @owes_copy) = (replaced, true) }
  if @owes_copy {
    @owes_copy = not Storage.set(:local, "notebook.unread", @replaced_text)
  }
}

fn note_failure() {
  if @saved.has_failed { @text_at_failure = Storage.get(:local, save_key) }
}

// Another tab's saved work outranks this one's unsaved work. Until the slot has been set to it,
// every change fails, so as not to erase it.
fn give_way() {
  if not @saved.has_failed { return }
  stored = Storage.get(:local, save_key)
  if stored == @text_at_failure { return }

  // If the storage was emptied, there's nothing to give way to.
  var kept = copy @saved.value
  if stored is some(text) and read_notebook(text) is some(theirs) and theirs != kept {
    kept = theirs
    @losses += 1
    @history.clear()
  }

  @saved.set(kept)
  note_failure()
}

fn change(make_change: pure fn(edit Work)) { change_at(@place, make_change) }

fn change_at(at: Place, make_change: pure fn(edit Work)) {
  save(it => match at {
    :numbered(number) => make_change(edit it.work_by_burn.get_or_insert(number, Work {}))
    // A late change mustn't bring back a burn that has been removed.
    :shared(shared) => if edit it.work_by_shared_burn.get(shared) is some(found) {
      make_change(edit found)
    }
  })
}

pub fn progress_at(at: Place) -> Study { @saved.value.work_at(at)?.study else Study() }

// This invents no laws, so it's none for another wild burn whose par hasn't been noted.
pub fn par_at(at: Place) -> Int? {
  if at == @place { return @burn.par() }
  match at {
    :shared(shared) => shared.burn().par()
    :numbered(number) if number <= burns.charted.size => burns.charted[number - 1].par()
    :numbered(_) => try @saved.value.work_at(at)?.par
  }
}

pub fn go_to_burn(to: Place) {
  if to == @place { return }
  @history.clear()
  (leaving, par) = (@place, @burn.par())
  save(it => {
    if leaving is :numbered(number) and edit it.work_by_burn.get(number) is some(left) {
      left.par = par
    }

    it.go_to(to)
  })
}

pub fn start_over(at: Place) {
  @history.clear()
  change_at(at, it => {
    it.deck.clear()
    it = Work { deck: it.deck }
  })
}

pub fn remove_burn(shared: SharedBurn) {
  go_to_burn(:numbered(1))
  _ = @piles.swap_remove(:theory(:shared(shared)))
  save(it => it.remove(shared))
}

// A stroke of the trowel calls this for each cell, and is undone as one step.
pub fn replant(plot: Plot, starts_step: Bool = true) {
  if plot == @planting { return }

  // A step that has been undone can't be added to.
  if starts_step or @can_redo { @history.record(@planting) }
  change(it => it.planting = plot)
}

pub fn undo_planting() {
  var plot: Plot = copy @planting
  if @history.undo(edit plot) { change(it => it.planting = plot) }
}

pub fn redo_planting() {
  var plot: Plot = copy @planting
  if @history.redo(edit plot) { change(it => it.planting = plot) }
}

pub fn advance_season() {
  plot = @planting
  change(it => it.study.run_trial(plot))
}

pub fn submit_theory() {
  (proposed, truth) = (@theory, @burn.laws)
  change(it => it.study.submit(proposed, truth))
}

pub fn take_clue() {
  truth = @burn.laws
  change(it => it.study.take_clue(truth))
}

// This goes by the newest save, where another tab may have written a draft or started a burn over.
pub fn start_draft(from: Place, may_replace: Bool) fails Refusal {
  save(it => it.start_draft(from, may_replace))
}

pub fn name_draft(name: Str) { save(it => it.draft.name = name) }

pub fn deck_in(stack: Stack) -> Deck {
  match stack {
    :theory(at) => @saved.value.work_at(at)?.deck else Deck {}
    :draft => @saved.value.draft.deck
  }
}

fn change_deck(stack: Stack, make_change: pure fn(edit Deck)) {
  match stack {
    :theory(at) => change_at(at, it => make_change(edit it.deck))
    :draft => save(it => make_change(edit it.draft.deck))
  }
}

pub fn add_card(stack: Stack, card: Card) { change_deck(stack, it => it.add(card)) }

pub fn rewrite_card(stack: Stack, id: Int, card: Card) {
  change_deck(stack, it => it.rewrite(id, card))
}

pub fn discard_card(stack: Stack, id: Int) -> Discard? {
  discard = try @piles.get_or_insert(stack, Pile {}).add(deck_in(stack), id)
  change_deck(stack, it => it.discard(id))
  discard
}

// The player may have gone on to another burn before they ask for the card back. If they've removed
// the card's own burn, its discards went with it.
pub fn restore_card(stack: Stack, discard: Discard) {
  if @piles.get(stack) is some(pile) and pile.discards.has(discard) {
    match stack {
      :theory(at) => change_at(at, it => it.deck.restore(discard))
      :draft => save(it => it.draft.restore(discard))
    }
  }
}

pub fn move_card(stack: Stack, move: sortable.Move<Int>) {
  change_deck(stack, it => move.apply(edit it.entries, entry => entry.id))
}
