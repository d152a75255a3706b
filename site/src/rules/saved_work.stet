// All that's saved of a player's work, and the rules for going between burns and starting a draft.
import json { Json }
import unicode
import ./burns { Burn, BurnNumber }
import ./deck { Deck, Discard }
import ./sharing { SharedBurn }
import ./study { Plot, Study, first_planting }

// The work on one burn.
pub data Work {
  planting: Plot = first_planting,
  study: Study = Study(),
  deck: Deck = Deck {},
  // This is noted as the player leaves the burn, since a wild burn's laws are slow to invent.
  par: Size? = none,
}

// The burn that the player is making.
pub data Draft {
  name: Text = "",
  deck: Deck = Deck {},
  // Cards with lower ids were an earlier draft's. This is saved, since any tab may offer their
  // Undo.
  first_id: Int = 1,
}

pub data Notebook {
  burn_number: BurnNumber = 1,
  work_by_burn: Map<BurnNumber, Work> = Map(),
  // These are in the order that they were first opened.
  work_by_shared_burn: Map<SharedBurn, Work> = Map(),
  // While the player is on one of those, `burn_number` is 1, which is where they land if it goes.
  shared_burn: SharedBurn? = none,
  draft: Draft = Draft {},
  // The damaged text that this was read from, until a save replaces it.
  salvaged_from: Text? = none,
}

pub Work is Json
pub Draft is Json
pub Notebook is Json { skip salvaged_from }

// Which burn is meant.
pub type Place = numbered(BurnNumber) | shared(SharedBurn)

pub fn Place.burn(self) -> Burn {
  match self {
    :numbered(number) => burns.numbered(number)
    :shared(shared) => shared.burn()
  }
}

fn Draft.has_work(self) -> Bool {
  not @deck.entries.is_empty() or not unicode.trim(@name).is_empty()
}

pub fn Draft.start_from(edit self, source: Burn) {
  claim @name == source.name and @deck.theory() == source.laws

  // Every id that the old draft handed out is an earlier draft's now, and no new card's is.
  claim @first_id == old @deck.next_id and every it in @deck.entries { it.id >= @first_id }

  (@name, @first_id) = (source.name, @deck.next_id)
  @deck.clear()
  for at, law in source.laws.cards {
    invariant @deck.entries.size == at and @deck.next_id >= @first_id

    @deck.add(law)
  }
}

pub fn Draft.restore(edit self, discard: Discard) {
  claim if discard.entry.id < old @first_id {
    identical(self, old self)
  } else {
    any it in @deck.entries { it.id == discard.entry.id }
  }

  if discard.entry.id >= @first_id { @deck.restore(discard) }
}

pub fn Notebook.place(self) -> Place {
  if @shared_burn is some(current) { :shared(current) } else { :numbered(@burn_number) }
}

pub fn Notebook.work_at(self, at: Place) -> read Work? {
  match at {
    :numbered(number) => @work_by_burn.get(number)
    :shared(shared) => @work_by_shared_burn.get(shared)
  }
}

pub fn Notebook.go_to(edit self, to: Place) {
  claim @place() == to

  // No work changes, and a shared burn that's new joins the end of the list with none.
  claim identical(@work_by_burn, old @work_by_burn) and @draft == old @draft
  claim every shared, was in old @work_by_shared_burn { @work_by_shared_burn.get(shared) == was }
  claim if to is :shared(opened) and not (old @work_by_shared_burn).has(opened) {
    @work_by_shared_burn.keys() == (old @work_by_shared_burn).keys() + [opened]
      and @work_by_shared_burn.get(opened) == Work {}
  } else {
    identical(@work_by_shared_burn, old @work_by_shared_burn)
  }

  match to {
    :numbered(number) => (@burn_number, @shared_burn) = (number, none)
    :shared(shared) => {
      if not @work_by_shared_burn.has(shared) { @work_by_shared_burn[shared] = Work {} }
      (@burn_number, @shared_burn) = (1, shared)
    }
  }
}

pub fn Notebook.remove(edit self, removed: SharedBurn) {
  claim not @work_by_shared_burn.has(removed) and @shared_burn != removed

  // Nothing else goes with it.
  claim identical(@work_by_burn, old @work_by_burn) and @draft == old @draft
  claim every other: SharedBurn {
    other == removed or @work_by_shared_burn.get(other) == (old @work_by_shared_burn).get(other)
  }

  @work_by_shared_burn.retain((shared, _) => shared != removed)
  if @shared_burn == removed { @shared_burn = none }
}

// Why a draft wasn't started from a burn.
pub type Refusal = unsolved | draft_has_work

pub fn Notebook.start_draft(edit self, from: Place, may_replace: Bool) fails Refusal {
  spec is_solved = match from {
    :numbered(number) => (old @work_by_burn).get(number)?.study.solved_in is not none
    :shared(shared) => (old @work_by_shared_burn).get(shared)?.study.solved_in is not none
  }

  spec is_empty = old @draft.deck.entries.size == 0 and unicode.trim(old @draft.name) == ""
  claim succeeds == (is_solved and (is_empty or may_replace))
  claim (fails :unsolved) == not is_solved
  claim if succeeds and from is :numbered(number) {
    @draft.name == burns.numbered(number).name
      and @draft.deck.theory() == burns.numbered(number).laws
  }

  // Sharing the new draft gives the very burn that it came from, and so that burn's link.
  claim if succeeds and from is :shared(shared) {
    @draft.name == shared.name
      and @draft.deck.theory() == shared.laws
      and sharing.share(@draft.name, @draft.deck.theory()) returns again
      and again == shared
  }

  // No secret law is given away, no draft is lost unasked, and nothing but the draft ever changes.
  claim if not is_solved or not (is_empty or may_replace) { identical(self, old self) }
  claim identical(self, Notebook { ..old self, draft: @draft })

  if from is :shared(shared) {
    proof sharing.a_burn_can_be_shared_again(shared)
  }

  if @work_at(from)?.study.solved_in is none { fail Refusal.unsolved }
  if @draft.has_work() and not may_replace { fail Refusal.draft_has_work }
  @draft.start_from(from.burn())
}
