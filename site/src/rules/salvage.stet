// Reads a save's text. If that's damaged, this keeps every part of it that's sound.
import json { Json }
import ./burns { BurnNumber }
import ./deck { Deck }
import ./remains { Remains }
import ./saved_work { Draft, Notebook, Work }
import ./sharing { SharedBurn }
import ./study { Plot, Study, first_planting }

pub fn read_notebook(text: Str) -> Notebook? {
  // Whatever the text is, it opens, and nobody is charged for more clues than there are laws.
  claim result is some(book) and has_no_spare_clues(book)

  remains = Remains { text }
  if remains.if_sound<Notebook>() is some(whole) and is_sound(whole) { return whole }
  salvage_notebook(remains)
}

spec fn has_no_spare_clues(book: Notebook) -> Bool {
  (every number, it in book.work_by_burn { it.study.clues <= burns.law_count(number) })
    and every shared, it in book.work_by_shared_burn { it.study.clues <= shared.laws.cards.size }
}

// Damaged text stays as it is until the player's next change, which keeps a copy.
pub fn text_of(book: Notebook) -> Text { book.salvaged_from else json.encode(book) }

// These are the checks that decoding a notebook doesn't make.
fn is_sound(book: Notebook) -> Bool {
  if book.shared_burn is some(current) and not book.work_by_shared_burn.has(current) {
    return false
  }

  book.work_by_burn.all((number, it) => is_sound_work(it, burns.law_count(number)))
    and book.work_by_shared_burn.all((shared, it) => is_sound_work(it, shared.laws.cards.size))
    and book.draft.deck.has_sound_ids()
}

fn is_sound_work(work: Work, law_count: Size) -> Bool {
  work.deck.has_sound_ids() and work.study.clues <= law_count
}

fn salvage_notebook(saved: Remains) -> Notebook {
  claim has_no_spare_clues(result)

  shared = salvage_by_burn<SharedBurn>(saved.field("work_by_shared_burn"), it => it.laws.cards.size)
  current = saved.field("shared_burn").if_sound<SharedBurn>()
  Notebook {
    burn_number: saved.field("burn_number").if_sound<BurnNumber>() else 1,
    work_by_burn: salvage_by_burn<BurnNumber>(saved.field("work_by_burn"), burns.law_count),
    work_by_shared_burn: shared,
    shared_burn: if current is some(found) and shared.has(found) { current } else { none },
    draft: salvage_draft(saved.field("draft")),
    salvaged_from: saved.text,
  }
}

fn salvage_by_burn<K: Json + Key + Copy + Owned>(
  saved: Remains,
  law_count: pure fn(K) -> Size,
) -> Map<K, Work> {
  claim every burn_key, it in result { it.study.clues <= law_count(burn_key) }

  var work_by_burn = Map<K, Work>()
  for pair in saved.items() {
    invariant every burn_key, it in work_by_burn { it.study.clues <= law_count(burn_key) }

    [key, value] = pair.items() else continue
    if key.if_sound<K>() is some(found) {
      work_by_burn[found] = salvage_work(value, law_count(found))
    }
  }

  work_by_burn
}

fn salvage_work(saved: Remains, law_count: Size) -> Work {
  Work {
    planting: saved.field("planting").if_sound<Plot>() else first_planting,
    study: Study.salvage(saved.field("study"), law_count),
    deck: Deck.salvage(saved.field("deck")),
    par: saved.field("par").if_sound<Size>(),
  }
}

fn salvage_draft(saved: Remains) -> Draft {
  found = Deck.salvage(saved.field("deck"))

  // A damaged deck may count from 1 again, and its cards are still this draft's own.
  lowest_id = found.entries.map(entry => entry.id).min() else found.next_id
  Draft {
    name: saved.field("name").if_sound<Text>() else "",
    deck: found,
    first_id: min(saved.field("first_id").if_sound<Int>() else 1, lowest_id),
  }
}
