// What's read from a save's text. What the player is then told is in ../damage.tests.
import ./cards { Card, Theory }
import ./deck { Discard, Pile }
import ./example_saves {
  OldNotebook, OldStudy, OldWork, card_numbered, deck_of, full_notebook, full_work, old_work,
  steps_of, text_with_ids,
}
import ./examples { meadow, two_step }
import ./saved_work { Place }
import ./situation { Situation }

// ## A sound save

fn replaced_draft() -> Draft {
  var replaced = copy full_notebook().draft
  replaced.start_from(two_step().burn())
  replaced
}

test "salvaging sound work loses none of it" (written: List<Card>, discarded: u8, par: Size?) {
  var whole = Work { ..full_work(), deck: deck_of(written), par }
  whole.deck.discard(discarded)
  expect salvage_work(Remains { text: json.encode(whole) }, 3) == whole
}

// A new field stops this from compiling. Add it where its type is salvaged, and to `full_work`.
test "every saved field is salvaged" {
  whole = Notebook { ..full_notebook(), shared_burn: meadow(), draft: replaced_draft() }
  found = salvage_notebook(Remains { text: json.encode(whole) })
  Notebook {
    burn_number: 7,
    work_by_burn,
    work_by_shared_burn,
    shared_burn,
    draft,
    salvaged_from: _,
  } = found else panic("the wrong burn")

  expect work_by_burn == whole.work_by_burn
  expect work_by_shared_burn == whole.work_by_shared_burn
  expect work_by_shared_burn.keys() == [two_step(), meadow()] and shared_burn == meadow()
  expect draft
    is Draft { name: "Two Step", deck: Deck { entries: [_, _, _], next_id: 7 }, first_id: 4 }
  expect work_by_burn.get(2) is some(Work {
    planting: _,
    study: Study {
      trials: [_, _],
      patches: [_, _],
      clues: 1,
      last_judged: some(_),
      judged_earlier: [_, _],
      guesses_paid: some(2),
      solved_in: some(5),
    },
    deck: Deck { entries: [_, _, _], next_id: 4 },
    par: some(5),
  })
}

test "whatever the draft is named, its save is sound" (name: Text) {
  named = Notebook { draft: Draft { name } }
  expect read_notebook(json.encode(named)) == named
}

test "an old save opens with the moves that it had, and keeps them when it's saved again" (
  patches: List<Situation>,
  last_judged: Theory?,
  score: u8?,
) {
  clues = each(0..=3)
  solved_in = score.map(it => Int(it))
  played = OldStudy { trials: [first_planting], patches, clues, last_judged, solved_in }
  work_by_burn: List<(Int, OldWork)> = [(1, OldWork { study: played, deck: Deck {} })]
  var text = json.encode(OldNotebook { burn_number: 1, work_by_burn })
  for _ in 0..2 {
    var found = read_notebook(text) else panic("nothing was read")
    expect found.salvaged_from is none
    edit reopened = found.work_by_burn.get(1) else panic("the burn was lost")
    expect reopened.study.moves() == (solved_in else (1 + patches.size + clues))
    if last_judged is some(paid_for) { reopened.study.submit(paid_for, burns.charted[0].laws) }
    text = json.encode(found)
  }
}

// ## Damaged values and names

fn saved_tree() -> json.Tree { json.parse(json.encode(full_notebook())).tree() }

test "damage costs only the part that it's in" {
  (part, inside) = each(
    ("burn_number", ""),
    ("work_by_burn/1", ""),
    ("work_by_burn/1", "/0"),
    ("work_by_burn/1/1/par", ""),
    ("work_by_burn/1/1/planting", "/rows"),
    ("work_by_burn/1/1/planting", "/rows/6/5"),
    ("work_by_burn/1/1/study", ""),
    ("work_by_burn/1/1/study/trials/0", "/rows/2"),
    ("work_by_burn/1/1/study/patches/0", "/ferns"),
    ("work_by_burn/1/1/study/clues", ""),
    ("work_by_burn/1/1/study/last_judged", "/cards/1/change"),
    ("work_by_burn/1/1/study/judged_earlier", ""),
    ("work_by_burn/1/1/study/judged_earlier/1", "/cards/1/change"),
    ("work_by_burn/1/1/study/guesses_paid", ""),
    ("work_by_burn/1/1/study/solved_in", ""),
    ("work_by_burn/1/1/deck", ""),
    ("work_by_burn/1/1/deck/entries/1", "/card/conditions/0/counts/0"),
    ("work_by_shared_burn", ""),
    ("work_by_shared_burn/0", ""),
    ("work_by_shared_burn/0", "/0"),
    ("work_by_shared_burn/0/1/planting", "/rows"),
    ("work_by_shared_burn/0/1/study/trials/0", "/rows/2"),
    ("work_by_shared_burn/0/1/study/solved_in", ""),
    ("work_by_shared_burn/0/1/deck/entries/1", "/card/conditions/0/counts/0"),
    ("draft", ""),
    ("draft/first_id", ""),
    ("draft/deck", ""),
    ("draft/deck/entries/1", "/card/conditions/0/counts/0"),
  )
  var damaged = saved_tree(), without_part = saved_tree()
  expect damaged.put_at(steps_of(part + inside), json.parse(each(`"ash"`, "[[]]", "0.5")).tree())
  expect without_part.remove_at(steps_of(part)) is not none
  rest = json.decode<Notebook>(without_part.json())
  expect read_notebook(damaged.json()) == Notebook { ..rest, salvaged_from: damaged.json() }
}

test "damage to the draft's name costs only the name" {
  text = json.encode(full_notebook()).replace(`"Ash"`, each("[[]]", "0.5"))
  unnamed = Draft { deck: full_work().deck }
  expect read_notebook(text) == Notebook { ..full_notebook(), draft: unnamed, salvaged_from: text }
}

// Each value in a save, with its path as `steps_of` reads them.
fn parts_of(saved: Remains, path: Str) -> List<(Text, Remains)> {
  var parts = List<(Text, Remains)>()
  if not path.is_empty() { parts.push((path[1..], saved)) }
  for name, _ in saved.if_sound<Map<Text, json.RawJson>>() else Map() {
    parts += parts_of(saved.field(name), "{path}/{name}")
  }

  for at, item in saved.items() { parts += parts_of(item, "{path}/{at}") }
  parts
}

// This finds the numbers for itself, so it covers a field that's added later.
test "any negative number in a save is damage, just as a word would be in its place" {
  parts = parts_of(Remains { text: json.encode(full_notebook()) }, "")
  paths = parts.filter(it => it.1.if_sound<Int>() is not none).map(it => it.0)
  expect paths.has("work_by_burn/1/1/study/solved_in")
  negative = each("-1", "-4", "{Int.min_value()}")

  // A card's id only has to differ from the others, and is never shown.
  for path in paths.filter(it => not it.ends_with("id")) {
    var damaged = saved_tree(), worded = saved_tree()
    expect damaged.put_at(steps_of(path), json.parse(negative).tree())
    expect worded.put_at(steps_of(path), json.parse(`"ash"`).tree())
    rest = read_notebook(worded.json()) else panic("nothing was read")
    is_as_damaged = read_notebook(damaged.json())
      == Notebook { ..rest, salvaged_from: damaged.json() }
    expect (path, is_as_damaged) == (path, true)
  }
}

// This finds the names for itself, so it covers a field that's added later.
test "any damaged name in a save is damage, and costs just what damage to its value would" {
  set_time_limit(2m)
  sound = json.encode(Notebook { ..full_notebook(), shared_burn: meadow() })
  fields = parts_of(Remains { text: sound }, "").filter(it => not it.0[it.0.size - 1].is_digit())
  expect fields.any(it => it.0 == "work_by_shared_burn/1/1/study/patches/1/ferns")
  for (path, value) in fields {
    var misnamed = json.parse(sound).tree(), spoiled = json.parse(sound).tree()
    expect misnamed.remove_at(steps_of(path)) is not none
    expect misnamed.put_at(steps_of("{path}x"), json.parse(value.text).tree())
    expect spoiled.put_at(steps_of(path), json.parse("0.5").tree())
    rest = read_notebook(spoiled.json()) else panic("nothing was read")
    is_as_damaged = read_notebook(misnamed.json())
      == Notebook { ..rest, salvaged_from: misnamed.json() }
    expect (path, is_as_damaged) == (path, true)
  }
}

// ## Burn numbers and clues

test "whatever burns a save names, just those from 1 to 999 are kept, and the rest are damage" (
  current: Int,
  others: List<Int>,
) {
  (opened_at, worked_on) = each((current, 1), (999, 999), (1000, 1), (1, 1000), (1, 0))
  var numbers: List<Int> = [worked_on]
  for it in others {
    if not numbers.has(it) { numbers.push(it) }
  }

  work_by_burn = numbers.map(number => (number, old_work(1, 2).1))
  text = json.encode(OldNotebook { burn_number: opened_at, work_by_burn })
  found = read_notebook(text) else panic("nothing was read")
  expect found.burn_number == (if 1 <= opened_at <= 999 { opened_at } else { 1 })
  expect found.work_by_burn.keys().map(it => Int(it)) == numbers.filter(it => 1 <= it <= 999)
  expect found.work_by_burn.all((_, it) => it.study.moves() == 2)
  is_sound = (numbers + [opened_at]).all(it => 1 <= it <= 999)
  expect found.salvaged_from == (if is_sound { none } else { some(text) })
}

fn text_with_clues(at: Place, clues: Int) -> Text {
  var book = full_notebook()
  marked = json.decode<Work>(json.encode(full_work()).replace(`"clues":1`, `"clues":` + "{clues}"))
  match at {
    :numbered(number) => book.work_by_burn[number] = marked
    :shared(shared) => book.work_by_shared_burn[shared] = marked
  }

  json.encode(book)
}

// Wild Burn 7 has five laws, and Wild Burn 16 has four.
test "on any kind of burn, a save counts at most one clue for each law, and loses nothing else" {
  set_time_limit(2m)
  at: Place = each(
    Place.numbered(1),
    Place.numbered(6),
    Place.numbered(7),
    Place.numbered(16),
    Place.shared(two_step()),
    Place.shared(meadow()),
  )
  law_count = at.burn().laws.cards.size
  for clues in [0, 1, 2, 3, 4, 5, 6, 7, 99, 1 << 56] {
    text = text_with_clues(at, clues)
    rest = json.decode<Notebook>(text_with_clues(at, min(clues, law_count)))
    found = read_notebook(text) else panic("nothing was read")
    expect found.work_at(at)?.study.clues == min(clues, law_count)
    expect found == Notebook { ..rest, salvaged_from: if clues > law_count { text } else { none } }
  }
}

// ## Cards' ids

test "whatever ids a save has, each card is read, and can be discarded and put back alone" (
  ids: List<Int>,
  next_id: Int,
) {
  damaged = text_with_ids(ids, next_id).replace(`"par":5`, each(`"par":5`, `"par":"ash"`))
  found = read_notebook(damaged) else panic("nothing was read")
  expect found.work_by_burn.get(2)?.deck == full_work().deck
  cards_read = found.work_by_burn.get(1)?.deck else panic("the burn was lost")
  written = List.filled_by(ids.size, card_numbered)
  expect cards_read.theory().cards == written
  for at in 0..ids.size {
    var edited = copy cards_read, pile = Pile {}
    discard = pile.add(edited, edited.entries[at].id) else panic("the card is in the deck")
    edited.discard(discard.entry.id)
    expect edited.theory().cards == written[..at] + written[at + 1..]
    edited.add(cards.dies(:puff))
    edited.restore(discard)
    expect edited.theory().cards == written + [cards.dies(:puff)]
  }
}

fn with_shared_deck(written: Deck) -> Notebook {
  Notebook { work_by_shared_burn: Map.of([two_step()], it => (it, Work { deck: written })) }
}

fn with_draft_deck(written: Deck) -> Notebook { Notebook { draft: Draft { deck: written } } }

test "a shared burn's cards, and the draft's, are numbered afresh if their ids are damaged" {
  var twins = deck_of([card_numbered(0), card_numbered(1)])
  twins.entries[1].id = 1
  apart = deck_of(twins.theory().cards)
  for (damaged, mended) in [
    (with_shared_deck(twins), with_shared_deck(apart)),
    (with_draft_deck(twins), with_draft_deck(apart)),
  ] {
    text = json.encode(damaged)
    expect read_notebook(text) == Notebook { ..mended, salvaged_from: text }
  }
}

test "Undo still works in a replaced draft whose deck was damaged" {
  var tree = json.parse(json.encode(Notebook { draft: replaced_draft() })).tree()
  part = each("draft/deck", "draft/deck/next_id", "draft/first_id")
  expect tree.put_at(steps_of(part), json.parse(`"ash"`).tree())
  var found = copy read_notebook(tree.json())?.draft else panic("nothing was read")
  found.deck.add(card_numbered(0))
  for entry in copy found.deck.entries {
    found.deck.discard(entry.id)
    found.restore(Discard { entry, above: [] })
    expect found.deck.entries.has(entry)
  }
}
