// What the page does with a damaged save. rules/salvage.tests tries each part of a save in turn.
import json
import test_tabs { css, open_blank_tab, open_tab }
import ./helpers {
  address_of, burn_rows, damage_notice, heading, open_old_notebook, open_saved, take_clue,
  write_card,
}
import ./rules/example_saves { full_notebook, old_work, steps_of, text_with_ids }
import ./rules/examples { fern_sprouts, meadow, two_step }
import ./rules/link
import ./rules/saved_work { Notebook }

with test_tabs

// ## The notice and the copy

test "a player whose score was lost to damage is told" {
  tab = open_saved(`{"work_by_burn":[[1,{"study":{"solved_in":"ash"}}]]}`)
  expect tab.is_visible(damage_notice)
}

test "a save that isn't JSON gives a fresh start, and a copy of it is kept" {
  text = json.encode(full_notebook()).first_bytes(500)
  tab = open_saved(text)
  tab.click("Clue")
  expect tab.texts(css("#scoreline")) == ["Find 3 secret laws · 1 move · par 5"]
  expect tab.stored(:local, "notebook.unread") == text
}

test "the damaged text is kept even if the first save finds the storage full" {
  text = `{"work_by_burn":[[1,{"study":{"solved_in":"ash"}}]]}`
  tab = open_saved(text)
  for is_full in [true, false] {
    tab.set_storage_full(is_full)
    take_clue(tab)
  }

  expect tab.stored(:local, "notebook.unread") == text
}

type Arrival = on_opening | from_another_tab | unheard

test "a save that isn't read as it stands is reported once, and a copy is kept" {
  set_time_limit(2m)
  sound = json.encode(Notebook { ..full_notebook(), burn_number: 1 })
  text = each(
    sound,
    sound.first_bytes(500),
    sound.replace(`"par":5`, `"par":"ash"`),
    text_with_ids([1, 1], 2),
  )
  (arrival, is_full) = each(
    (Arrival.on_opening, false),
    (Arrival.on_opening, true),
    (Arrival.from_another_tab, true),
    (Arrival.unheard, false),
  )
  tab = open_saved(if arrival == :on_opening { text } else { sound })
  if arrival != :on_opening {
    tab.store(:local, "notebook", text, is_heard: arrival != :unheard)
  }

  notices = if text == sound { 0 } else { 1 }
  if arrival != :unheard {
    expect tab.count(css(".toasts > *"), showing: damage_notice) == notices
  }

  for has_no_room in [is_full, false] {
    tab.set_storage_full(has_no_room)
    take_clue(tab)
  }

  expect tab.count(css(".toasts > *"), showing: damage_notice) == notices
  expect tab.stored(:local, "notebook.unread") == (if text == sound { none } else { some(text) })
  tab.reload()
  expect not tab.is_visible(damage_notice)
}

test "a link that's opened over a damaged save still gets the notice and the copy" {
  text = `{"work_by_burn":[[1,{"study":{"solved_in":"ash"}}]]}`
  tab = open_blank_tab()
  tab.store(:local, "notebook", text)
  tab.visit(address_of(two_step()))
  expect tab.has_text(css("#story"), "Two Step.")
  expect tab.count(css(".toasts > *"), showing: damage_notice) == 1
  expect tab.stored(:local, "notebook.unread") == text
}

// ## The sound work is kept

test "a save whose burn number or planting is damaged opens with the first planting" {
  tab = open_saved(each(`{"burn_number":0}`, `{"work_by_burn":[[1,{"planting":{"rows":[]}}]]}`))
  expect tab.texts(css("#packing")) == ["14 situations · ✦ 14 new"]
}

test "a damaged burn costs no other burn its score, even after the next save" {
  sound = json.encode(old_work(1, 6, is_solved: true))
  damaged = each(`[2,{"planting":{"rows":[]}}]`, `[2,"ash"]`, `["two",{}]`)
  text = `{"burn_number":2,"work_by_burn":[` + "{sound},{damaged}" + `]}`
  tab = open_saved(text)
  expect burn_rows(tab)[..2] == ["1 Cinder Flat Solved in 6 moves ★★☆", "2 Whorl Ridge"]
  expect tab.texts(css("#packing")) == ["14 situations · ✦ 14 new"]
  tab.click("Clue")
  tab.reload()
  expect burn_rows(tab)[..2]
    == ["1 Cinder Flat Solved in 6 moves ★★☆", "2 Whorl Ridge 1 move so far"]
  expect tab.stored(:local, "notebook.unread") == text
}

test "a tab that hasn't heard of the damage saves over none of the sound work" {
  tab = open_saved(json.encode(Notebook {}))
  text = `{"work_by_burn":[[2,{"study":{"solved_in":4},"planting":{"rows":[]}}]]}`
  tab.store(:local, "notebook", text, is_heard: false)
  tab.click("Clue")
  tab.reload()
  expect burn_rows(tab)[..2]
    == ["1 Cinder Flat 1 move so far", "2 Whorl Ridge Solved in 4 moves ★★★"]
  expect tab.stored(:local, "notebook.unread") == text
}

test "a damaged name gets the notice and the copy, and costs only its own part" {
  set_time_limit(2m)
  (name, damaged, moves, card_count) = each(
    ("deck", "dack", "2 moves", 0),
    ("trials", "trails", "1 move", 1),
    ("study", "stud", "0 moves", 1),
    ("work_by_burn", "work_by_burm", "0 moves", 0),
  )
  tab = open_tab("/")
  for label in ["Clue", "Advance one season"] { tab.click(label) }
  write_card(tab, fern_sprouts)
  sound = tab.stored(:local, "notebook") else panic("nothing is saved")
  (before, some(after)) = sound.cut_text("\"{name}\"") else panic("the name isn't there")
  text = "{before}\"{damaged}\"{after}"
  tab.store(:local, "notebook", text, is_heard: false)
  tab.reload()
  expect heading(tab)[1] == "Find 3 secret laws · {moves} · par 5"
  expect tab.count(css(".sentence")) == card_count and tab.is_visible(damage_notice)
  tab.click("Clue")
  expect tab.stored(:local, "notebook.unread") == text
}

// ## Burn numbers, scores and clues

test "a save that names a burn that doesn't exist opens at the first, with a short list" {
  set_time_limit(2m)
  text = each(
    `{"burn_number":1000000,"work_by_burn":[[1,{"study":{"solved_in":3}}],[1000,{}]]}`,
    `{"work_by_burn":[[1,{"study":{"solved_in":3}}],[0,{}]]}`,
  )
  tab = open_saved(text)
  expect tab.has_text(css("#story"), "Cinder Flat.")
  expect tab.texts(css("#scoreline")) == ["Solved · 3 moves · par 5"]
  expect tab.is_visible(damage_notice)
  expect burn_rows(tab).size == 7
  tab.click("Clue")
  expect tab.stored(:local, "notebook.unread") == text
}

test "a negative score is damage that costs only that score, and a score of 0 isn't" {
  set_time_limit(2m)
  (score, line) =
    each(("-4", "Find 4 secret laws · 2 moves · par 6"), ("0", "Solved · 0 moves · par 6"))
  first = `[1,{"study":{"solved_in":3}}]`
  second = `[2,{"study":{"clues":2,"solved_in":` + score + `}}]`
  tab = open_saved(`{"burn_number":2,"work_by_burn":[` + "{first},{second}" + `]}`)
  expect tab.texts(css("#scoreline")) == [line]
  expect tab.is_visible(damage_notice) == (score == "-4")
  expect burn_rows(tab)[0] == "1 Cinder Flat Solved in 3 moves ★★★"
}

test "a save with more clues than laws is damaged, and opens with one for each law" {
  set_time_limit(2m)
  (clues, shown) = each((99, 3), (3, 3), (2, 2))
  text = `{"work_by_burn":[[1,{"study":{"clues":` + "{clues}" + `}}]]}`
  tab = open_saved(text)
  expect heading(tab)[1] == "Find 3 secret laws · {shown} moves · par 5"
  expect tab.count(css(".clues p")) == shown and tab.is_visible(damage_notice) == (clues == 99)
  tab.click("Advance one season")
  expect tab.stored(:local, "notebook.unread") == (if clues == 99 { some(text) } else { none })
}

// ## Cards' ids

test "two saved cards with one id aren't discarded together" {
  tab = open_saved(text_with_ids([1, 1], 2))
  tab.click(css("li:last-child .face > button:last-child"))
  expect tab.count(css(".sentence")) == 1
}

test "a card's id that's too large to count on from doesn't cost the whole page" {
  tab = open_saved(text_with_ids([Int.max_value()], 2).replace(`"par":5`, `"par":"ash"`))
  tab.click("New card")
  expect tab.count(css(".sentence")) == 2
}

// ## Shared burns

// Cinder Flat is solved, the meadow has had a clue, and Two Step, which is current, a trial.
fn save_with_shared_burns() -> Text {
  tab = open_old_notebook(2, [old_work(1, 3, is_solved: true)])
  for (shared, label) in [(meadow(), "Clue"), (two_step(), "Advance one season")] {
    tab.visit(address_of(shared))
    tab.click(label)
  }

  text = tab.stored(:local, "notebook") else panic("nothing is saved")
  tab.close()
  text
}

// The second law is in the code's 9th to 14th characters.
test "a shared burn whose law is damaged is dropped, and its link opens it afresh" {
  set_time_limit(2m)
  code = link.code_for(two_step())
  sound = save_with_shared_burns()

  // The save names the burn twice: with its work, and as the current one.
  ending = each("", `",{`)
  text = sound.replace(code + ending, "{code[..10]}??{code[12..]}{ending}")
  tab = open_saved(text)
  expect tab.has_text(css("#story"), "Cinder Flat.") and tab.is_visible(damage_notice)
  expect tab.texts(css("#scoreline")) == ["Solved · 3 moves · par 5"]
  expect burn_rows(tab)[..2]
    == ["{meadow().name} 1 move so far", "1 Cinder Flat Solved in 3 moves ★★★"]
  tab.visit(address_of(two_step()))
  expect heading(tab)
    == ["Two Step. Somebody made this burn.", "Find 3 secret laws · 0 moves · par 6"]
  expect tab.stored(:local, "notebook.unread") == text
}

test "a shared burn whose trial is damaged loses only that" {
  set_time_limit(2m)
  var tree = json.parse(save_with_shared_burns()).tree()
  expect tree.put_at(steps_of("work_by_shared_burn/1/1/study/trials/0"), json.parse("0").tree())
  tab = open_saved(tree.json())
  expect heading(tab)
    == ["Two Step. Somebody made this burn.", "Find 3 secret laws · 0 moves · par 6"]
  expect tab.is_visible(damage_notice)
}
