import test_tabs { BrowserTab, css, open_tab, wait }
import ./helpers {
  address_of, burn_rows, go_to, heading, open_saved, open_with_few_frames, read_plot, remove_burn,
  start_over, submit_cards, take_clue, without_origin, write_card,
}
import ./rules/examples {
  fern_dies, fern_sprouts, meadow, odd_name, puff_sprouts, shared, two_step,
}
import ./rules/link

with test_tabs

const story = "Two Step. Somebody made this burn."
const damaged = "That link is damaged."

test "a shared burn is played as any other is, but has no next burn" {
  set_time_limit(3m)
  tab = open_with_few_frames(address_of(two_step()))
  expect heading(tab) == [story, "Find 3 secret laws · 0 moves · par 6"]
  tab.click("Advance one season")
  wait(2s)
  (before, after) = (read_plot(tab, "#planting").join(""), read_plot(tab, "#outcome").join(""))
  sprouted = List.filled_by(42, i => if before[i] == after[i] { "" } else { after[i..i + 1] })
  expect sprouted.sorted().join("") == "fffpppp"
  expect tab.has_text(css("#fit"), "of your 14 findings")

  for card in [fern_sprouts, puff_sprouts] { write_card(tab, card) }
  expect tab.texts(css("#price")) == ["Costs a move if it's wrong"]
  submit_cards(tab)
  expect tab.has_text(css("#verdict"), "goes wrong in 20 of the 336 situations")
  expect tab.texts(css("#verdict figcaption"))[0] == "The middle cell Ashfern beside 3 ferns"
  expect heading(tab)[1] == "Find 3 secret laws · 2 moves · par 6"
  tab.click("Back to the plot")
  expect tab.has_text(css("#fit"), "of your 15 findings")

  for _ in 0..2 { tab.click(css("li:last-child .face > button:last-child")) }
  for card in [fern_dies, puff_sprouts, fern_sprouts] { write_card(tab, card) }
  submit_cards(tab)
  expect tab.texts(css("#score")) == ["★★★ Solved in 2 moves. Par is 6."]
  expect tab.texts(css(".laws li")) == [
    "Ashfern sprouts beside exactly 2 ferns.",
    "Smokepuff sprouts beside exactly 1 bell and no ferns.",
    "Ashfern dies beside at least 3 ferns.",
  ]
  expect not tab.is_visible("Next burn") and not tab.is_visible("That was the last burn.")

  go_to(tab, "Cinder Flat")
  rows = burn_rows(tab)
  expect rows.size == 8 and rows[..2] == ["Two Step Solved in 2 moves ★★★", "1 Cinder Flat"]
  go_to(tab, "Two Step")
  start_over(tab)
  expect heading(tab) == [story, "Find 3 secret laws · 0 moves · par 6"]
}

test "a link is followed once, finds its work again, and is another burn in another order" {
  set_time_limit(2m)
  tab = open_tab(address_of(two_step()))
  expect tab.address() == "/"
  for _ in 0..2 { take_clue(tab) }
  expect tab.texts(css(".clues p"))[1] == "Smokepuff sprouts. Count the bells and ferns."
  go_to(tab, "Whorl Ridge")
  tab.reload()
  expect tab.has_text(css("#story"), "Whorl Ridge.")

  tab.visit(address_of(two_step()))
  expect heading(tab) == [story, "Find 3 secret laws · 2 moves · par 6"]
  expect burn_rows(tab)[..2] == ["Two Step 2 moves so far", "1 Cinder Flat"]
  tab.visit(address_of(shared("Two Step", [fern_dies, puff_sprouts, fern_sprouts])))
  expect heading(tab) == [story, "Find 3 secret laws · 0 moves · par 6"]
  tab.visit(address_of(two_step()))
  tab.reload()
  expect heading(tab)[1] == "Find 3 secret laws · 2 moves · par 6"
  expect burn_rows(tab)[..3] == ["Two Step 2 moves so far", "Two Step", "1 Cinder Flat"]
}

test "a name is shown as it was typed, and fits a phone" {
  set_time_limit(2m)
  burn = each(meadow(), shared("W".repeat(40), meadow().laws.cards))
  tab = open_tab(address_of(burn))
  tab.resize(360, 740)
  expect heading(tab)
    == ["{burn.name}. Somebody made this burn.", "Find 2 secret laws · 0 moves · par 4"]
  expect not tab.overflows_horizontally(css("html"))
  for card in burn.laws.cards { write_card(tab, card) }
  submit_cards(tab)
  expect tab.texts(css(".laws h3")) == ["The laws of {burn.name}"]
  expect not tab.overflows_horizontally(css("html"))
  tab.click("Burns")
  expect tab.texts(css(".burn"))[0] == "{burn.name} Solved in 0 moves ★★★"
  expect not tab.overflows_horizontally(css("dialog[open]"))
  for question in ["Start this burn over", "Remove this burn"] {
    tab.click(question)
    expect not tab.overflows_horizontally(css("dialog.confirm"))
    tab.click("Cancel")
  }
}

// rules/link.tests tries every cut, and every character in every place.
test "a damaged link gets a notice, and changes nothing else" {
  set_time_limit(2m)
  code = link.code_for(two_step())
  tab = open_tab("/")
  go_to(tab, "Whorl Ridge")
  for label in ["Clue", "Field notes"] { tab.click(label) }
  saved = tab.stored(:local, "notebook")
  changed = [0, code.size / 2, code.size - 1].map(at => "{code[..at]}_{code[at + 1..]}")
  for wrong in changed + ["{code[..code.size - 1]}", "{code[..code.size / 2]}", "%E7%81%AB%ff"] {
    expect not tab.is_visible(damaged)
    tab.visit("/#{wrong}")
    expect tab.is_visible(damaged) and tab.stored(:local, "notebook") == saved
    expect tab.has_text(css("#story"), "Whorl Ridge.")
      and tab.has_text(css("#scoreline"), "· 1 move ·")
    tab.reload()
  }

  for _ in 0..2 { tab.visit("/#ash") }
  expect tab.count(css(".toasts > *"), showing: damaged) == 1
  tab.click("Burns")
  expect not tab.is_visible("Shared burns")
  tab.press("escape")
  tab.visit("/#{code}")
  tab.click("Burns")
  expect tab.is_visible("Shared burns") and not tab.is_visible(damaged)
}

test "opening a link leaves a wild burn its stars, and brings nothing along from it" {
  set_time_limit(2m)
  tab = open_saved(`{"burn_number":7,"work_by_burn":[[7,{"study":{"solved_in":8}}]]}`)
  for label in ["Clear plot", "Clue", "Hillside"] { tab.click(label) }
  tab.visit(address_of(two_step()))
  expect tab.is_disabled("Undo planting") and tab.count(css(".clues p")) == 0
  expect burn_rows(tab)[7..] == ["7 Wild Burn 7 Solved in 8 moves ★★☆", "8 Wild Burn 8"]
}

test "the list offers the current shared burn's link, and removes it only after a yes" {
  set_time_limit(2m)
  tab = open_tab("/?from=mail#{link.code_for(two_step())}")
  tab.click("Clue")
  tab.visit(
    "/?from=mail#{link.code_for(shared("Two Step", [fern_dies, puff_sprouts, fern_sprouts]))}"
  )
  tab.click("Burns")
  tab.click(css(".burn", showing: "1 move"))
  for label in ["Burns", "Copy link"] { tab.click(label) }
  expect without_origin(tab.copied() else "") == address_of(two_step())

  saved = tab.stored(:local, "notebook")
  for label in ["Remove this burn", "Cancel"] { tab.click(label) }
  expect tab.stored(:local, "notebook") == saved and tab.has_text(css("#story"), story)
  for label in ["Remove this burn", "Remove"] { tab.click(label) }
  expect tab.has_text(css("#story"), "Cinder Flat.") and tab.count(css("dialog")) == 0
  tab.click("Burns")
  expect tab.texts(css(".burn"))[..2] == ["Two Step", "1 Cinder Flat"]
  expect not tab.is_visible("Copy link") and not tab.is_visible("Remove this burn")
  tab.press("escape")

  tab.visit(address_of(two_step()))
  expect heading(tab) == [story, "Find 3 secret laws · 0 moves · par 6"]
  tab.click("Burns")
  expect tab.count(css("ul > li:nth-child(2):last-child [aria-current]")) == 1
}

test "a discarded card goes back to its shared burn, but not once that has been removed" {
  set_time_limit(2m)
  (is_removed, is_reopened) = each((false, false), (true, false), (true, true))
  tab = open_tab(address_of(two_step()))
  write_card(tab, fern_sprouts)
  tab.click("Discard: Ashfern sprouts beside exactly 2 ferns.")
  if is_removed { remove_burn(tab) } else { go_to(tab, "Cinder Flat") }
  if is_reopened { tab.visit(address_of(two_step())) }
  tab.click("Undo")
  expect tab.count(css(".sentence")) == 0
  expect burn_rows(tab).has("Two Step") == (is_reopened or not is_removed)
  tab.visit(address_of(two_step()))
  expect tab.count(css(".sentence")) == (if is_removed { 0 } else { 1 })
}

test "a question is about the burn that it named, whatever another tab opens meanwhile" {
  set_time_limit(2m)
  first = open_tab(address_of(two_step()))
  for label in ["Burns", "Remove this burn"] { first.click(label) }
  second = open_tab(address_of(meadow()))
  second.click("Clue")
  first.click("Remove")
  for tab in [first, second] {
    expect burn_rows(tab)[..2] == ["{odd_name} 1 move so far", "1 Cinder Flat"]
  }
}

test "a tab that hasn't heard of a removal neither brings the burn back nor works on another" {
  tab = open_tab(address_of(two_step()))
  tab.store(:local, "notebook", `{}`, is_heard: false)
  tab.click("Clue")
  expect heading(tab)[1] == "Find 3 secret laws · 0 moves · par 5"
  expect burn_rows(tab)[0] == "1 Cinder Flat"
}
