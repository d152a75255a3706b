// Starting a draft from a burn.
import json
import test_tabs { BrowserTab, css, open_tab }
import ./helpers {
  address_of, burn_rows, go_to, heading, link_in, open_saved, open_still, open_workshop, readiness,
  remove_burn, sentences, start_over, submit_cards, write_card, write_right_cards,
}
import ./rules/burns
import ./rules/cards { Card }
import ./rules/examples { fern_sprouts, puff_sprouts, shared, two_step }

with test_tabs

const offer = "Start a draft from this burn"
const question = "Replace your draft?"

const cinder_flat: List<Text> = [
  "Ashfern sprouts beside exactly 2 ferns.",
  "Emberbell sprouts beside at least 3 ferns.",
  "Smokepuff dies beside no plants.",
]

const whorl_ridge: List<Text> = [
  "Emberbell sprouts beside exactly 2 bells.",
  "Emberbell spreads over a fern beside at least 2 bells.",
  "Smokepuff spreads over a bell beside at least 2 puffs.",
  "Ashfern spreads over a puff beside at least 2 ferns.",
]

fn open_solved(number: Int) -> BrowserTab {
  work = `{"study":{"solved_in":2}}`
  tab = open_saved("\{\"burn_number\":{number},\"work_by_burn\":[[{number},{work}]]}")
  tab.set_reduced_motion(true)
  tab
}

fn solve(tab: BrowserTab, laws: [Card]) {
  for law in laws { write_card(tab, law) }
  submit_cards(tab)
}

fn start_draft(tab: BrowserTab) {
  for label in ["Burns", offer] { tab.click(label) }
}

fn is_offered(tab: BrowserTab) -> Bool {
  tab.click("Burns")
  is_there = tab.is_visible(offer)
  tab.press("escape")
  is_there
}

fn draft_in(tab: BrowserTab) -> (Text, List<Text>) { (tab.value("Name"), sentences(tab)) }

test "a draft gets the burn's own laws, whatever the theory says, and leaves the theory alone" {
  set_time_limit(2m)
  tab = open_still("/")
  write_right_cards(tab)
  submit_cards(tab)
  start_draft(tab)
  expect tab.count(css("dialog")) == 0 and draft_in(tab) == ("Cinder Flat", cinder_flat)
  expect readiness(tab) == "Ready to share · par 5" and tab.texts(css("#season")) == ["Season 0"]

  tab.click("Back to the plot")
  expect tab.has_text(css("#story"), "Cinder Flat.")
  expect heading(tab)[1] == "Solved · 0 moves · par 5"
  expect sentences(tab) == [
    "Smokepuff dies beside no plants.",
    "Ashfern sprouts beside exactly 2 ferns.",
    "Emberbell sprouts beside at least 2 ferns.",
  ]
}

test "a shared burn's draft has its link until it's changed, and is then another burn" {
  set_time_limit(3m)
  address = "/#AwgAAADAAABgdAAAFoNUd28gU3RlcA774378a4"
  tab = open_still(address)
  tab.click("Clue")
  solve(tab, two_step().laws.cards)
  start_draft(tab)
  expect link_in(tab) == address and tab.count(css(".editor")) == 0

  tab.click(css(".sentence", showing: "Ashfern dies"))
  tab.click("3 ferns")
  expect sentences(tab)[2] == "Ashfern dies beside at least 4 ferns."
  expect link_in(tab) == "/#AwgAAADAAABgdAAAFQNUd28gU3RlcA8adc993b"
  tab.visit(link_in(tab))
  expect heading(tab)[1] == "Find 3 secret laws · 0 moves · par 6"
  expect burn_rows(tab)[..3] == ["Two Step Solved in 1 move ★★★", "Two Step", "1 Cinder Flat"]
  go_to(tab, "Solved in 1 move")
  tab.click("Hillside")
  expect tab.texts(css(".laws li"))[2] == "Ashfern dies beside at least 3 ferns."
}

test "a draft with work in it is replaced only after a yes" {
  set_time_limit(3m)
  tab = open_still("/")
  open_workshop(tab)
  tab.type("Name", "Mine")
  write_card(tab, fern_sprouts)
  go_to(tab, "Whorl Ridge")
  solve(tab, burns.numbered(2).laws.cards)
  saved = tab.stored(:local, "notebook")
  start_draft(tab)
  expect tab.is_visible(question)
  for label in ["Cancel", "Close"] { tab.click(label) }
  expect tab.has_text(css("#story"), "Whorl Ridge.") and tab.stored(:local, "notebook") == saved
  open_workshop(tab)
  expect draft_in(tab) == ("Mine", cinder_flat[..1])

  for label in ["Step", "Back to the plot"] { tab.click(label) }
  start_draft(tab)
  tab.click("Replace")
  expect tab.count(css("dialog")) == 0 and tab.texts(css("#season")) == ["Season 0"]
  for _ in 0..2 {
    expect draft_in(tab) == ("Whorl Ridge", whorl_ridge)
    expect readiness(tab) == "Ready to share · par 6"
    tab.reload()
  }
}

test "any card is work, and so is a name that's more than spaces" {
  set_time_limit(2m)
  (name, has_card, is_asked) = each(
    ("Mine", false, true),
    ("", true, true),
    ("   ", false, false),
    ("\u{3000}\u{a0}", false, false),
  )
  tab = open_solved(2)
  open_workshop(tab)
  tab.type("Name", name)
  if has_card { tab.click("New card") }
  tab.click("Back to the plot")
  start_draft(tab)
  expect tab.is_visible(question) == is_asked
  if is_asked { tab.click("Replace") }
  expect draft_in(tab) == ("Whorl Ridge", whorl_ridge)
}

test "a wild burn's draft is shared as a burn of its own, and the workshop has no such offer" {
  set_time_limit(3m)
  tab = open_still("/")
  go_to(tab, "Wild Burn 7")
  solve(tab, burns.numbered(7).laws.cards)
  start_draft(tab)
  (name, laws) = draft_in(tab)
  expect name == "Wild Burn 7" and laws.size == 5
  expect laws[0] == "Smokepuff sprouts beside exactly 1 puff."
  expect laws[4] == "Emberbell dies beside 2 or 3 plants."
  expect tab.count(css(".standing")) == 0 and readiness(tab) == "Ready to share · par 7"
  expect not is_offered(tab)

  tab.visit(link_in(tab))
  expect heading(tab)
    == ["Wild Burn 7. Somebody made this burn.", "Find 5 secret laws · 0 moves · par 7"]
  rows = burn_rows(tab)
  expect rows[0] == "Wild Burn 7" and rows[7] == "7 Wild Burn 7 Solved in 0 moves ★★★"
}

test "it isn't offered on an unsolved burn, whose laws it would give away" {
  set_time_limit(2m)
  tab = open_solved(1)
  expect is_offered(tab)
  for name in ["Whorl Ridge", "Wild Burn 7"] {
    go_to(tab, name)
    expect not is_offered(tab)
  }

  tab.visit(address_of(two_step()))
  solve(tab, [fern_sprouts])
  expect not is_offered(tab)
  go_to(tab, "Cinder Flat")
  start_over(tab)
  expect not is_offered(tab)
}

// Leaves the draft with one card, and Undo on offer for another.
fn discard_from_draft(tab: BrowserTab) {
  open_workshop(tab)
  for card in [puff_sprouts, fern_sprouts] { write_card(tab, card) }
  tab.click("Discard: Smokepuff sprouts beside exactly 1 bell and no ferns.")
}

test "Undo brings back the new draft's cards, and none of the old one's" {
  set_time_limit(2m)
  tab = open_solved(1)
  discard_from_draft(tab)
  tab.click("Back to the plot")
  start_draft(tab)
  for label in ["Replace", "Undo"] { tab.click(label) }
  expect sentences(tab) == cinder_flat
  tab.click("Discard: {cinder_flat[1]}")
  expect sentences(tab) == [cinder_flat[0], cinder_flat[2]]
  tab.click("Undo")
  expect sentences(tab) == cinder_flat
}

test "Undo brings no old card into a draft that another tab has replaced" {
  set_time_limit(2m)
  maker = open_solved(1)
  discard_from_draft(maker)
  player = open_still("/")
  start_draft(player)
  player.click("Replace")
  maker.click("Undo")
  for tab in [maker, player] { expect sentences(tab) == cinder_flat }
}

test "Undo still brings back the draft's card after a cancel, and a theory's card after a yes" {
  set_time_limit(2m)
  tab = open_solved(1)
  discard_from_draft(tab)
  tab.click("Back to the plot")
  start_draft(tab)
  for label in ["Cancel", "Make a burn", "Undo"] { tab.click(label) }
  expect sentences(tab).size == 2

  tab.click("Back to the plot")
  write_card(tab, fern_sprouts)
  tab.click("Discard: {cinder_flat[0]}")
  start_draft(tab)
  for label in ["Replace", "Undo", "Back to the plot"] { tab.click(label) }
  expect sentences(tab) == cinder_flat[..1]
}

test "a draft that this tab hasn't heard of is asked about too" {
  tab = open_solved(1)
  text = `{"work_by_burn":[[1,{"study":{"solved_in":2}}]],"draft":{"name":"Mine"}}`
  tab.store(:local, "notebook", text, is_heard: false)
  start_draft(tab)
  expect tab.is_visible(question)
  tab.click("Cancel")
  expect tab.stored(:local, "notebook") == text
}

test "a draft that there was no room to save is asked about too" {
  tab = open_solved(1)
  tab.set_storage_full(true)
  name_draft(tab, "Mine")
  start_draft(tab)
  for label in ["Cancel", "Make a burn"] { tab.click(label) }
  expect draft_in(tab) == ("Mine", [])
}

fn name_draft(tab: BrowserTab, name: Str) {
  open_workshop(tab)
  tab.type("Name", name)
  tab.click("Back to the plot")
}

test "a yes never copies the unsolved burn that another tab has gone to meanwhile" {
  set_time_limit(2m)
  first = open_solved(1)
  name_draft(first, "Mine")
  start_draft(first)
  go_to(open_still("/"), "Whorl Ridge")
  first.click("Replace")
  expect draft_in(first) == ("Cinder Flat", cinder_flat)
}

test "a yes keeps the draft if another tab has started the burn over or removed it meanwhile" {
  set_time_limit(3m)
  first = open_still(address_of(shared("Ash", [fern_sprouts])))
  solve(first, [fern_sprouts])
  name_draft(first, "Mine")
  start_draft(first)
  second = open_still("/")
  if each(true, false) { start_over(second) } else { remove_burn(second) }
  first.click("Replace")
  expect first.is_visible("That burn is no longer solved, so your draft was kept.")
  first.click("Make a burn")
  expect draft_in(first) == ("Mine", [])
}

fn saved_burns(tab: BrowserTab) -> Text {
  var saved = json.parse(tab.stored(:local, "notebook") else panic("nothing is saved")).tree()
  expect saved.remove_at(["draft"]) is not none
  saved.json()
}

test "starting a draft and editing it changes nothing else in the save" {
  set_time_limit(3m)
  tab = open_still(address_of(two_step()))
  for label in ["Clue", "Advance one season"] { tab.click(label) }
  solve(tab, two_step().laws.cards)
  before = saved_burns(tab)
  start_draft(tab)
  tab.type("Name", "Three Step")
  tab.click(css(".sentence", showing: "Ashfern dies"))
  for label in ["3 ferns", "Discard: {cinder_flat[0]}", "Undo", "New card"] { tab.click(label) }
  tab.focus(css(".draft li:last-child > button"))
  for key in ["space", "up", "space"] { tab.press(key) }
  expect sentences(tab).size == 4 and saved_burns(tab) == before
}

test "a draft can be started, kept and replaced by keyboard" {
  set_time_limit(2m)
  tab = open_solved(1)
  for is_asked in [false, true] {
    tab.press_in("Burns", "enter")
    for _ in 0..8 { tab.press("tab") }
    expect tab.is_focused(offer)
    tab.press("enter")
    if is_asked {
      tab.press("escape")
      expect tab.is_focused(offer) and not tab.is_visible(question)
      tab.press("space")
      expect tab.is_focused("Cancel")
      for key in ["tab", "enter"] { tab.press(key) }
    }

    expect tab.is_focused("Name") and draft_in(tab) == ("Cinder Flat", cinder_flat)
    for key in ["x", "shift+tab", "enter"] { tab.press(key) }
  }
}

test "the offer and its question fit a phone" {
  set_time_limit(2m)
  tab = open_still(address_of(shared("W".repeat(40), [fern_sprouts])))
  tab.resize(360, 740)
  solve(tab, [fern_sprouts])
  name_draft(tab, "Mine")
  tab.click("Burns")
  list = tab.bounding_box(css("dialog[open]"))
  for button in tab.bounding_boxes(css("dialog[open] footer button")) {
    expect list.x <= button.x and button.x + button.width <= list.x + list.width
  }

  expect not tab.overflows_horizontally(css("dialog[open]"))
  tab.click(offer)
  expect not tab.overflows_horizontally(css("dialog.confirm"))
  tab.click("Replace")
  expect tab.value("Name") == "W".repeat(40) and not tab.overflows_horizontally(css("html"))
}
