import test_tabs { BrowserTab, css, open_tab }
import ../helpers {
  address_of, burn_rows, heading, link_in, open_still, open_workshop, readiness, sentences,
  without_origin, write_card,
}
import ../rules/cards { Card, sprouts }
import ../rules/examples {
  bell_sprouts, eager_fern_sprouts, fern_dies, fern_sprouts, meadow, odd_name, puff_dies,
  puff_sprouts, shared, two_step,
}

with test_tabs

fn make(name: Str, laws: [Card]) -> BrowserTab {
  tab = open_still("/")
  open_workshop(tab)
  tab.type("Name", name)
  for card in laws { write_card(tab, card) }
  tab
}

test "a draft's link opens it in another browser, and follows the order of its cards" {
  set_time_limit(2m)
  tab = make("  Two Step ", [fern_sprouts, puff_sprouts, fern_dies])
  expect readiness(tab) == "Ready to share · par 6" and link_in(tab) == address_of(two_step())
  tab.click("Copy link")
  expect tab.copied() == tab.value("Link") and tab.is_visible("Link copied")
  expect heading(open_tab(link_in(tab), browser: "friend"))
    == ["Two Step. Somebody made this burn.", "Find 3 secret laws · 0 moves · par 6"]

  tab.focus(css(".draft li:last-child > button"))
  for key in ["space", "up", "up", "space"] { tab.press(key) }
  tab.focus(css(".draft li:last-child > button"))
  for key in ["space", "up", "space"] { tab.press(key) }
  expect link_in(tab) == address_of(shared("Two Step", [fern_dies, puff_sprouts, fern_sprouts]))
}

test "the first check that a draft fails is told" {
  set_time_limit(3m)
  tab = make("", [])
  for name in ["", "   ", "W".repeat(41)] {
    tab.type("Name", name)
    expect readiness(tab) == "Name your burn, in 40 characters at most"
  }

  for name in ["🌱".repeat(40), "W".repeat(40)] {
    tab.type("Name", name)
    expect readiness(tab) == "A burn has 1 to 8 laws"
  }

  tab.click("New card")
  expect readiness(tab) == "Finish every card"
  expect tab.texts(css(".standing")) == ["Choose a count to finish this card"]
  tab.click("0 ferns")
  for count in 1..=6 { write_card(tab, sprouts(:fern).beside([count], :ferns)) }
  write_card(tab, fern_dies)
  expect readiness(tab) == "Ready to share · par 10"
  write_card(tab, puff_dies)
  expect readiness(tab) == "A burn has 1 to 8 laws"
}

const impossible = sprouts(:bell).beside([4], :ferns).beside([3], :bells)

test "just the cards that could each be taken out alone are marked" {
  set_time_limit(3m)
  (laws, marks): (List<Card>, List<Bool>) = each(
    ([fern_sprouts, eager_fern_sprouts], [true, false]),
    ([fern_sprouts, fern_sprouts], [true, true]),
    ([fern_sprouts, bell_sprouts, eager_fern_sprouts], [true, false, true]),
    ([fern_sprouts, impossible], [false, true]),
    ([bell_sprouts, eager_fern_sprouts], [false, false]),
  )
  tab = make("Ash", laws)
  expect tab.texts(css(".rule")).map(it => it.contains("Makes no difference")) == marks
  expect readiness(tab)
    == (if marks.has(true) {
      "Every card must make a difference"
    } else {
      "Ready to share · par 4"
    })
}

test "the draft is kept apart from every burn's work, and shows no evidence" {
  set_time_limit(3m)
  tab = open_still("/")
  tab.click("Advance one season")
  write_card(tab, fern_sprouts)
  open_workshop(tab)
  expect sentences(tab) == []
  for card in [fern_sprouts, bell_sprouts, puff_dies] { write_card(tab, card) }
  expect tab.count(css(".standing, .tally")) == 0 and not tab.screen().contains("finding")
  expect not tab.is_visible("Clue") and not tab.is_visible(css("#scoreline"))

  written = sentences(tab)
  tab.click("Discard: {written[0]}")
  expect sentences(tab) == written[1..]
  tab.click("Back to the plot")
  tab.click("Undo")
  expect sentences(tab) == written[..1] and tab.has_text(css("#scoreline"), "· 1 move ·")
  open_workshop(tab)
  tab.type("Name", "Cinder Flat")
  tab.reload()
  expect sentences(tab) == written and tab.value("Name") == "Cinder Flat"

  tab.visit(link_in(tab))
  tab.reload()
  expect heading(tab)
    == ["Cinder Flat. Somebody made this burn.", "Find 3 secret laws · 0 moves · par 5"]
  expect sentences(tab) == []
  expect burn_rows(tab)[..2] == ["Cinder Flat", "1 Cinder Flat 1 move so far"]
}

test "a link doesn't depend on the order that counts were pressed in, and the workshop fits a phone" {
  set_time_limit(2m)
  tab = make(odd_name, [bell_sprouts, sprouts(:fern).beside(each([2, 3], [3, 2]), :ferns)])
  expect link_in(tab) == address_of(meadow()) and readiness(tab) == "Ready to share · par 4"
  tab.type("Name", "W".repeat(40))
  for width in [320, 360, 601, 981, 1280] {
    tab.resize(width, 740)
    spilling = ["html", ".draft", ".sharing", ".results"].filter(
      part => tab.overflows_horizontally(css(part))
    )
    expect (width, spilling) == (width, [])
  }
}

test "in the workshop, neither the plot's keys nor the list touch the burn that was left" {
  tab = open_tab(address_of(two_step()))
  open_workshop(tab)
  saved = tab.stored(:local, "notebook")
  tab.press_in("New card", "a")
  tab.click("Burns")
  for offer in ["Start this burn over", "Remove this burn", "Copy link"] {
    expect not tab.is_visible(offer)
  }

  expect tab.stored(:local, "notebook") == saved
  tab.click(css(".burn", showing: "Two Step"))
  expect heading(tab)[1] == "Find 3 secret laws · 0 moves · par 6"
}

test "a burn can be made and its link copied by keyboard" {
  tab = open_tab("/")
  tab.press_in("Burns", "enter")
  expect tab.is_focused("Make a burn")
  tab.press("enter")
  expect tab.is_focused("Name")
  for key in ["a", "1", "tab", "enter", "tab", "tab", "tab", "tab", "space"] { tab.press(key) }
  expect sentences(tab) == ["Ashfern sprouts beside no ferns."]
  for _ in 0..9 { tab.press("tab") }
  tab.press("enter")
  expect without_origin(tab.copied() else "")
    == address_of(shared("a1", [sprouts(:fern).beside([0], :ferns)]))
}

test "two tabs share the draft, and one can play while the other makes" {
  set_time_limit(2m)
  maker = make("Ash", [fern_sprouts])
  player = open_tab(link_in(maker))
  player.click("Clue")
  write_card(maker, fern_dies)
  expect heading(player) == ["Ash. Somebody made this burn.", "Find 1 secret law · 1 move · par 3"]
  open_workshop(player)
  expect sentences(player) == sentences(maker) and link_in(player) == link_in(maker)
}
