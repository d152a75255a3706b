import test_tabs { BrowserTab, css, open_tab }
import ../helpers { soil_letter, submit_cards, write_card, write_right_cards }
import ../rules/examples { eager_fern_sprouts, puff_dies }

with test_tabs

// The plants whose middles are at these points of a picture that's `width` units across.
fn read_cells(tab: BrowserTab, canvas: Str, width: F64, middles: [(Int, Int)]) -> Text {
  scale = tab.bounding_box(css(canvas)).width / width
  var letters = ""
  for (x, y) in middles {
    letters.add(soil_letter(tab.color_at(css(canvas), F64(x) * scale, F64(y + 25) * scale)))
  }

  letters
}

test "a wrong theory is shown one patch where it goes wrong" {
  tab = open_tab("/")
  write_card(tab, puff_dies)
  write_card(tab, eager_fern_sprouts)
  submit_cards(tab)

  // A gap can have 3, 4, 5 or 6 ferns in 10, 6, 3 and 1 ways.
  expect tab.has_text(css("#verdict"), "Your theory goes wrong in 20 of the 336 situations.")
  expect tab.texts(css("#verdict figcaption")) == [
    "The middle cell Bare ground beside 3 ferns",
    "By your theory Ashfern sprouts",
    "In truth Emberbell sprouts",
  ]
  center_then_ring = [(92, 88), (62, 36), (122, 36), (152, 88), (122, 140), (62, 140), (32, 88)]
  expect read_cells(tab, "#patch", 184.0, center_then_ring) == ".fff..."
  expect read_cells(tab, "#expected canvas", 64.0, [(32, 36)]) == "f"
  expect read_cells(tab, "#actual canvas", 64.0, [(32, 36)]) == "b"

  tab.click("Field notes")
  expect tab.texts(css("tbody tr:has(.cell)"))
    == ["Bare ground 3 0 0 3 Emberbell sprouts Unexplained"]
}

test "a right theory passes, though it's worded differently from the laws" {
  tab = open_tab("/")
  tab.click("Advance one season")
  write_right_cards(tab)
  submit_cards(tab)
  expect tab.texts(css("#score")) == ["★★★ Solved in 1 move. Par is 5."]
  expect tab.texts(css(".laws li")) == [
    "Ashfern sprouts beside exactly 2 ferns.",
    "Emberbell sprouts beside at least 3 ferns.",
    "Smokepuff dies beside no plants.",
  ]
}

test "changing a card doesn't change the verdict until it's submitted" {
  tab = open_tab("/")
  write_right_cards(tab)
  tab.click("6 ferns")
  submit_cards(tab)
  tab.click("Back to the plot")
  tab.click("6 ferns")
  tab.click("Hillside")
  expect tab.has_text(css("#verdict"), "that you last submitted goes wrong in 1 of the 336")
  expect tab.count(css(".laws")) == 0
}

test "a theory with no cards, or with one that lacks a count, can't be submitted" {
  tab = open_tab("/")
  expect tab.is_disabled("Submit and grow the hillside")
  tab.click("New card")
  expect tab.is_disabled("Submit and grow the hillside")
  expect tab.is_visible("Choose a count to finish this card")
}

test "one blank condition holds back a theory whose other cards are finished" {
  tab = open_tab("/")
  write_right_cards(tab)
  tab.click("Add a condition")
  expect tab.is_disabled("Submit and grow the hillside")
  tab.click("0 bells")
  expect tab.is_enabled("Submit and grow the hillside")
}
