// Steps and questions that the page tests share.
import json
import test_tabs { BrowserTab, css, open_blank_tab, open_tab, wait }
import ./rules/cards { Card, Change, sprouts }
import ./rules/example_saves { OldNotebook, OldWork }
import ./rules/examples { fern_sprouts, puff_dies }
import ./rules/link
import ./rules/sharing { SharedBurn }

pub const damage_notice = "Your saved work was damaged, and some of it may be missing."

// Plants are drawn fully grown at once, and a hillside waits to be played.
pub fn open_still(address: Str) -> BrowserTab {
  tab = open_tab(address)
  tab.set_reduced_motion(true)
  tab
}

// Everything still moves, but a wait has fewer frames to draw.
pub fn open_with_few_frames(address: Str) -> BrowserTab {
  tab = open_tab(address)
  tab.set_frame_rate(4)
  tab
}

pub fn open_saved(text: Str) -> BrowserTab {
  tab = open_blank_tab()
  tab.store(:local, "notebook", text)
  tab.visit("/")
  tab
}

pub fn open_old_notebook(on_burn: Int, work_by_burn: List<(Int, OldWork)>) -> BrowserTab {
  open_saved(json.encode(OldNotebook { burn_number: on_burn, work_by_burn }))
}

pub fn address_of(burn: SharedBurn) -> Text { "/#{link.code_for(burn)}" }

// What a tab is given to open a whole link.
pub fn without_origin(whole: Str) -> Text {
  expect whole.starts_with("http")
  "/{whole.split('/').list()[3..].join("/")}"
}

// Where a cell of a plot is on the screen. This doesn't use the layout that it's there to check.
pub fn cell_point(tab: BrowserTab, plot: Str, column: Int, row: Int) -> (F64, F64) {
  point_in_cell(tab.bounding_box(css(plot)).width, column, row, 0)
}

fn point_in_cell(plot_width: F64, column: Int, row: Int, below_middle: Int) -> (F64, F64) {
  scale = plot_width / 420.0
  (F64(45 + 60 * column + 30 * (row % 2)) * scale, F64(49 + 52 * row + below_middle) * scale)
}

// Reads a plot back from its pixels, by the color of the soil under each plant.
pub fn read_plot(tab: BrowserTab, plot: Str, rows: Int = 7) -> List<Text> {
  width = tab.bounding_box(css(plot)).width
  var lines = List<Text>()
  for row in 0..rows {
    var letters = ""
    for column in 0..6 {
      (x, y) = point_in_cell(width, column, row, 26)
      letters.add(soil_letter(tab.color_at(css(plot), x, y)))
    }

    lines.push(letters)
  }

  lines
}

pub fn soil_letter(color: test_tabs.TestColor) -> Str {
  if color.g > color.r + 15 { return "f" }
  if color.r > color.g + 15 { return "b" }
  if color.b > color.r + 15 { "p" } else { "." }
}

pub fn point_at_cell(tab: BrowserTab, column: Int, row: Int, plot: Str = "#planting") {
  (x, y) = cell_point(tab, plot, column, row)
  tab.point_at(css(plot), x, y)
}

pub fn click_cell(tab: BrowserTab, column: Int, row: Int, plot: Str = "#planting") {
  point_at_cell(tab, column, row, plot: plot)
  tab.pointer_down()
  tab.pointer_up()
}

// The cells, as (column, row), that have a mark of this color in their corner.
pub fn marked_cells(tab: BrowserTab, plot: Str, mark: (Int, Int, Int)) -> List<(Int, Int)> {
  width = tab.bounding_box(css(plot)).width
  var marked = List<(Int, Int)>()
  for row in 0..7 {
    for column in 0..6 {
      (x, y) = point_in_cell(width, column, row, -13)
      color = tab.color_at(css(plot), x + width * 22.0 / 420.0, y)
      if (color.r, color.g, color.b) == mark { marked.push((column, row)) }
    }
  }

  marked
}

// Writes a card by the editor's controls, and presses its counts in the order that they're given.
// The labels are spelled out here, and not taken from `wording`, so that this checks them too.
pub fn write_card(tab: BrowserTab, card: Card) {
  tab.click("New card")
  tab.type("What happens", label_of(card.change))
  for i, condition in card.conditions {
    if i > 0 { tab.click("Add a condition") }
    kind = condition.counted.name
    tab.type(
      "What condition {i + 1} counts",
      if kind == "plants" { "plants of any kind" } else { kind },
    )
    for count in condition.counts { tab.click(count.with_noun(kind[..kind.size - 1], kind)) }
  }
}

fn label_of(change: Change) -> Text {
  titles = ["", "Ashfern", "Emberbell", "Smokepuff"]
  match (change.from, change.to) {
    (:bare, plant) => "{titles[Int(plant)]} sprouts"
    (plant, :bare) => "{titles[Int(plant)]} dies"
    (loser, winner) => "{titles[Int(winner)]} spreads over a {loser.name}"
  }
}

// These are the first burn's laws, in another order, and with a card that's partly overruled.
pub fn write_right_cards(tab: BrowserTab) {
  for card in [puff_dies, fern_sprouts, sprouts(:bell).beside([2, 3, 4, 5, 6], :ferns)] {
    write_card(tab, card)
  }
}

pub fn sentences(tab: BrowserTab) -> List<Text> { tab.texts(css(".sentence")) }

// A press that came straight after another would be the rest of a double click.
pub fn take_clue(tab: BrowserTab) {
  wait(1s)
  tab.click("Clue")
}

pub fn submit_cards(tab: BrowserTab) { tab.click("Submit and grow the hillside") }

// Opens the list of burns, reads it, and closes it again.
pub fn burn_rows(tab: BrowserTab) -> List<Text> {
  tab.click(css("button", text: "Burns"))
  rows = tab.texts(css(".burn"))
  tab.press("escape")
  rows
}

pub fn go_to(tab: BrowserTab, name: Str) {
  tab.click(css("button", text: "Burns"))
  tab.click(css(".burn", showing: name))
}

pub fn start_over(tab: BrowserTab) {
  for label in ["Burns", "Start this burn over", "Erase"] { tab.click(label) }
}

pub fn remove_burn(tab: BrowserTab) {
  for label in ["Burns", "Remove this burn", "Remove"] { tab.click(label) }
}

// The burn's name and story, and its score line.
pub fn heading(tab: BrowserTab) -> List<Text> { tab.texts(css("#story, #scoreline")) }

pub fn open_workshop(tab: BrowserTab) {
  for label in ["Burns", "Make a burn"] { tab.click(label) }
}

// What the workshop says of its draft. It has to offer the link just when that's ready to share.
pub fn readiness(tab: BrowserTab) -> Text {
  said = tab.texts(css("#readiness")).join("")
  expect tab.is_visible("Copy link") == said.starts_with("Ready")
  said
}

pub fn link_in(tab: BrowserTab) -> Text { without_origin(tab.value("Link")) }
