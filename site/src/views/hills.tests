import test_tabs { BrowserTab, css, open_tab, wait }
import ../helpers {
  go_to, open_still, open_workshop, soil_letter, submit_cards, write_card, write_right_cards,
}
import ../paint/hill
import ../rules/cards { spreads_over, sprouts }
import ../rules/examples { bell_sprouts, fern_sprouts, puff_dies }
import ../rules/ground { Spot }
import ../rules/hillside

with test_tabs

test "a right theory keeps step with the truth" {
  tab = open_tab("/")
  write_right_cards(tab)
  submit_cards(tab)
  wait(1200ms)
  expect tab.texts(css("#race")) == ["Season 3 · different in 0 of 1,320 cells"]
  tab.click("Step")
  wait(1s)
  expect tab.texts(css("#race")) == ["Season 4 · different in 0 of 1,320 cells"]
  tab.click("Rewind")
  expect tab.texts(css("#race")) == ["Season 0 · different in 0 of 1,320 cells"]
}

fn color_at_patch(tab: BrowserTab, canvas: Str) -> test_tabs.TestColor {
  (place, scale) =
    (hill.place_of(hillside.patch_spot), tab.bounding_box(css(canvas)).width / hill.width)
  tab.color_at(css(canvas), place.x * scale, place.y * scale)
}

// The theory below fills every lonely gap. The truth kills lonely puffs, and fills gaps among
// ferns.
fn first_differences(seed: Int) -> Int {
  var sown = hillside.sow(seed)

  // That theory's patch is seven bare cells.
  sown.plant(hillside.patch_spot, :bare)
  for spot in hillside.patch_spot.neighbors() { sown.plant(spot, :bare) }
  situations = sown.spots().map(spot => sown.situation_at(spot))
  lonely = situations.count(it => it.crowd() == 0 and it.center is :bare | :puff)
  lonely + situations.count(it => it.center == :bare and it.ferns >= 2)
}

test "a wrong theory grows its own hillside, and its differences are marked and counted" {
  tab = open_tab("/")
  write_card(tab, sprouts(:puff).beside([0], :plants))
  submit_cards(tab)
  tab.click("Step")
  wait(400ms)

  expect tab.texts(css("#race"))
    == ["Season 1 · different in {first_differences(1)} of 1,320 cells"]
  expect color_at_patch(tab, "#by-theory") == test_tabs.TestColor { r: 255, g: 111, b: 145, a: 255 }
  tab.click("Mark differences")
  expect soil_letter(color_at_patch(tab, "#by-theory")) == "p"
  expect soil_letter(color_at_patch(tab, "#by-truth")) == "."

  for label in ["Sow afresh", "Step"] { tab.click(label) }
  expect first_differences(2) != first_differences(1)
  expect tab.texts(css("#race"))
    == ["Season 1 · different in {first_differences(2)} of 1,320 cells"]
}

test "the hillsides wait while the tab is hidden, or if the player prefers no motion" {
  tab = open_still("/")
  write_card(tab, fern_sprouts)
  submit_cards(tab)
  wait(1s)
  tab.click("Play")
  tab.hide()
  wait(5s)
  expect tab.has_text(css("#race"), "Season 0 ·")
}

test "the truth doesn't grow until a theory has been submitted" {
  tab = open_tab("/")
  tab.click("Hillside")
  expect tab.is_visible("Two hillsides, sown alike") and tab.count(css("#race")) == 0
}

// A hillside as a letter for each cell. It's grown below with none of the rules' own code.
type Letters = List<List<Text>>

fn letters_by(letter_at: fn(Int, Int) -> Text) -> Letters {
  List.filled_by(30, row => List.filled_by(44, column => letter_at(column, row)))
}

// The letters of the six neighbors, or of fewer at an edge.
fn ring(letters: Letters, column: Int, row: Int) -> List<Text> {
  slant = if row % 2 == 0 { -1 } else { 1 }
  steps = [(-1, 0), (1, 0), (0, -1), (0, 1), (slant, -1), (slant, 1)]
  steps.filter_map(((across, down)) => letters.get(row + down)?.get(column + across))
}

fn grow(letters: Letters, fate: fn(Str, [Text]) -> Text) -> Letters {
  letters_by((column, row) => fate(letters[row][column], ring(letters, column, row)))
}

fn cinder_flat(cell: Str, around: [Text]) -> Text {
  ferns = around.count(it => it == "f")
  if cell == "." and ferns == 2 { return "f" }
  if cell == "." and ferns > 2 { return "b" }
  if cell == "p" and around.all(it => it == ".") { "." } else { cell }
}

// This reaches every edge and corner of the hill.
fn puffs_then_bells(cell: Str, around: [Text]) -> Text {
  if cell == "." and around.all(it => it == ".") { return "p" }
  if cell == "p" and around.count(it => it == "b") == 1 { "b" } else { cell }
}

fn submit_puffs_then_bells() -> BrowserTab {
  tab = open_tab("/")
  write_card(tab, sprouts(:puff).beside([0], :plants))
  write_card(tab, spreads_over(:bell, :puff).beside([1], :bells))
  submit_cards(tab)
  tab
}

fn sown_with_bare_patch(seed: Int) -> Letters {
  sown_except(seed, [(21, 14), (22, 14), (20, 15), (21, 15), (22, 15), (21, 16), (22, 16)])
}

fn sown_except(seed: Int, patch: [(Int, Int)]) -> Letters {
  sown = hillside.sow(seed)
  letters_by((column, row) => {
    cell = sown.rows[row][column]
    if cell == :bare or patch.has((column, row)) { "." } else { cell.name.first_bytes(1) }
  })
}

// `above` is how far above each cell's place to look.
fn read_hill(
  tab: BrowserTab,
  canvas: Str,
  above: F64,
  letter_for: fn(test_tabs.TestColor) -> Text,
) -> Letters {
  scale = tab.bounding_box(css(canvas)).width / hill.width
  letters_by((column, row) => {
    place = hill.place_of(Spot { column, row })
    letter_for(tab.color_at(css(canvas), place.x * scale, (place.y - above) * scale))
  })
}

// Among many, a cross is so thin that its pink blends with its outline. No plant has that hue.
fn cross_letter(color: test_tabs.TestColor) -> Text {
  if color.r > color.b + 30 and color.b > color.g + 10 { "x" } else { "." }
}

fn expect_letters(found: Letters, wanted: Letters) {
  for row in 0..30 {
    expect (row, found[row].join("")) == (row, wanted[row].join(""))
  }
}

fn expect_plants(tab: BrowserTab, canvas: Str, wanted: Letters) {
  expect_letters(read_hill(tab, canvas, 2.0, color => soil_letter(color)), wanted)
}

test "every cell of both hillsides is drawn as it grew, and just the differences are crossed" {
  set_time_limit(3m)
  tab = submit_puffs_then_bells()
  var by_theory = sown_with_bare_patch(1), by_truth = sown_with_bare_patch(1)
  for _ in 0..3 {
    tab.click("Step")
    (by_theory, by_truth) = (grow(by_theory, puffs_then_bells), grow(by_truth, cinder_flat))
  }

  wait(400ms)
  expect_letters(
    read_hill(tab, "#by-theory", 0.0, cross_letter),
    letters_by((x, y) => if by_theory[y][x] != by_truth[y][x] { "x" } else { "." }),
  )

  tab.click("Mark differences")
  expect_plants(tab, "#by-theory", by_theory)
  expect_plants(tab, "#by-truth", by_truth)
  expect tab.texts(css("figure:has(#by-theory) figcaption")) == ["Your theory"]
  expect tab.texts(css("figure:has(#by-truth) figcaption")) == ["The truth"]
}

test "rewinding draws both hillsides as they were last sown" {
  set_time_limit(3m)
  tab = submit_puffs_then_bells()
  for label in ["Sow afresh", "Step", "Rewind"] { tab.click(label) }
  wait(400ms)
  for canvas in ["#by-theory", "#by-truth"] { expect_plants(tab, canvas, sown_with_bare_patch(2)) }
}

test "the hillside grows by the theory that was submitted, and not by later edits" {
  tab = open_tab("/")
  write_card(tab, sprouts(:puff).beside([0], :plants))
  submit_cards(tab)
  for label in ["Back to the plot", "1 plant", "Hillside", "Step"] { tab.click(label) }
  expect tab.texts(css("#race"))
    == ["Season 1 · different in {first_differences(1)} of 1,320 cells"]
}

test "two tabs pay once for each move, and a hillside follows the other tab's submission" {
  (first, second) = (open_tab("/"), open_tab("/"))
  for tab in [first, second] {
    tab.press("a")
    tab.click("Clue")
  }

  write_card(second, sprouts(:puff).beside([0, 1], :plants))
  submit_cards(first)
  first.click("Step")
  second.click("1 plant")
  submit_cards(second)
  first.click("Step")
  expect first.texts(css("#race"))
    == ["Season 1 · different in {first_differences(1)} of 1,320 cells"]

  // That's one trial, two clues, and two wrong theories, though both were shown the same patch.
  for tab in [first, second] {
    expect tab.texts(css("#scoreline")) == ["Find 3 secret laws · 5 moves · par 5"]
  }
}

// The workshop has Cinder Flat's laws, and the burn that was left has others.
fn make_cinder_flat() -> BrowserTab {
  tab = open_still("/")
  go_to(tab, "Whorl Ridge")
  open_workshop(tab)
  for card in [fern_sprouts, bell_sprouts, puff_dies] { write_card(tab, card) }
  tab
}

test "the workshop's hillside grows from the usual sowing, just as the same laws do on a burn" {
  set_time_limit(5m)
  tab = make_cinder_flat()
  var expected = sown_except(1, [])
  for season in 0..=10 {
    if season > 0 {
      tab.click("Step")
      expected = grow(expected, cinder_flat)
    }

    expect tab.texts(css("#season")) == ["Season {season}"]
    if season is 0 | 1 | 10 { expect_plants(tab, "#by-draft", expected) }
  }

  go_to(tab, "Cinder Flat")
  write_right_cards(tab)
  submit_cards(tab)
  for _ in 0..10 { tab.click("Step") }
  expect_plants(tab, "#by-truth", expected)
}

test "changing the draft's cards rewinds its hillside, and changing its name doesn't" {
  set_time_limit(3m)
  tab = make_cinder_flat()
  for label in ["Sow afresh", "Play"] { tab.click(label) }
  wait(1200ms)
  tab.click("Pause")
  tab.type("Name", "Ash")
  expect tab.texts(css("#season")) == ["Season 3"]
  for change in ["Rewind", "1 plant", "Discard: Smokepuff dies beside at most 1 plant.", "Undo"] {
    for label in ["Step", change] { tab.click(label) }
    expect tab.texts(css("#season")) == ["Season 0"]
  }

  expect_plants(tab, "#by-draft", sown_except(2, []))
  tab.type("Speed", "8")
  tab.click("Play")
  wait(1s)
  expect tab.texts(css("#season")).any(it => it is "Season 6" | "Season 7" | "Season 8")
}

test "a draft's hillside that's playing grows by the cards as they are now" {
  set_time_limit(3m)
  tab = open_still("/")
  open_workshop(tab)
  tab.click("Play")
  wait(500ms)
  for card in [fern_sprouts, bell_sprouts, puff_dies] { write_card(tab, card) }
  wait(1s)
  tab.click("Pause")
  season = tab.texts(css("#season"))[0].words().list()[1].to_int() else panic("no season is shown")
  expect season > 0
  var expected = sown_except(1, [])
  for _ in 0..season { expected = grow(expected, cinder_flat) }
  expect_plants(tab, "#by-draft", expected)
}
