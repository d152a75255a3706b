// A press does what it was aimed at, and no more.
import test_tabs { BoundingBox, BrowserTab, css, open_blank_tab, wait }
import ./helpers { cell_point, read_plot, write_card }
import ./rules/cards { sprouts }
import ./rules/examples { fern_sprouts }

with test_tabs

type Pointer = mouse | finger

fn open_window(pointer: Pointer, width: Int, height: Int) -> BrowserTab {
  tab = open_blank_tab()
  if pointer == :finger { tab.add_touch_screen() }
  tab.resize(width, height)
  tab.visit("/")
  tab.set_frame_rate(4)
  tab
}

// A hand aims at a place on the page, and doesn't follow the plot if that moves.
fn aim_at(tab: BrowserTab, column: Int, row: Int) -> (F64, F64) {
  (plot, page) = (tab.bounding_box(css("#planting")), tab.bounding_box(css("body")))
  (x, y) = cell_point(tab, "#planting", column, row)
  (plot.x - page.x + x, plot.y - page.y + y)
}

fn tap_at(tab: BrowserTab, point: (F64, F64)) {
  tab.finger_down(css("body"), point.0, point.1)
  tab.finger_up()
}

fn lowest_row_in_view(tab: BrowserTab) -> Int {
  bar = tab.bounding_box(css(".actions"))
  [0, 1, 2, 3, 4, 5, 6].last_where(row => aim_at(tab, 0, row).1 < bar.y) else panic("no row shows")
}

fn score(tab: BrowserTab) -> Text { tab.texts(css("#scoreline"))[0].split_text(" · ").list()[1] }

test "taps that bring back a trial's planting don't also plant what grew" {
  set_time_limit(2m)
  (width, height) = each((390, 664), (390, 800), (412, 780))
  tab = open_window(:finger, width, height)
  tab.tap("Advance one season")
  top = aim_at(tab, 0, 0)
  tap_at(tab, top)
  lowest = aim_at(tab, 0, lowest_row_in_view(tab))
  for point in [lowest, top, lowest] { tap_at(tab, point) }
  expect tab.attribute("Trial 1", "aria-pressed") == "true" and score(tab) == "1 move"
  wait(1s)
  tab.tap("Plant what grew")
  wait(1s)
  expect read_plot(tab, "#planting")
    == ["..f...", ".ff...", "..f...", "....b.", ".f...b", ".f..p.", "..f..."]
}

test "whatever comes under a finger that's on the plot, lifting it presses nothing" {
  set_time_limit(2m)
  (width, height) = each((390, 800), (768, 1024))
  tab = open_window(:finger, width, height)
  for row in 0..=lowest_row_in_view(tab) {
    (x, y) = aim_at(tab, 3, row)
    tab.finger_down(css("body"), x, y)

    // The list's buttons cover the plot.
    tab.press_in("Burns", "enter")
    before = tab.screen()
    tab.finger_up()
    expect tab.screen() == before
    tab.press("escape")
  }
}

test "a tap gives the plot the keys, and doesn't scroll to it" {
  set_time_limit(2m)
  tab = open_window(:finger, 390, 664)
  tab.tap("Emberbell")
  before = tab.bounding_box(css("#planting"))
  tap_at(tab, aim_at(tab, 0, 0))
  expect tab.bounding_box(css("#planting")) == before
  for key in ["right", "space"] { tab.press(key) }
  wait(1s)
  expect read_plot(tab, "#planting", rows: 1) == ["bb...."]
}

fn stroke(tab: BrowserTab, pointer: Pointer, from: (F64, F64), to: (F64, F64)) {
  match pointer {
    :mouse => {
      tab.point_at(css("body"), from.0, from.1)
      tab.pointer_down()
      tab.point_at(css("body"), to.0, to.1)
      tab.pointer_up()
    }
    :finger => {
      tab.finger_down(css("body"), from.0, from.1)
      tab.finger_move(css("body"), to.0, to.1)
      tab.finger_up()
    }
  }
}

test "after a trial, a stroke across one row plants just that row" {
  set_time_limit(2m)
  (pointer, width, height) = each(
    (Pointer.finger, 768, 1024),
    (Pointer.finger, 1133, 744),
    (Pointer.mouse, 700, 900),
    (Pointer.mouse, 1080, 800),
    (Pointer.mouse, 1366, 768),
  )
  tab = open_window(pointer, width, height)
  tab.click("Advance one season")
  before = tab.bounding_box(css("#planting"))
  ((left, middle), (right, _)) = (aim_at(tab, 0, 2), aim_at(tab, 5, 2))
  stroke(tab, pointer, (left, middle + 3.0), (right, middle + 3.0))
  wait(1s)
  expect read_plot(tab, "#planting")
    == ["......", ".ff..p", "ffffff", "....b.", ".f...b", "....p.", "..f..."]
  expect tab.bounding_box(css("#planting")) == before
}

// The page's height counts too. If it shrinks while it's scrolled to its end, everything moves.
fn layout_at_each_width(tab: BrowserTab) -> List<(Int, List<BoundingBox>)> {
  widths = List.filled_by(24, step => 360 + 36 * step) + [601, 981, 1280, 1920]
  widths.map(width => {
    tab.resize(width, 1200)
    (width, tab.bounding_boxes(css("body, .plot, .actions")))
  })
}

test "at any width, nothing that's planted or pointed at moves the plots or the bar below them" {
  set_time_limit(5m)
  tab = open_window(each(Pointer.mouse, Pointer.finger), 1920, 1200)

  // This card gets most cells wrong, which makes for long captions and readings.
  write_card(tab, sprouts(:puff).beside([0, 1, 2], :bells))
  tab.click("Advance one season")
  tab.point_at(css("body"), 1.0, 1.0)
  after_trial = layout_at_each_width(tab)
  for (label, keys, reading) in [
    ("Clear plot", "", "A cell's fate depends on"),
    ("Trial 1", "right", "Bare ground beside no plants"),
    ("Trial 1", "right right right 2 space right 3 space down left", "1 fern, 1 bell and 1 puff"),
  ] {
    tab.press_in(label, "enter")
    tab.focus(css("#planting"))
    for key in keys.words() { tab.press(key) }
    for at, layout in layout_at_each_width(tab) { expect layout == after_trial[at] }
    expect tab.has_text(css("#reading"), reading)
  }
}

fn press(tab: BrowserTab, pointer: Pointer, label: Str) {
  if pointer == :finger { tab.tap(label) } else { tab.click(label) }
}

test "a double click or tap on Clue buys one, and a press a second later buys another" {
  set_time_limit(2m)
  (pointer, width, height) = each((Pointer.mouse, 1280, 800), (Pointer.finger, 390, 664))
  tab = open_window(pointer, width, height)
  match pointer {
    :mouse => tab.double_click("Clue")
    :finger => for _ in 0..2 { tab.tap("Clue") }
  }

  expect tab.count(css(".clues p")) == 1 and score(tab) == "1 move"
  wait(1s)
  press(tab, pointer, "Clue")
  expect tab.count(css(".clues p")) == 2 and score(tab) == "2 moves"
}

test "a burst of presses on anything that costs a move costs just one" {
  set_time_limit(2m)
  label = each("Clue", "Advance one season", "Submit and grow the hillside")
  (count, gap) = each((2, 0ms), (2, 450ms), (5, 200ms))
  tab = open_window(:mouse, 1280, 800)
  write_card(tab, fern_sprouts)
  button = tab.bounding_box(label)
  tab.point_at(css("body"), button.x + 10.0, button.y + 10.0)
  for _ in 0..count {
    tab.pointer_down()
    tab.pointer_up()
    wait(gap)
  }

  expect score(tab) == "1 move"
}
