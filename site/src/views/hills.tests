import test_tabs { BrowserTab, css, open_tab, wait }
import ../helpers { add_card, add_right_cards, submit_cards }
import ../paint/hill
import ../rules/hillside

with test_tabs

test "a right theory keeps step with the truth" {
  tab = open_tab("/")
  add_right_cards(tab)
  submit_cards(tab)
  wait(1200ms)
  expect tab.texts(css("#race")) == ["Season 3 · different in 0 of 1,320 cells"]
  tab.click("Step")
  wait(1s)
  expect tab.texts(css("#race")) == ["Season 4 · different in 0 of 1,320 cells"]
  tab.click("Rewind")
  expect tab.texts(css("#race")) == ["Season 0 · different in 0 of 1,320 cells"]
}

fn color_at_patch(tab: BrowserTab, canvas: Str) -> test_tabs.TestColor {
  (place, scale) =
    (hill.place_of(hillside.patch_spot), tab.bounding_box(css(canvas)).width / hill.width)
  tab.color_at(css(canvas), place.x * scale, place.y * scale)
}

// The theory below fills every lonely gap. The truth kills lonely puffs, and fills gaps among
// ferns.
fn first_differences(seed: Int) -> Int {
  var sown = hillside.sow(seed)

  // That theory's patch is seven bare cells.
  sown.plant(hillside.patch_spot, :bare)
  for spot in hillside.patch_spot.neighbors() { sown.plant(spot, :bare) }
  situations = sown.spots().map(spot => sown.situation_at(spot))
  lonely = situations.count(it => it.crowd() == 0 and it.center is :bare | :puff)
  lonely + situations.count(it => it.center == :bare and it.ferns >= 2)
}

test "a wrong theory grows its own hillside, and its differences are marked and counted" {
  tab = open_tab("/")
  add_card(tab, "Smokepuff sprouts", "plants of any kind", ["0 plants"])
  submit_cards(tab)
  tab.click("Step")
  wait(400ms)

  expect tab.texts(css("#race"))
    == ["Season 1 · different in {first_differences(1)} of 1,320 cells"]
  expect color_at_patch(tab, "#by-theory") == test_tabs.TestColor { r: 255, g: 111, b: 145, a: 255 }
  tab.click("Mark differences")
  expect helpers.soil_letter(color_at_patch(tab, "#by-theory")) == "p"
  expect helpers.soil_letter(color_at_patch(tab, "#by-truth")) == "."

  for label in ["Sow afresh", "Step"] { tab.click(label) }
  expect first_differences(2) != first_differences(1)
  expect tab.texts(css("#race"))
    == ["Season 1 · different in {first_differences(2)} of 1,320 cells"]
}

test "the hillsides wait while the tab is hidden, or if the player prefers no motion" {
  tab = open_tab("/")
  tab.set_reduced_motion(true)
  add_card(tab, "Ashfern sprouts", "ferns", ["2 ferns"])
  submit_cards(tab)
  wait(1s)
  tab.click("Play")
  tab.hide()
  wait(5s)
  expect tab.has_text(css("#race"), "Season 0 ·")
}

test "the truth doesn't grow until a theory has been submitted" {
  tab = open_tab("/")
  tab.click("Hillside")
  expect tab.is_visible("Two hillsides, sown alike") and tab.count(css("#race")) == 0
}
