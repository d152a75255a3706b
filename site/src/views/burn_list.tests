import test_tabs { css, open_tab }
import ../helpers {
  go_to, open_saved, sentences, submit_cards, take_clue, write_card, write_right_cards,
}
import ../rules/cards { dies }

with test_tabs

test "each burn keeps its own work" {
  set_time_limit(2m)
  tab = open_tab("/")
  tab.click("Clear plot")
  tab.click("Advance one season")
  write_right_cards(tab)
  submit_cards(tab)
  tab.click("Next burn")
  expect tab.is_disabled("Undo planting") and tab.count(css(".sentence")) == 0
  for _ in 0..2 { take_clue(tab) }
  tab.reload()
  expect tab.texts(css("#scoreline")) == ["Find 4 secret laws · 2 moves · par 6"]
  tab.click("Burns")
  expect tab.texts(css(".burn"))[..3]
    == ["1 Cinder Flat Solved in 1 move ★★★", "2 Whorl Ridge 2 moves so far", "3 Quarrel Field"]
}

test "a discarded card goes back to its own burn" {
  tab = open_tab("/")
  write_card(tab, dies(:fern).beside([0], :puffs))
  tab.click("Discard: Ashfern dies beside no puffs.")
  go_to(tab, "Whorl Ridge")
  tab.click("Undo")
  expect tab.count(css(".sentence")) == 0
  go_to(tab, "Cinder Flat")
  expect sentences(tab) == ["Ashfern dies beside no puffs."]
}

test "each wild burn leads on to another" {
  tab = open_tab("/")
  for name in ["Wild Burn 7", "Wild Burn 8"] { go_to(tab, name) }
  expect tab.texts(css("#story")) == ["Wild Burn 8. Nobody has charted this ground."]
}

test "starting over asks first" {
  tab = open_tab("/")
  tab.click("Advance one season")
  tab.click("Burns")
  tab.click("Start this burn over")
  tab.click("Cancel")
  expect tab.has_text(css("#scoreline"), "· 1 move ·")
  tab.click("Start this burn over")
  tab.click("Erase")
  expect tab.has_text(css("#scoreline"), "· 0 moves ·")
}

test "at any width, each name in the list is on one line, and the scores line up" {
  tab = open_saved(
    `{"work_by_burn":[[1,{"study":{"solved_in":1}}],[4,{"study":{"solved_in":130}}],`
      + `[5,{"study":{"clues":2}}],[100,{"study":{"solved_in":12},"par":7}]]}`
  )
  tab.click("Burns")
  for width in [320, 360, 601, 1280] {
    tab.resize(width, 740)
    names = tab.bounding_boxes(css(".burn b"))
    expect (width, names.all(it => it.height == names[1].height and it.x == names[1].x))
      == (width, true)
    expect names[1].height < 30.0

    star_rows = tab.bounding_boxes(css(".burn .stars"))
    expect star_rows.size == 3 and star_rows.all(it => (it.x - star_rows[0].x).abs() < 0.5)
    if width <= 360 {
      scores = tab.bounding_boxes(css(".score:not(:empty)"))
      expect scores.size >= 4 and scores.all(it => it.x == names[0].x and it.height < 30.0)
    }
  }
}
