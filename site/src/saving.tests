// Work is saved whenever there's room, and the player is told of any that isn't.
import test_tabs { BrowserTab, css, open_tab }
import ./helpers { add_card, add_right_cards, heading, submit_cards, take_clue }

with test_tabs

const unsaved = "Your changes aren't being saved on this device."
const lost = "Another tab has saved, so the work that this tab couldn't save was lost."

fn open_still() -> BrowserTab {
  tab = open_tab("/")
  tab.set_frame_rate(4)
  tab
}

fn dismiss_notices(tab: BrowserTab) {
  while tab.is_visible("Dismiss") { tab.click("Dismiss") }
}

fn sentences(tab: BrowserTab) -> List<Text> { tab.texts(css(".sentence")) }

test "a tab that found no room saves again once there is, even if another has saved meanwhile" {
  set_time_limit(2m)
  has_other_tab = each(true, false)
  tab = open_still()
  add_right_cards(tab)
  tab.set_storage_full(true)
  submit_cards(tab)
  tab.set_storage_full(false)
  if has_other_tab {
    other = open_still()
    take_clue(other)
    other.close()
  }

  was_told = tab.is_visible(lost)
  dismiss_notices(tab)
  tab.click("Test plot")
  take_clue(tab)
  add_card(tab, "Ashfern dies", "ferns", ["6 ferns"])
  tab.reload()
  expect sentences(tab)[3..] == ["Ashfern dies beside exactly 6 ferns."]
  expect was_told == has_other_tab
  expect heading(tab)[1]
    == (if has_other_tab {
      "Find 3 secret laws · 2 moves · par 5"
    } else {
      "Solved · 0 moves · par 5"
    })
}

test "the page says that changes aren't being saved for as long as they aren't" {
  set_time_limit(2m)
  tab = open_still()
  for (count, is_full) in [(2, false), (3, true), (4, true), (5, false)] {
    dismiss_notices(tab)
    tab.set_storage_full(is_full)
    add_card(tab, "Ashfern dies", "ferns", ["{count} ferns"])
    expect tab.is_visible(unsaved) == is_full
  }

  tab.reload()
  expect sentences(tab) == [2, 3, 4, 5].map(count => "Ashfern dies beside exactly {count} ferns.")
}
