// Work is saved whenever there's room, and the player is told of any that isn't.
import random
import test_tabs { BrowserTab, css, open_tab }
import ./helpers { add_card, add_right_cards, heading, submit_cards, take_clue }

with test_tabs

const unsaved = "Your changes aren't being saved on this device."
const lost = "Another tab has saved, so the work that this tab couldn't save was lost."

fn open_still() -> BrowserTab {
  tab = open_tab("/")
  tab.set_frame_rate(4)
  tab
}

fn dismiss_notices(tab: BrowserTab) {
  while tab.is_visible("Dismiss") { tab.click("Dismiss") }
}

fn sentences(tab: BrowserTab) -> List<Text> { tab.texts(css(".sentence")) }

test "a tab that found no room saves again once there is, even if another has saved meanwhile" {
  set_time_limit(2m)
  has_other_tab = each(true, false)
  tab = open_still()
  add_right_cards(tab)
  tab.set_storage_full(true)
  submit_cards(tab)
  tab.set_storage_full(false)
  if has_other_tab {
    other = open_still()
    take_clue(other)
    other.close()
  }

  was_told = tab.is_visible(lost)
  dismiss_notices(tab)
  tab.click("Test plot")
  take_clue(tab)
  add_card(tab, "Ashfern dies", "ferns", ["6 ferns"])
  tab.reload()
  expect sentences(tab)[3..] == ["Ashfern dies beside exactly 6 ferns."]
  expect was_told == has_other_tab
  expect heading(tab)[1]
    == (if has_other_tab {
      "Find 3 secret laws · 2 moves · par 5"
    } else {
      "Solved · 0 moves · par 5"
    })
}

test "the page says that changes aren't being saved for as long as they aren't" {
  set_time_limit(2m)
  tab = open_still()
  for (count, is_full) in [(2, false), (3, true), (4, true), (5, false)] {
    dismiss_notices(tab)
    tab.set_storage_full(is_full)
    add_card(tab, "Ashfern dies", "ferns", ["{count} ferns"])
    expect tab.is_visible(unsaved) == is_full
  }

  tab.reload()
  expect sentences(tab) == [2, 3, 4, 5].map(count => "Ashfern dies beside exactly {count} ferns.")
}

type Step = write(tab: Int) | fill | free | reload(tab: Int)

// Each tab writes cards of its own, so that one's work can't pass for the other's.
fn sentence_of(writer: Int) -> Text { "Ashfern sprouts beside exactly {writer + 2} ferns." }

// The model is written from the README's rules. A run takes too long to make the seed a parameter.
test "whatever two tabs do as the room comes and goes, no work is unsaved or lost without a word" {
  set_time_limit(5m)
  var rng = random.new(each(1..=3))
  tabs = [open_still(), open_still()]
  var saved = List<Text>(), pending = List.filled(2, List<Text>()), is_full = false, losses = 0
  steps: List<Step> = [
    :write(0), :write(0), :write(1), :write(1), :fill, :fill, :free, :reload(rng.below(2)),
  ]
  for step in rng.sample(steps + steps + steps, 3 * steps.size) {
    var loser: Int? = none
    match step {
      :write(at) => {
        for label in ["New card", "{at + 2} ferns"] { tabs[at].click(label) }
        pending[at].push(sentence_of(at))
        if not is_full {
          saved += pending[at]
          if not pending[1 - at].is_empty() { (loser, losses) = (1 - at, losses + 1) }
          pending = [[], []]
        }
      }
      :fill | :free => {
        is_full = step == :fill
        for tab in tabs { tab.set_storage_full(is_full) }
      }
      :reload(at) => {
        tabs[at].reload()
        tabs[at].set_storage_full(is_full)
        pending[at] = []
      }
    }

    for at, tab in tabs {
      expect sentences(tab) == saved + pending[at]
      expect tab.is_visible(unsaved) == not pending[at].is_empty()
      expect tab.is_visible(lost) == (loser == at)
      dismiss_notices(tab)
    }
  }

  expect losses > 0
}
