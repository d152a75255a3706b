// Work is saved whenever there's room, and the player is told of any that isn't.
import random
import test_tabs { BrowserTab, css, open_tab }
import ./helpers {
  click_cell, damage_notice, heading, open_with_few_frames, open_workshop, sentences, submit_cards,
  take_clue, write_card, write_right_cards,
}
import ./rules/cards { dies }
import ./rules/examples { fern_sprouts }

with test_tabs

const unsaved = "Your changes aren't being saved on this device."
const lost = "Another tab has saved, so the work that this tab couldn't save was lost."

fn dismiss_notices(tab: BrowserTab) {
  while tab.is_visible("Dismiss") { tab.click("Dismiss") }
}

test "a tab that found no room saves again once there is, even if another has saved meanwhile" {
  set_time_limit(2m)
  has_other_tab = each(true, false)
  tab = open_with_few_frames("/")
  write_right_cards(tab)
  tab.set_storage_full(true)
  submit_cards(tab)
  tab.set_storage_full(false)
  if has_other_tab {
    other = open_with_few_frames("/")
    take_clue(other)
    other.close()
  }

  was_told = tab.is_visible(lost)
  dismiss_notices(tab)
  tab.click("Test plot")
  take_clue(tab)
  write_card(tab, dies(:fern).beside([6], :ferns))
  tab.reload()
  expect sentences(tab)[3..] == ["Ashfern dies beside exactly 6 ferns."]
  expect was_told == has_other_tab
  expect heading(tab)[1]
    == (if has_other_tab {
      "Find 3 secret laws · 2 moves · par 5"
    } else {
      "Solved · 0 moves · par 5"
    })
}

test "the page says that changes aren't being saved for as long as they aren't" {
  set_time_limit(2m)
  tab = open_with_few_frames("/")
  for (count, is_full) in [(2, false), (3, true), (4, true), (5, false)] {
    dismiss_notices(tab)
    tab.set_storage_full(is_full)
    write_card(tab, dies(:fern).beside([count], :ferns))
    expect tab.is_visible(unsaved) == is_full
  }

  tab.reload()
  expect sentences(tab) == [2, 3, 4, 5].map(count => "Ashfern dies beside exactly {count} ferns.")
}

test "a tab gives way to a save that it hasn't heard of, or that's older in form, or damaged" {
  set_time_limit(2m)
  (text, is_heard) = each(
    (`{"work_by_burn":[[1,{"study":{"clues":2}}]]}`, false),
    (`{"work_by_burn":[[1,{"study":{"clues":2}}]]}`, true),
    (`{"work_by_burn":[[1,{"study":{"clues":2},"par":"ash"}]]}`, true),
  )
  is_damaged = text.contains("ash")
  tab = open_with_few_frames("/")
  tab.set_storage_full(true)
  for label in ["Clear plot", "New card"] { tab.click(label) }
  tab.store(:local, "notebook", text, is_heard: is_heard)
  tab.set_storage_full(false)
  tab.press("a")
  expect tab.count(css(".toasts > *"), showing: lost) == 1 and not tab.is_visible(unsaved)
  expect tab.is_visible(damage_notice) == is_damaged and tab.is_disabled("Undo planting")
  tab.reload()
  expect heading(tab)[1] == "Find 3 secret laws · 3 moves · par 5" and sentences(tab) == []
  expect tab.stored(:local, "notebook.unread") == (if is_damaged { some(text) } else { none })
}

test "a draft that couldn't be saved gives way too, and its tab stays in the workshop" {
  set_time_limit(2m)
  maker = open_with_few_frames("/")
  open_workshop(maker)
  maker.set_storage_full(true)
  write_card(maker, fern_sprouts)
  expect maker.is_visible(unsaved) and sentences(maker).size == 1

  maker.set_storage_full(false)
  open_with_few_frames("/").click("Advance one season")
  expect maker.has_text(css("#story"), "The workshop.") and sentences(maker) == []
  expect maker.is_visible(lost) and not maker.is_visible(unsaved)
}

test "making room by emptying the storage loses none of a tab's work" {
  set_time_limit(2m)
  tab = open_with_few_frames("/")
  tab.press("a")
  tab.set_storage_full(true)
  take_clue(tab)
  tab.store(:local, "notebook", none, is_heard: each(true, false))
  tab.set_storage_full(false)
  take_clue(tab)
  expect not tab.is_visible(lost) and not tab.is_visible(unsaved)
  tab.reload()
  expect heading(tab)[1] == "Find 3 secret laws · 3 moves · par 5"
}

test "the warning doesn't move the plot, and stays in view" {
  set_time_limit(2m)
  tab = open_with_few_frames("/")
  tab.resize(360, 800)
  before = tab.bounding_box(css("#planting"))
  tab.set_storage_full(true)
  click_cell(tab, 0, 0)
  expect tab.bounding_box(css("#planting")) == before
  tab.click("New card")
  expect tab.bounding_box(css("#planting")).y < 0.0 and tab.bounding_box(css(".unsaved")).y == 0.0
}

type Step = write(tab: Int) | fill | free | reload(tab: Int)

// Each tab writes cards of its own, so that one's work can't pass for the other's.
fn sentence_of(writer: Int) -> Text { "Ashfern sprouts beside exactly {writer + 2} ferns." }

// The model is written from the README's rules. A run takes too long to make the seed a parameter.
test "whatever two tabs do as the room comes and goes, no work is unsaved or lost without a word" {
  set_time_limit(5m)
  var rng = random.new(each(1..=3))
  tabs = [open_with_few_frames("/"), open_with_few_frames("/")]
  var saved = List<Text>(), pending = List.filled(2, List<Text>()), is_full = false, losses = 0
  steps: List<Step> = [
    :write(0), :write(0), :write(1), :write(1), :fill, :fill, :free, :reload(rng.below(2)),
  ]
  for step in rng.sample(steps + steps + steps, 3 * steps.size) {
    var loser: Int? = none
    match step {
      :write(at) => {
        for label in ["New card", "{at + 2} ferns"] { tabs[at].click(label) }
        pending[at].push(sentence_of(at))
        if not is_full {
          saved += pending[at]
          if not pending[1 - at].is_empty() { (loser, losses) = (1 - at, losses + 1) }
          pending = [[], []]
        }
      }
      :fill | :free => {
        is_full = step == :fill
        for tab in tabs { tab.set_storage_full(is_full) }
      }
      :reload(at) => {
        tabs[at].reload()
        tabs[at].set_storage_full(is_full)
        pending[at] = []
      }
    }

    for at, tab in tabs {
      expect sentences(tab) == saved + pending[at]
      expect tab.is_visible(unsaved) == not pending[at].is_empty()
      expect tab.is_visible(lost) == (loser == at)
      dismiss_notices(tab)
    }
  }

  expect losses > 0
}
