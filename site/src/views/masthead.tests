import test_tabs { BrowserTab, TestColor, css }
import ../helpers {
  address_of, go_to, open_still, start_over, submit_cards, write_card, write_right_cards,
}
import ../rules/examples { two_step }

with test_tabs

// The colors along the banner's foreground, where its shoots come up.
fn read_banner(tab: BrowserTab) -> List<TestColor> {
  banner = css("header > canvas")
  box = tab.bounding_box(banner)
  List.filled_by(
    200,
    step => tab.color_at(banner, box.width * F64(step) / 200.0, box.height * 0.88),
  )
}

test "the banner greens while a numbered burn is solved, and not for a shared one" {
  set_time_limit(3m)
  tab = open_still(address_of(two_step()))
  at_first = read_banner(tab)
  for law in two_step().laws.cards { write_card(tab, law) }
  submit_cards(tab)
  expect tab.is_visible(css("#score")) and read_banner(tab) == at_first

  go_to(tab, "Cinder Flat")
  write_right_cards(tab)
  submit_cards(tab)
  expect read_banner(tab) != at_first
  start_over(tab)
  expect read_banner(tab) == at_first
}
