import test_tabs { open_tab, wait }
import ./helpers { read_plot }

with test_tabs

test "the first plot is already planted" {
  tab = open_tab("/")
  wait(1s)
  expect read_plot(tab, "#planting")
    == ["......", ".ff..p", "......", "....b.", ".f...b", "....p.", "..f..."]
}
