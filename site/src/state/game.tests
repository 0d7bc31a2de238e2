import test_tabs { BrowserTab, css, open_tab }
import ../helpers { bill, open_packed, pack_in_three_crates, save_unheard }

with test_tabs

// Makes the first of the saw's cuts, if anything on the plot can be cut.
fn saw_once(tab: BrowserTab) {
  tab.press_in(css("#house"), "right")
  tab.press("enter")
}

test "a cut in a tab that was left open doesn't wipe out a packing from another" {
  (left_open, busy) = (open_tab("/"), open_tab("/"))
  pack_in_three_crates(busy)
  saw_once(left_open)
  busy.reload()
  expect bill(busy) == ["$120", "$38", "$158"]
}

test "a tab that slept through another's work shows it, and doesn't save over it" {
  tab = open_tab("/")
  saw_once(tab)
  save_unheard(tab, it => it.under_way["cottage"] = note_of(rival_for(:cottage).plan))
  saw_once(tab)
  expect bill(tab) == ["$89", "$40", "$129"]
  tab.reload()
  expect bill(tab) == ["$89", "$40", "$129"]
}
