import test_tabs { BrowserTab, css, open_tab, wait }
import ../helpers {
  bill, chalk_door, click_front, cut_roof, glimpse, go_ahead, mail_and_repack, open_packed,
  pack_in_three_crates, pick_up, question, save_unheard, saw_once, scales, start_over,
}
import ../rules/plan_note { note_of }
import ../search/rivals { rival_for }

with test_tabs

test "a stray click on Start over or Reopen, and then a reload, loses no work" {
  tab = open_tab("/")
  pack_in_three_crates(tab)
  button = each("Start over", "Reopen")
  if button == "Reopen" {
    mail_and_repack(tab)
    tab.click("Start over")
    cut_roof(tab)
  }

  before = bill(tab)
  tab.click(button)
  tab.reload()
  expect bill(tab) == before
}

fn asks_about(tab: BrowserTab, title: Str, total: Str) -> Bool {
  question(tab).starts_with("Give up your work on {title}? Its bill stands at {total}.")
}

test "Start over asks first, and going ahead is one step to undo" {
  tab = open_tab("/")
  pack_in_three_crates(tab)
  tab.click("Start over")
  expect asks_about(tab, "Wren Cottage", "$158") and tab.is_focused("Keep my work")
  for key in ["ctrl+z", "escape"] { tab.press(key) }
  expect question(tab) == ""
  tab.reload()
  expect bill(tab)[2] == "$158"
  start_over(tab)
  expect bill(tab)[2] == "$0"
  tab.click("Undo")
  expect bill(tab)[2] == "$158" and tab.is_disabled("Undo")
}

test "nothing is asked about an untouched house or the best packing, but a new attempt is" {
  tab = open_tab("/")
  tab.click("Start over")
  expect question(tab) == ""
  pack_in_three_crates(tab)
  mail_and_repack(tab)
  for (button, total) in [("Start over", "$0"), ("Reopen", "$158"), ("Start over", "$0")] {
    tab.click(button)
    expect question(tab) == "" and bill(tab)[2] == total
  }

  cut_roof(tab)
  pick_up(tab, "33 kg")
  tab.click("Reopen")
  expect asks_about(tab, "Wren Cottage", "$22")
  tab.click("Keep my work")
  expect bill(tab)[2] == "$22" and scales(tab) == "33 of 56 kg"
  tab.click("Reopen")
  go_ahead(tab)
  expect bill(tab)[2] == "$158"
}

test "the question names the open house and its own bill" {
  tab = open_packed(:bakery)
  tab.click("Start over")
  expect asks_about(tab, "The Bakery", "$233")
}

test "no key works behind the question, and keeping the work keeps the chalk or the held chunk" {
  set_time_limit(120s)
  tab = open_packed(:cottage)
  mail_and_repack(tab)
  tab.click("Start over")
  cut_roof(tab)
  if each(false, true) {
    chalk_door(tab)
  } else {
    pick_up(tab, "33 kg")
    for key in ["s", "shift+up"] { tab.press(key) }
  }

  // The pointer is left where it aims at nothing.
  tab.hover(css("h1"))
  wait(2s)
  before = (tab.screen(), glimpse(tab, "house"), glimpse(tab, "box"))
  for button in ["Start over", "Reopen"] {
    tab.click(button)
    for key in ["ctrl+z", "4", "t", "left", "f", "p", "]"] { tab.press(key) }
    if button == "Reopen" {
      tab.press("enter")
    } else {
      tab.key_down("escape")
      tab.key_repeat("escape")
      tab.key_up("escape")
    }

    tab.hover(css("h1"))
    wait(2s)
    expect (tab.screen(), glimpse(tab, "house"), glimpse(tab, "box")) == before
  }
}

test "the question closes when another tab changes that house, but not another house" {
  (first, second) = (open_tab("/"), open_tab("/"))
  cut_roof(first)
  first.click("Start over")
  second.click("Toll Gate")
  saw_once(second)
  second.click("Wren Cottage")
  expect asks_about(first, "Wren Cottage", "$22")
  click_front(second, 1.9, 0.5)
  expect question(first) == "" and first.has_text(css(".toast"), "in another tab")
  for tab in [first, second] {
    expect bill(tab)[2] == "$38"
    tab.reload()
    expect bill(tab)[2] == "$38"
  }
}

test "the question closes when another tab gives that house a new best" {
  (first, second) = (open_packed(:cottage), open_tab("/"))
  first.click("Start over")
  second.click("Mail it")
  expect question(first) == "" and bill(first)[2] == "$157"
}

test "a tab that slept through another's move replaces nothing, whenever that was made" {
  tab = open_tab("/")
  saw_once(tab)
  is_while_asking = each(false, true)
  if is_while_asking { tab.click("Start over") }
  save_unheard(tab, it => it.under_way["cottage"] = note_of(rival_for(:cottage).plan))
  if is_while_asking { go_ahead(tab) } else { tab.click("Start over") }
  expect question(tab) == "" and tab.has_text(css(".toast"), "in another tab")
  tab.reload()
  expect bill(tab)[2] == "$129"
}

test "work that stopped being the best while the tab slept is asked about" {
  tab = open_packed(:cottage)
  mail_and_repack(tab)
  save_unheard(tab, it => it.record(:cottage, rival_for(:cottage)))
  tab.click("Start over")
  expect asks_about(tab, "Wren Cottage", "$157")
}
