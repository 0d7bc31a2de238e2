import json
import test_tabs { BrowserTab, css, open_tab }
import ../helpers {
  bill, click_front, go_ahead, is_marked, mail_and_repack, open_packed, open_with, question,
  save_unheard, start_over,
}
import ../rules/catalog { Job }
import ../rules/plan_note { note_of }
import ../search/postmaster
import ./notes { Notes }

with test_tabs

const helped_once = Attempts { current: 0, helped: [true] }

// The cottage is packed for $118, which would earn a star.
fn open_helped() -> BrowserTab {
  var saved = Notes {}
  saved.under_way["cottage"] = note_of(postmaster.pack(Job.cottage.house(), 300).plan)
  saved.attempts["cottage"] = helped_once
  open_with(json.encode(saved))
}

test "a helped mailing is delivered and compared, but earns no best and no star" {
  tab = open_helped()
  for next in ["Mail it", "Skip to the bill"] {
    expect is_marked(tab)
    tab.click(next)
  }

  expect is_marked(tab) and tab.texts(css(".verdict")) == ["You beat the postmaster by $11!"]
  tab.click("Watch the postmaster's packing")
  expect not is_marked(tab)
  tab.reload()
  expect is_marked(tab) and tab.count(css(".best")) == 0 and tab.count(css(".is-beaten")) == 0
  tab.click("Toll Gate")
  expect not is_marked(tab)
}

test "help that a tab slept through still keeps its mailing from being a best" {
  tab = open_packed(:cottage)
  for next in ["Toll Gate", "Wren Cottage"] { tab.click(next) }
  save_unheard(tab, it => it.attempts["cottage"] = helped_once)
  expect not is_marked(tab)
  for next in ["Mail it", "Skip to the bill"] { tab.click(next) }
  expect is_marked(tab)
  tab.click("Repack for less")
  expect tab.count(css(".best")) == 0
}

test "Undo and Redo bring back each attempt's own mark, in every tab" {
  (tab, other) = (open_helped(), open_tab("/"))
  start_over(tab)
  click_front(tab, 1.0, 2.9)
  for (who, button, total) in [
    (other, "Undo", "$0"),
    (other, "Undo", "$118"),
    (tab, "Undo", "$0"),
    (tab, "Redo", "$118"),
  ] {
    who.click(button)
    for it in [tab, other] {
      expect bill(it)[2] == total and is_marked(it) == (total == "$118")
    }
  }
}

test "Reopen begins a new attempt, even from helped work that's just the best packing" {
  tab = open_packed(:cottage)
  mail_and_repack(tab)
  expect tab.is_disabled("Reopen")
  save_unheard(tab, it => it.attempts["cottage"] = helped_once)
  tab.reload()
  tab.click("Reopen")
  expect question(tab) == "" and not is_marked(tab) and tab.is_disabled("Reopen")
  tab.click("Undo")
  expect is_marked(tab) and bill(tab)[2] == "$157"
}
