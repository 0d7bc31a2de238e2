import json
import test_tabs { BrowserTab, css, open_tab }
import ../helpers {
  ask, best, bill, cut_roof, is_marked, mail_and_repack, open_packed, open_with,
  pack_in_three_crates, question, save_unheard, saved_text, start_over, storage_key,
}
import ../rules/catalog { Job }
import ../rules/plan_note { note_of }
import ../search/postmaster
import ./notes { Notes }

with test_tabs

const helped_once = Attempts(0, is_helped: true)

// The cottage is packed for $118, which would earn a star.
fn open_helped() -> BrowserTab {
  var saved = Notes {}
  saved.under_way["cottage"] = note_of(postmaster.pack(Job.cottage.house(), 300).plan)
  saved.attempts["cottage"] = helped_once
  open_with(json.encode(saved))
}

test "a helped mailing is delivered and compared, but earns no best and no star" {
  tab = open_helped()
  for next in ["Mail it", "Skip to the bill"] {
    expect is_marked(tab)
    tab.click(next)
  }

  expect is_marked(tab) and tab.texts(css(".verdict")) == ["You beat the postmaster by $11!"]
  tab.click("Watch the postmaster's packing")
  expect not is_marked(tab)
  tab.reload()
  expect is_marked(tab) and tab.count(css(".best")) == 0 and tab.count(css(".is-beaten")) == 0
  tab.click("Toll Gate")
  expect not is_marked(tab)
}

test "help that a tab slept through still keeps its mailing from being a best" {
  tab = open_packed(:cottage)
  for next in ["Toll Gate", "Wren Cottage"] { tab.click(next) }
  save_unheard(tab, it => it.attempts["cottage"] = helped_once)
  expect not is_marked(tab)
  for next in ["Mail it", "Skip to the bill"] { tab.click(next) }
  expect is_marked(tab)
  tab.click("Repack for less")
  expect tab.count(css(".best")) == 0
}

test "Undo and Redo bring back each attempt's own mark, in every tab" {
  (tab, other) = (open_helped(), open_tab("/"))
  start_over(tab)
  cut_roof(tab)
  for (who, button, total) in [
    (other, "Undo", "$0"),
    (other, "Undo", "$118"),
    (tab, "Undo", "$0"),
    (tab, "Redo", "$118"),
  ] {
    who.click(button)
    for it in [tab, other] {
      expect bill(it)[2] == total and is_marked(it) == (total == "$118")
    }
  }
}

test "Reopen begins a new attempt, even from helped work that's just the best packing" {
  tab = open_packed(:cottage)
  mail_and_repack(tab)
  expect tab.is_disabled("Reopen")
  save_unheard(tab, it => it.attempts["cottage"] = helped_once)
  tab.reload()
  tab.click("Reopen")
  expect question(tab) == "" and not is_marked(tab) and tab.is_disabled("Reopen")
  tab.click("Undo")
  expect is_marked(tab) and bill(tab)[2] == "$157"
}

// Makes the roof cut, and has him finish the cottage for $122.
fn finish_with_help(tab: BrowserTab) {
  cut_roof(tab)
  ask(tab)
  tab.click("Finish for me")
  expect bill(tab)[2] == "$122" and is_marked(tab)
}

fn expect_no_best_from_mailing(tab: BrowserTab) {
  mail_and_repack(tab)
  expect tab.count(css(".best")) == 0 and tab.count(css(".is-beaten")) == 0
}

test "his packing is still marked when Undo brings it back into a cleared or ruined save" {
  tab = open_tab("/")
  finish_with_help(tab)
  tab.store(:local, storage_key, each<Text?>(none, `{"job":`))
  expect bill(tab)[2] == "$0" and not is_marked(tab)
  tab.click("Undo")
  expect bill(tab)[2] == "$122" and is_marked(tab)
  tab.reload()
  expect bill(tab)[2] == "$122" and is_marked(tab)
  expect_no_best_from_mailing(tab)
}

test "his packing earns no best in a tab that hasn't heard that the save was cleared" {
  tab = open_tab("/")
  finish_with_help(tab)
  tab.store(:local, storage_key, none, is_heard: false)
  expect_no_best_from_mailing(tab)
}

test "my own cut stays mine when Undo brings it back into a cleared save" {
  tab = open_tab("/")
  if each(false, true) { tab.click("Start over") }
  cut_roof(tab)
  tab.store(:local, storage_key, none)
  tab.click("Undo")
  expect bill(tab)[2] == "$22" and not is_marked(tab)
}

test "my own cut stays mine though the tab slept while the save was cleared and then helped" {
  tab = open_tab("/")
  cut_roof(tab)
  elsewhere = open_tab("/", browser: "another")
  finish_with_help(elsewhere)
  tab.store(:local, storage_key, elsewhere.stored(:local, storage_key))
  expect bill(tab)[2] == "$122" and is_marked(tab)
  tab.click("Undo")
  expect bill(tab)[2] == "$22" and not is_marked(tab)
}

test "help in another tab marks the steps of a house that's put aside, though the save then goes" {
  (tab, other) = (open_tab("/"), open_tab("/"))
  cut_roof(tab)
  tab.click("Toll Gate")
  ask(other)
  other.click("Show a move")
  tab.store(:local, storage_key, none)
  for next in ["Wren Cottage", "Undo"] { tab.click(next) }
  expect bill(tab)[2] == "$22" and is_marked(tab)
}

test "a tab that only watched has the attempt marked from its start, and not the one after a clearing" {
  (tab, watcher) = (open_tab("/"), open_tab("/"))
  finish_with_help(tab)
  tab.store(:local, storage_key, none)
  tab.click("Undo")
  for (total, is_helped) in [("$0", false), ("$122", true), ("$22", true), ("$0", true)] {
    watcher.click("Undo")
    for it in [tab, watcher] { expect bill(it)[2] == total and is_marked(it) == is_helped }
  }
}

test "a save whose attempts were numbered from 0 keeps its marks" {
  (current, is_helped) = each((0, true), (1, false), (2, true))
  text = json.fill(
    `{"job":"cottage","attempts":{"cottage":{"current":?,"helped":[true,false]}},"under_way":{"cottage":?},"best":{},"lost":[],"quotes":{}}`,
    current,
    note_of(postmaster.pack(Job.cottage.house(), 0).plan),
  )

  // The second is damaged, but not in its marks.
  tab = open_with(text + each("", "x"))
  expect bill(tab)[2] == "$157" and is_marked(tab) == is_helped and tab.count(css(".notice")) == 0
  start_over(tab)
  expect not is_marked(tab)
  tab.click("Undo")
  tab.reload()
  expect bill(tab)[2] == "$157" and is_marked(tab) == is_helped
}

test "his packing is still marked after one slip in the name of the marks, or of its house there" {
  tab = open_tab("/")
  finish_with_help(tab)
  text = saved_text(tab)
  for slip in [`"attemptz":{"cottage"`, `"attempts"{"cottage"`, `"attempts":{"cottaje"`] {
    damaged = text.replace(`"attempts":{"cottage"`, slip)
    expect damaged != text
    tab.store(:local, storage_key, damaged)
    tab.reload()
    expect bill(tab)[2] == "$122" and is_marked(tab) and tab.count(css(".notice")) == 0
    expect_no_best_from_mailing(tab)
  }
}

test "an undamaged save from before there were marks has no mark or notice, and mails as a best" {
  tab = open_tab("/")
  pack_in_three_crates(tab)
  saved = json.decode<Notes>(saved_text(tab))
  older = json.fill(`{"job":"cottage","under_way":?,"best":{},"lost":[]}`, saved.under_way)
  tab.store(:local, storage_key, older)
  tab.reload()
  expect not is_marked(tab) and tab.count(css(".notice")) == 0
  mail_and_repack(tab)
  expect best(tab) == ["$158"]
}
