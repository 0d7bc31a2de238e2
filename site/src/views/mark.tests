import json
import random
import test_tabs { BrowserTab, css, open_tab }
import ../helpers {
  ask, best, bill, cut_roof, go_ahead, is_marked, mail_and_repack, moves_left, open_packed,
  open_with, pack_in_three_crates, question, quoted, save_unheard, saved_text, saw_once, start_over,
  storage_key,
}
import ../play/attempts { Attempts }
import ../play/notes { Notes }
import ../rules/catalog { Job }
import ../rules/plan_note { note_of }
import ../search/postmaster

with test_tabs

const helped_once = Attempts(0, is_helped: true)

// The cottage is packed for $118, which would earn a star.
fn open_helped() -> BrowserTab {
  var saved = Notes {}
  saved.under_way["cottage"] = note_of(postmaster.pack(Job.cottage.house(), 300).plan)
  saved.attempts["cottage"] = helped_once
  open_with(json.encode(saved))
}

test "a helped mailing is delivered and compared, but earns no best and no star" {
  tab = open_helped()
  for next in ["Mail it", "Skip to the bill"] {
    expect is_marked(tab)
    tab.click(next)
  }

  expect is_marked(tab) and tab.texts(css(".verdict")) == ["You beat the postmaster by $11!"]
  tab.click("Watch the postmaster's packing")
  expect not is_marked(tab)
  tab.reload()
  expect is_marked(tab) and tab.count(css(".best")) == 0 and tab.count(css(".is-beaten")) == 0
  tab.click("Toll Gate")
  expect not is_marked(tab)
}

test "help that a tab slept through still keeps its mailing from being a best" {
  tab = open_packed(:cottage)
  for next in ["Toll Gate", "Wren Cottage"] { tab.click(next) }
  save_unheard(tab, it => it.attempts["cottage"] = helped_once)
  expect not is_marked(tab)
  for next in ["Mail it", "Skip to the bill"] { tab.click(next) }
  expect is_marked(tab)
  tab.click("Repack for less")
  expect tab.count(css(".best")) == 0
}

test "Undo and Redo bring back each attempt's own mark, in every tab" {
  (tab, other) = (open_helped(), open_tab("/"))
  start_over(tab)
  cut_roof(tab)
  for (who, button, total) in [
    (other, "Undo", "$0"),
    (other, "Undo", "$118"),
    (tab, "Undo", "$0"),
    (tab, "Redo", "$118"),
  ] {
    who.click(button)
    for it in [tab, other] {
      expect bill(it)[2] == total and is_marked(it) == (total == "$118")
    }
  }
}

test "Reopen begins a new attempt, even from helped work that's just the best packing" {
  tab = open_packed(:cottage)
  mail_and_repack(tab)
  expect tab.is_disabled("Reopen")
  save_unheard(tab, it => it.attempts["cottage"] = helped_once)
  tab.reload()
  tab.click("Reopen")
  expect question(tab) == "" and not is_marked(tab) and tab.is_disabled("Reopen")
  tab.click("Undo")
  expect is_marked(tab) and bill(tab)[2] == "$157"
}

// Makes the roof cut, and has him finish the cottage for $122.
fn finish_with_help(tab: BrowserTab) {
  cut_roof(tab)
  ask(tab)
  tab.click("Finish for me")
  expect bill(tab)[2] == "$122" and is_marked(tab)
}

fn expect_no_best_from_mailing(tab: BrowserTab) {
  mail_and_repack(tab)
  expect tab.count(css(".best")) == 0 and tab.count(css(".is-beaten")) == 0
}

test "his packing is still marked when Undo brings it back into a cleared or ruined save" {
  tab = open_tab("/")
  finish_with_help(tab)
  tab.store(:local, storage_key, each<Text?>(none, `{"job":`))
  expect bill(tab)[2] == "$0" and not is_marked(tab)
  tab.click("Undo")
  expect bill(tab)[2] == "$122" and is_marked(tab)
  tab.reload()
  expect bill(tab)[2] == "$122" and is_marked(tab)
  expect_no_best_from_mailing(tab)
}

test "his packing earns no best in a tab that hasn't heard that the save was cleared" {
  tab = open_tab("/")
  finish_with_help(tab)
  tab.store(:local, storage_key, none, is_heard: false)
  expect_no_best_from_mailing(tab)
}

test "my own cut stays mine when Undo brings it back into a cleared save" {
  tab = open_tab("/")
  if each(false, true) { tab.click("Start over") }
  cut_roof(tab)
  tab.store(:local, storage_key, none)
  tab.click("Undo")
  expect bill(tab)[2] == "$22" and not is_marked(tab)
}

test "my own cut stays mine though the tab slept while the save was cleared and then helped" {
  tab = open_tab("/")
  cut_roof(tab)
  elsewhere = open_tab("/", browser: "another")
  finish_with_help(elsewhere)
  tab.store(:local, storage_key, elsewhere.stored(:local, storage_key))
  expect bill(tab)[2] == "$122" and is_marked(tab)
  tab.click("Undo")
  expect bill(tab)[2] == "$22" and not is_marked(tab)
}

test "help in another tab marks the steps of a house that's put aside, though the save then goes" {
  (tab, other) = (open_tab("/"), open_tab("/"))
  cut_roof(tab)
  tab.click("Toll Gate")
  ask(other)
  other.click("Show a move")
  tab.store(:local, storage_key, none)
  for next in ["Wren Cottage", "Undo"] { tab.click(next) }
  expect bill(tab)[2] == "$22" and is_marked(tab)
}

test "a tab that only watched has the attempt marked from its start, and not the one after a clearing" {
  (tab, watcher) = (open_tab("/"), open_tab("/"))
  finish_with_help(tab)
  tab.store(:local, storage_key, none)
  tab.click("Undo")
  for (total, is_helped) in [("$0", false), ("$122", true), ("$22", true), ("$0", true)] {
    watcher.click("Undo")
    for it in [tab, watcher] { expect bill(it)[2] == total and is_marked(it) == is_helped }
  }
}

test "a save whose attempts were numbered from 0 keeps its marks" {
  (current, is_helped) = each((0, true), (1, false), (2, true))
  text = json.fill(
    `{"job":"cottage","attempts":{"cottage":{"current":?,"helped":[true,false]}},"under_way":{"cottage":?},"best":{},"lost":[],"quotes":{}}`,
    current,
    note_of(postmaster.pack(Job.cottage.house(), 0).plan),
  )

  // The second is damaged, but not in its marks.
  tab = open_with(text + each("", "x"))
  expect bill(tab)[2] == "$157" and is_marked(tab) == is_helped and tab.count(css(".notice")) == 0
  start_over(tab)
  expect not is_marked(tab)
  tab.click("Undo")
  tab.reload()
  expect bill(tab)[2] == "$157" and is_marked(tab) == is_helped
}

test "his packing is still marked after one slip in the name of the marks, or of its house there" {
  tab = open_tab("/")
  finish_with_help(tab)
  text = saved_text(tab)
  for slip in [`"attemptz":{"cottage"`, `"attempts"{"cottage"`, `"attempts":{"cottaje"`] {
    damaged = text.replace(`"attempts":{"cottage"`, slip)
    expect damaged != text
    tab.store(:local, storage_key, damaged)
    tab.reload()
    expect bill(tab)[2] == "$122" and is_marked(tab) and tab.count(css(".notice")) == 0
    expect_no_best_from_mailing(tab)
  }
}

test "an undamaged save from before there were marks has no mark or notice, and mails as a best" {
  tab = open_tab("/")
  pack_in_three_crates(tab)
  saved = json.decode<Notes>(saved_text(tab))
  older = json.fill(`{"job":"cottage","under_way":?,"best":{},"lost":[]}`, saved.under_way)
  tab.store(:local, storage_key, older)
  tab.reload()
  expect not is_marked(tab) and tab.count(css(".notice")) == 0
  mail_and_repack(tab)
  expect best(tab) == ["$158"]
}

// The bill and the attempt at each step that can be undone or redone, and each attempt's mark.
data Model { steps: List<(Text, Int)> = [("$0", 0)], at: Int = 0, helped: List<Bool> = [false] }

fn Model.attempt(self) -> Int { @steps[@at].1 }

fn Model.add(edit self, total: Str, attempt: Int) {
  @steps.truncate(@at + 1)
  @steps.push((total, attempt))
  @at += 1
}

fn Model.start_over(edit self) {
  is_step = @steps[@at].0 != "$0" or @helped[@attempt()]
  if is_step { @add("$0", @helped.size) } else { @steps[@at].1 = @helped.size }
  @helped.push(false)
}

// The work is kept, as another attempt that counts as helped.
fn Model.doubt(edit self) {
  total = copy @steps[@at].0
  if @helped[@attempt()] { @steps[@at].1 = @helped.size } else { @add(total, @helped.size) }
  @helped.push(true)
}

// Plays in one tab while another watches. If `is_save_at_risk`, it's cleared and damaged too.
fn play_at_random(seed: u8, is_save_at_risk: Bool) {
  var rng = random.new(seed), model = Model {}
  (tab, watcher) = (open_tab("/"), open_tab("/"))
  for _ in 0..30 {
    (attempt, total, quote) = (model.attempt(), bill(tab)[2], quoted(tab))
    has_moves = quote != "" and moves_left(tab) > 0
    saved = tab.stored(:local, storage_key) else ""
    match rng.below(if is_save_at_risk { 13 } else { 9 }) {
      0 => {
        saw_once(tab)
        if bill(tab)[2] != total { model.add(bill(tab)[2], attempt) }
      }
      1 => {
        tab.click("Start over")
        if question(tab) != "" { go_ahead(tab) }
        model.start_over()
      }
      2 | 3 => {
        tab.press("ctrl+z")
        model.at = max(model.at - 1, 0)
      }
      4 => {
        tab.press("ctrl+shift+z")
        model.at = min(model.at + 1, model.steps.size - 1)
      }
      5 if has_moves => {
        tab.click("Finish for me")
        model.add(quote, attempt)
        model.helped[attempt] = true
      }
      6 | 7 if has_moves => {
        for next in ["Show a move", "Do it"] { tab.click(next) }
        expect quoted(tab) == quote
        model.add(bill(tab)[2], attempt)
        model.helped[attempt] = true
      }
      9 => {
        tab.store(:local, storage_key, if rng.below(2) == 0 { none } else { saved.first_bytes(9) })
        model.start_over()
      }
      10 if total != "$0" and saved.contains(`"helped"`) => {
        tab.store(:local, storage_key, saved.replace(`"helped"`, `"helpxd"`))
        model.doubt()
      }
      10 | 11 | 12 => {
        tab.press("ctrl+z")
        model.at = max(model.at - 1, 0)
      }
      else => if tab.is_enabled("Mail it") { mail_and_repack(tab) } else { ask(tab) }
    }

    for it in [tab, watcher] {
      expect bill(it)[2] == model.steps[model.at].0
        and is_marked(it) == model.helped[model.attempt()]
      expect quoted(it) == quoted(tab) and it.count(css(".best")) == 0
    }
  }
}

test "through any play, both tabs show each attempt's mark, and his moves keep to his quote" {
  set_time_limit(120s)
  play_at_random(u8(each(0..3)), false)
}

test "every step keeps its own mark, whenever the save is cleared or its marks are damaged" {
  set_time_limit(120s)
  play_at_random(u8(each(0..6)), true)
}
