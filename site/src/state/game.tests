import random
import test_tabs { BrowserTab, css, open_tab }
import ../helpers {
  bill, go_ahead, open_packed, pack_in_three_crates, pick_up, save_unheard, saw_once, start_over,
}
import ../rules/plan_note { note_of }
import ../search/saw

with test_tabs

fn sawn_once(take work: Plan) -> Plan {
  if work.loose.flat_map(saw.cuts_of).first() is some(cut) { work.break_off(cut) }
  work
}

test "a cut in a tab that was left open doesn't wipe out a packing from another" {
  (left_open, busy) = (open_tab("/"), open_tab("/"))
  pack_in_three_crates(busy)
  saw_once(left_open)
  busy.reload()
  expect bill(busy) == ["$120", "$38", "$158"]
}

test "a tab that slept through another's work shows it, and doesn't save over it" {
  tab = open_tab("/")
  saw_once(tab)
  save_unheard(tab, it => it.under_way["cottage"] = note_of(rival_for(:cottage).plan))
  saw_once(tab)
  expect bill(tab) == ["$89", "$40", "$129"] and tab.has_text(css(".toast"), "in another tab")
  tab.reload()
  expect bill(tab) == ["$89", "$40", "$129"]
}

test "a tab that slept through work on another house keeps that, and its own move too" {
  tab = open_tab("/")
  saw_once(tab)
  save_unheard(tab, it => it.under_way["bakery"] = note_of(rival_for(:bakery).plan))
  if each(false, true) {
    saw_once(tab)
    expect bill(tab)[2] == "$16" and tab.count(css(".toast")) == 0
  }

  tab.click("The Bakery")
  expect bill(tab)[2] == "$194"
}

test "another tab's change can be undone, and its work elsewhere leaves the hand alone" {
  (tab, other) = (open_packed(:cottage), open_tab("/"))
  start_over(other)
  pick_up(tab, "112 kg")
  other.click("Toll Gate")
  start_over(other)
  other.click("Wren Cottage")
  expect tab.is_visible("Put back")
  tab.click("Undo")
  expect bill(tab)[2] == "$157" and bill(other)[2] == "$157"
}

test "a browser that can save nothing more still lets a house be packed" {
  tab = open_tab("/")
  saw_once(tab)
  tab.set_storage_full(true)
  start_over(tab)
  pack_in_three_crates(tab)
  for title in ["Toll Gate", "Wren Cottage"] { tab.click(title) }
  expect bill(tab)[2] == "$158" and tab.has_text(css("body"), "couldn't be saved")
}

type Move = cut | start_over | visit(Job) | reload

// With only two houses, the tabs are often on the same one.
const moves: List<Move> = [
  :cut, :cut, :cut, :start_over, :visit(:cottage), :visit(:toll_gate), :reload,
]

fn open_job(tab: BrowserTab) -> Job {
  title = tab.texts(css(".letter b"))[0]
  Job.all.first_where(it => it.title == title) else panic("no house is open")
}

test "two tabs that take turns work on the same houses" {
  set_time_limit(120s)
  var rng = random.new(each(0..3))
  tabs = [open_tab("/"), open_tab("/")]
  var plans = Job.all.map(it => Plan(it.house()))
  for _ in 0..30 {
    tab = tabs[rng.below(2)]
    open = open_job(tab)
    match moves[rng.below(moves.size)] {
      :cut => {
        saw_once(tab)
        plans[Int(open)] = sawn_once(plans[Int(open)])
      }
      :start_over => {
        tab.click("Start over")
        if plans[Int(open)] != Plan(open.house()) { go_ahead(tab) }
        plans[Int(open)] = Plan(open.house())
      }
      :visit(next) => tab.click(next.title)
      :reload => tab.reload()
    }

    for it in tabs {
      expect bill(it)[2] == "${bill_for(plans[Int(open_job(it))]).total}"
    }
  }
}

test "starting over can still be undone after a look at another house" {
  tab = open_packed(:cottage)
  start_over(tab)
  for next in ["Toll Gate", "Wren Cottage"] { tab.click(next) }
  expect tab.is_enabled("Undo")
  tab.click("Undo")
  expect bill(tab) == ["$89", "$68", "$157"]
}

// Every plan that a house has had, and which of them it has now.
data Past { plans: List<Plan>, at: Int = 0 }

fn Past.add(edit self, next: Plan) {
  if next == @plans[@at] { return }
  @plans.truncate(@at + 1)
  @plans.push(next)
  @at += 1
}

test "each house has its own steps to undo and redo, whatever's opened in between" {
  set_time_limit(120s)
  var rng = random.new(each(0..2))
  var pasts = Job.all.map(it => Past { plans: [Plan(it.house())] })
  tab = open_tab("/")
  for _ in 0..50 {
    open = open_job(tab)
    edit past = pasts[Int(open)]
    expect bill(tab)[2] == "${bill_for(past.plans[past.at]).total}"
    expect tab.is_enabled("Undo") == (past.at > 0)
    expect tab.is_enabled("Redo") == (past.at < past.plans.size - 1)
    match rng.below(8) {
      0 | 1 => {
        saw_once(tab)
        past.add(sawn_once(past.plans[past.at]))
      }
      2 => {
        tab.click("Start over")
        if past.plans[past.at] != Plan(open.house()) { go_ahead(tab) }
        past.add(Plan(open.house()))
      }
      3 | 4 => {
        tab.press("ctrl+z")
        past.at = max(past.at - 1, 0)
      }
      5 => {
        tab.press("ctrl+shift+z")
        past.at = min(past.at + 1, past.plans.size - 1)
      }
      else => tab.click(Job.all[rng.below(3)].title)
    }
  }
}

test "a house that was put aside comes back with another tab's work, as one more step" {
  (tab, other) = (open_tab("/"), open_tab("/"))
  saw_once(tab)
  tab.click("Toll Gate")
  saw_once(other)
  tab.click("Wren Cottage")
  for total in ["$16", "$2"] {
    expect bill(tab)[2] == total
    tab.click("Undo")
  }

  expect bill(tab)[2] == "$0" and tab.is_disabled("Undo")
}
