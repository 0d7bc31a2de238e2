import test_tabs { BrowserTab, css, open_tab }
import ../helpers { bill, open_packed, pack_in_three_crates, save_unheard }
import ../rules/plan { Plan }
import ../search/saw

with test_tabs

// Makes the first of the saw's cuts, if anything on the plot can be cut.
fn saw_once(tab: BrowserTab) {
  tab.press_in(css("#house"), "right")
  tab.press("enter")
}

fn sawn_once(take work: Plan) -> Plan {
  if work.loose.flat_map(saw.cuts_of).first() is some(cut) { work.break_off(cut) }
  work
}

test "a cut in a tab that was left open doesn't wipe out a packing from another" {
  (left_open, busy) = (open_tab("/"), open_tab("/"))
  pack_in_three_crates(busy)
  saw_once(left_open)
  busy.reload()
  expect bill(busy) == ["$120", "$38", "$158"]
}

test "a tab that slept through another's work shows it, and doesn't save over it" {
  tab = open_tab("/")
  saw_once(tab)
  save_unheard(tab, it => it.under_way["cottage"] = note_of(rival_for(:cottage).plan))
  saw_once(tab)
  expect bill(tab) == ["$89", "$40", "$129"]
  tab.reload()
  expect bill(tab) == ["$89", "$40", "$129"]
}

type Side = left | right
type House = first | second
type Move = cut | start_over | visit(House) | reload

fn open_job(tab: BrowserTab) -> Job {
  title = tab.texts(css(".letter b"))[0]
  Job.all.first_where(it => it.title == title) else panic("no house is open")
}

test "two tabs that take turns work on the same houses" (turns: [(Side, Move); 10]) {
  set_time_limit(120s)
  tabs = [open_tab("/"), open_tab("/")]
  var plans = Job.all.map(it => Plan(it.house()))
  for (side, move) in turns {
    tab = tabs[Int(side)]
    open = open_job(tab)
    match move {
      :cut => {
        saw_once(tab)
        plans[Int(open)] = sawn_once(plans[Int(open)])
      }
      :start_over => {
        tab.click("Start over")
        plans[Int(open)] = Plan(open.house())
      }
      :visit(house) => tab.click(Job.all[Int(house)].title)
      :reload => tab.reload()
    }

    for it in tabs {
      expect bill(it)[2] == "${bill_for(plans[Int(open_job(it))]).total}"
    }
  }
}
