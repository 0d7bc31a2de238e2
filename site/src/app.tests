import json
import test_tabs { css, open_tab }
import ./helpers { bill, click_front, mail_and_repack, open_with, pack_in_three_crates }
import ./play/notes { Notes }
import ./rules/catalog { Job }
import ./rules/plan_note { note_of }
import ./search/postmaster
import ./search/rivals { rival_for }

with test_tabs

test "each house keeps its own work, through a reload too" {
  tab = open_tab("/")
  pack_in_three_crates(tab)
  tab.click("The Bakery")
  expect bill(tab) == ["$0", "$0", "$0"] and tab.is_disabled("Undo")
  tab.reload()
  expect tab.is_visible("0 of 56 bricks packed") and tab.is_visible("0 joints at $1")
  tab.click("Wren Cottage")
  expect bill(tab) == ["$120", "$38", "$158"] and tab.is_enabled("Mail it")
}

test "the best packing outlasts starting over, and can be opened again" {
  tab = open_tab("/")
  pack_in_three_crates(tab)
  expect tab.count(css(".best")) == 0
  tab.click("Mail it")
  tab.reload()
  tab.click("Start over")
  expect bill(tab) == ["$0", "$0", "$0"] and tab.texts(css(".best b")) == ["$158"]
  tab.click("Reopen")
  expect bill(tab) == ["$120", "$38", "$158"] and tab.count(css(".is-beaten")) == 0
}

test "beating the postmaster earns a star" {
  var saved = Notes {}
  saved.under_way["cottage"] = note_of(postmaster.pack(Job.cottage.house(), 300).plan)
  tab = open_with(json.encode(saved))
  expect bill(tab) == ["$80", "$38", "$118"] and tab.texts(css(".postmark b")) == ["$129"]
  tab.click("Mail it")
  expect tab.count(css(".is-beaten")) == 0
  tab.click("Skip to the bill")
  expect tab.is_visible("You beat the postmaster by $11!")
  tab.click("On to Toll Gate")
  expect tab.texts(css(".is-beaten")) == ["Wren Cottage"] and tab.is_visible("0 joints at $4")
}

test "a dead heat earns no star" {
  var saved = Notes {}
  saved.under_way["cottage"] = note_of(rival_for(:cottage).plan)
  tab = open_with(json.encode(saved))
  tab.click("Mail it")
  tab.click("Skip to the bill")
  expect tab.is_visible("A dead heat with the postmaster.") and tab.count(css(".is-beaten")) == 0
}

test "work in one tab doesn't wipe out a score from another" {
  (first, second) = (open_tab("/"), open_tab("/"))
  pack_in_three_crates(first)
  first.click("Mail it")
  click_front(second, 1.0, 2.9)
  expect bill(second) == ["$0", "$22", "$22"]
  second.reload()
  expect bill(second) == ["$0", "$22", "$22"] and second.texts(css(".best b")) == ["$158"]
}

test "a save that can't be read gives a fresh cottage" {
  tab = open_with(`{"job": "castle"`)
  expect tab.is_visible("0 of 35 bricks packed")
}

test "the page fits a phone and a tablet, from the first cut to the bill" {
  tab = open_tab("/")
  pack_in_three_crates(tab)
  tab.resize(each(360, 820), 800)
  for next in ["Mail it", "Skip to the bill", "Repack for less"] {
    tab.click(next)
    expect not tab.overflows_horizontally(css("html"))
  }
}

test "clicking about at random breaks nothing" {
  set_time_limit(120s)
  tab = open_tab("/")
  tab.set_frame_rate(4)
  pack_in_three_crates(tab)
  tab.run_random_steps(80)
  expect tab.is_visible("Mail Me a House")
}

test "the sound stays off once it's turned off" {
  tab = open_tab("/")
  tab.click("Turn the sound off")
  tab.reload()
  click_front(tab, 1.0, 2.9)
  expect tab.is_visible("Turn the sound on") and bill(tab) == ["$0", "$22", "$22"]
}

test "the button for mailing is in sight on a small laptop" {
  tab = open_tab("/")
  tab.resize(1366, 640)
  pack_in_three_crates(tab)
  mail_and_repack(tab)
  (button, receipt) = (tab.bounding_box("Mail it"), tab.bounding_box(css(".receipt")))
  expect button.y + button.height < receipt.y + receipt.height
}
