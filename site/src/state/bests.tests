import json
import test_tabs { css, open_tab }
import ../helpers {
  best, best_of_each, bill, cut_roof, go_ahead, mail_and_repack, open_packed, open_with,
  pack_in_three_crates, save_unheard, start_over,
}
import ../rules/plan_note { note_of }
import ../search/postmaster

with test_tabs

test "the best packing outlasts starting over, and can be opened again" {
  tab = open_tab("/")
  pack_in_three_crates(tab)
  expect tab.count(css(".best")) == 0
  tab.click("Mail it")
  tab.reload()
  tab.click("Start over")
  expect bill(tab) == ["$0", "$0", "$0"] and best(tab) == ["$158"]
  tab.click("Reopen")
  expect bill(tab) == ["$120", "$38", "$158"] and tab.count(css(".is-beaten")) == 0
}

test "a mailing sets the best of its own house, and of no other" {
  tab = open_packed(:chapel)
  mail_and_repack(tab)
  expect best_of_each(tab) == ["none", "none", "none", "$360"]
  tab.click("Toll Gate")
  mail_and_repack(tab)
  expect best_of_each(tab) == ["none", "$336", "none", "$360"]
  for title in ["The Bakery", "Wren Cottage"] {
    tab.click(title)
    mail_and_repack(tab)
  }

  tab.reload()
  expect best_of_each(tab) == ["$157", "$336", "$233", "$360"]
  expect tab.count(css(".is-beaten")) == 0
}

test "a cheaper mailing becomes the best, and a dearer one doesn't" {
  // That leaves a packing for $158, with one for $157 six steps back.
  tab = open_packed(:cottage)
  start_over(tab)
  pack_in_three_crates(tab)
  mail_and_repack(tab)
  expect best(tab) == ["$158"] and tab.is_disabled("Reopen")

  for _ in 0..6 { tab.click("Undo") }
  expect bill(tab)[2] == "$157" and best(tab) == ["$158"]
  mail_and_repack(tab)
  expect best(tab) == ["$157"]

  // The dearer one is still the one that's delivered and billed.
  for _ in 0..6 { tab.click("Redo") }
  for next in ["Mail it", "Skip to the bill"] { tab.click(next) }
  expect tab.texts(css(".verdict")) == ["The postmaster does it for $29 less."]
  expect tab.texts(css(".bills tr:last-child td")) == ["Total", "$158", "$129"]
  tab.click("Repack for less")
  expect bill(tab)[2] == "$158" and best(tab) == ["$157"]
  tab.reload()
  tab.click("Reopen")
  go_ahead(tab)
  expect bill(tab) == ["$89", "$68", "$157"]
}

test "the best can be reopened from another packing that costs the same" {
  var saved = Notes {}
  saved.record(:cottage, rival_for(:cottage))
  saved.under_way["cottage"] = note_of(rival_for(:cottage).plan)
  saved.under_way["cottage"].boxes.swap(0, 1)
  tab = open_with(json.encode(saved))
  expect tab.texts(css(".parcels span")) == ["1. Packet", "2. Crate", "3. Crate"]
  tab.click("Reopen")
  go_ahead(tab)
  expect tab.texts(css(".parcels span")) == ["1. Crate", "2. Packet", "3. Crate"]
}

test "a later house earns its own star, which a dearer mailing doesn't take away" {
  var saved = Notes { job: :bakery }
  saved.under_way["bakery"] = note_of(postmaster.pack(Job.bakery.house(), 300).plan)
  tab = open_with(json.encode(saved))
  mail_and_repack(tab)
  expect best(tab) == ["$180"] and tab.texts(css(".is-beaten")) == ["The Bakery"]

  save_unheard(tab, it => {
    it.under_way["bakery"] = note_of(postmaster.pack(Job.bakery.house(), 0).plan)
  })

  tab.reload()
  mail_and_repack(tab)
  expect bill(tab)[2] == "$233" and best(tab) == ["$180"]
  expect tab.texts(css(".is-beaten")) == ["The Bakery"]
}

test "beating the postmaster earns a star" {
  var saved = Notes {}
  saved.under_way["cottage"] = note_of(postmaster.pack(Job.cottage.house(), 300).plan)
  tab = open_with(json.encode(saved))
  expect bill(tab) == ["$80", "$38", "$118"] and tab.texts(css(".postmark b")) == ["$129"]
  tab.click("Mail it")
  expect tab.count(css(".is-beaten")) == 0
  tab.click("Skip to the bill")
  expect tab.texts(css(".verdict.is-won")) == ["You beat the postmaster by $11!"]
  tab.click("On to Toll Gate")
  expect tab.texts(css(".is-beaten")) == ["Wren Cottage"] and tab.is_visible("0 joints at $4")
}

test "a dead heat earns no star" {
  var saved = Notes {}
  saved.under_way["cottage"] = note_of(rival_for(:cottage).plan)
  tab = open_with(json.encode(saved))
  tab.click("Mail it")
  tab.click("Skip to the bill")
  expect tab.is_visible("A dead heat with the postmaster.") and tab.count(css(".is-beaten")) == 0
  expect tab.count(css(".is-won")) == 0
}

test "work in one tab doesn't wipe out a score from another" {
  (first, second) = (open_tab("/"), open_tab("/"))
  pack_in_three_crates(first)
  first.click("Mail it")
  second.click("Start over")
  cut_roof(second)
  expect bill(second) == ["$0", "$22", "$22"]
  second.reload()
  expect bill(second) == ["$0", "$22", "$22"] and best(second) == ["$158"]
}

test "when two tabs mail one house, the cheaper packing is the best in both" {
  set_time_limit(120s)
  cheap = open_packed(:cottage)
  dear = open_tab("/")
  is_cheap_first = each(false, true)
  if is_cheap_first { mail_and_repack(cheap) }
  dear.click("Start over")
  if not is_cheap_first { go_ahead(dear) }
  pack_in_three_crates(dear)
  mail_and_repack(dear)
  expect bill(dear)[2] == "$158"
  for _ in 0..6 { cheap.click("Undo") }
  expect bill(cheap)[2] == "$157"
  if not is_cheap_first { mail_and_repack(cheap) }
  expect best(cheap) == ["$157"] and best(dear) == ["$157"]
}

test "a best that this tab hasn't heard of yet outlasts whatever it saves next" {
  tab = open_packed(:cottage)
  save_unheard(tab, it => it.record(:cottage, rival_for(:cottage)))
  expect best(tab).is_empty()
  button = each("Mail it", "Start over", "Toll Gate")
  tab.click(button)
  if button == "Start over" { go_ahead(tab) }
  tab.reload()
  tab.click("Wren Cottage")
  expect best(tab) == ["$129"]
}

test "a saved best that breaks the rules is neither shown nor starred" {
  var forged = note_of(rival_for(:chapel).plan)
  forged.boxes.truncate(1)
  var saved = Notes { job: :chapel }
  saved.best["chapel"] = forged
  saved.best["bakery"] = note_of(rival_for(:cottage).plan)
  saved.record(:toll_gate, rival_for(:toll_gate))
  tab = open_with(json.encode(saved))
  expect best_of_each(tab) == ["none", "$248", "none", "none"]
  expect tab.count(css(".is-beaten")) == 0
}
