import json
import test_tabs { BrowserTab, css, open_tab, wait }
import ./helpers {
  best, bill, chalk_door, click_front, cut_roof, deliver, glimpse, go_ahead, mail_and_repack,
  open_packed, open_with, pack_in_three_crates, pick_up, save_unheard, saved_text, start_over,
  storage_key,
}
import ./play/notes { Notes }
import ./rules/catalog { Job }
import ./rules/plan_note { note_of }
import ./search/postmaster
import ./search/rivals { rival_for }

with test_tabs

fn best_of_each(tab: BrowserTab) -> List<Text> {
  Job.all.map(job => {
    tab.click(job.title)
    best(tab).first() else "none"
  })
}

test "each house keeps its own work, through a reload too" {
  tab = open_tab("/")
  pack_in_three_crates(tab)
  tab.click("The Bakery")
  expect bill(tab) == ["$0", "$0", "$0"] and tab.is_disabled("Undo")
  tab.reload()
  expect tab.is_visible("0 of 56 bricks packed") and tab.is_visible("0 joints at $1")
  tab.click("Wren Cottage")
  expect bill(tab) == ["$120", "$38", "$158"] and tab.is_enabled("Mail it")
}

// What the saw's first cut from the top costs. Each takes off a ridge or the top of a chimney.
table first_cut(job: Job) -> (Str, Str) {
  :cottage   => ("Saw off 1 brick: 1 joint, $2", "$2")
  :toll_gate => ("Saw off 3 bricks: 5 joints, $20", "$20")
  :bakery    => ("Saw off 2 bricks: 2 joints, $2", "$2")
  :chapel    => ("Saw off 1 brick: 1 joint, $2", "$2")
}

test "a cut is quoted at its own house's price, and is saved for that house alone" {
  job = each(Job.all)
  (quote, price) = first_cut(job)
  tab = open_tab("/")
  tab.click(job.title)
  tab.press_in(css("#house"), "right")
  expect tab.texts(css(".plot .caption p")) == [quote]
  tab.press("enter")
  tab.reload()
  expect bill(tab) == ["$0", price, price]
  for other in Job.all {
    tab.click(other.title)
    expect bill(tab)[2] == if other == job { price } else { "$0" }
  }
}

test "the best packing outlasts starting over, and can be opened again" {
  tab = open_tab("/")
  pack_in_three_crates(tab)
  expect tab.count(css(".best")) == 0
  tab.click("Mail it")
  tab.reload()
  tab.click("Start over")
  expect bill(tab) == ["$0", "$0", "$0"] and best(tab) == ["$158"]
  tab.click("Reopen")
  expect bill(tab) == ["$120", "$38", "$158"] and tab.count(css(".is-beaten")) == 0
}

test "a mailing sets the best of its own house, and of no other" {
  tab = open_packed(:chapel)
  mail_and_repack(tab)
  expect best_of_each(tab) == ["none", "none", "none", "$360"]
  tab.click("Toll Gate")
  mail_and_repack(tab)
  expect best_of_each(tab) == ["none", "$336", "none", "$360"]
  for title in ["The Bakery", "Wren Cottage"] {
    tab.click(title)
    mail_and_repack(tab)
  }

  tab.reload()
  expect best_of_each(tab) == ["$157", "$336", "$233", "$360"]
  expect tab.count(css(".is-beaten")) == 0
}

test "a cheaper mailing becomes the best, and a dearer one doesn't" {
  // That leaves a packing for $158, with one for $157 six steps back.
  tab = open_packed(:cottage)
  start_over(tab)
  pack_in_three_crates(tab)
  mail_and_repack(tab)
  expect best(tab) == ["$158"] and tab.is_disabled("Reopen")

  for _ in 0..6 { tab.click("Undo") }
  expect bill(tab)[2] == "$157" and best(tab) == ["$158"]
  mail_and_repack(tab)
  expect best(tab) == ["$157"]

  // The dearer one is still the one that's delivered and billed.
  for _ in 0..6 { tab.click("Redo") }
  for next in ["Mail it", "Skip to the bill"] { tab.click(next) }
  expect tab.texts(css(".verdict")) == ["The postmaster does it for $29 less."]
  expect tab.texts(css(".bills tr:last-child td")) == ["Total", "$158", "$129"]
  tab.click("Repack for less")
  expect bill(tab)[2] == "$158" and best(tab) == ["$157"]
  tab.reload()
  tab.click("Reopen")
  go_ahead(tab)
  expect bill(tab) == ["$89", "$68", "$157"]
}

test "the best can be reopened from another packing that costs the same" {
  var saved = Notes {}
  saved.record(:cottage, rival_for(:cottage))
  saved.under_way["cottage"] = note_of(rival_for(:cottage).plan)
  saved.under_way["cottage"].boxes.swap(0, 1)
  tab = open_with(json.encode(saved))
  expect tab.texts(css(".parcels span")) == ["1. Packet", "2. Crate", "3. Crate"]
  tab.click("Reopen")
  go_ahead(tab)
  expect tab.texts(css(".parcels span")) == ["1. Crate", "2. Packet", "3. Crate"]
}

test "a later house earns its own star, which a dearer mailing doesn't take away" {
  var saved = Notes { job: :bakery }
  saved.under_way["bakery"] = note_of(postmaster.pack(Job.bakery.house(), 300).plan)
  tab = open_with(json.encode(saved))
  mail_and_repack(tab)
  expect best(tab) == ["$180"] and tab.texts(css(".is-beaten")) == ["The Bakery"]

  save_unheard(tab, it => {
    it.under_way["bakery"] = note_of(postmaster.pack(Job.bakery.house(), 0).plan)
  })

  tab.reload()
  mail_and_repack(tab)
  expect bill(tab)[2] == "$233" and best(tab) == ["$180"]
  expect tab.texts(css(".is-beaten")) == ["The Bakery"]
}

test "beating the postmaster earns a star" {
  var saved = Notes {}
  saved.under_way["cottage"] = note_of(postmaster.pack(Job.cottage.house(), 300).plan)
  tab = open_with(json.encode(saved))
  expect bill(tab) == ["$80", "$38", "$118"] and tab.texts(css(".postmark b")) == ["$129"]
  tab.click("Mail it")
  expect tab.count(css(".is-beaten")) == 0
  tab.click("Skip to the bill")
  expect tab.texts(css(".verdict.is-won")) == ["You beat the postmaster by $11!"]
  tab.click("On to Toll Gate")
  expect tab.texts(css(".is-beaten")) == ["Wren Cottage"] and tab.is_visible("0 joints at $4")
}

test "a dead heat earns no star" {
  var saved = Notes {}
  saved.under_way["cottage"] = note_of(rival_for(:cottage).plan)
  tab = open_with(json.encode(saved))
  tab.click("Mail it")
  tab.click("Skip to the bill")
  expect tab.is_visible("A dead heat with the postmaster.") and tab.count(css(".is-beaten")) == 0
  expect tab.count(css(".is-won")) == 0
}

test "work in one tab doesn't wipe out a score from another" {
  (first, second) = (open_tab("/"), open_tab("/"))
  pack_in_three_crates(first)
  first.click("Mail it")
  second.click("Start over")
  cut_roof(second)
  expect bill(second) == ["$0", "$22", "$22"]
  second.reload()
  expect bill(second) == ["$0", "$22", "$22"] and best(second) == ["$158"]
}

test "when two tabs mail one house, the cheaper packing is the best in both" {
  set_time_limit(120s)
  cheap = open_packed(:cottage)
  dear = open_tab("/")
  is_cheap_first = each(false, true)
  if is_cheap_first { mail_and_repack(cheap) }
  dear.click("Start over")
  if not is_cheap_first { go_ahead(dear) }
  pack_in_three_crates(dear)
  mail_and_repack(dear)
  expect bill(dear)[2] == "$158"
  for _ in 0..6 { cheap.click("Undo") }
  expect bill(cheap)[2] == "$157"
  if not is_cheap_first { mail_and_repack(cheap) }
  expect best(cheap) == ["$157"] and best(dear) == ["$157"]
}

test "a best that this tab hasn't heard of yet outlasts whatever it saves next" {
  tab = open_packed(:cottage)
  save_unheard(tab, it => it.record(:cottage, rival_for(:cottage)))
  expect best(tab).is_empty()
  button = each("Mail it", "Start over", "Toll Gate")
  tab.click(button)
  if button == "Start over" { go_ahead(tab) }
  tab.reload()
  tab.click("Wren Cottage")
  expect best(tab) == ["$129"]
}

test "a saved best that breaks the rules is neither shown nor starred" {
  var forged = note_of(rival_for(:chapel).plan)
  forged.boxes.truncate(1)
  var saved = Notes { job: :chapel }
  saved.best["chapel"] = forged
  saved.best["bakery"] = note_of(rival_for(:cottage).plan)
  saved.record(:toll_gate, rival_for(:toll_gate))
  tab = open_with(json.encode(saved))
  expect best_of_each(tab) == ["none", "$248", "none", "none"]
  expect tab.count(css(".is-beaten")) == 0
}

fn notice(tab: BrowserTab) -> List<Text> { tab.texts(css(".notice p")) }

fn notice_of(names: Str) -> List<Text> {
  ["Part of your save couldn't be read, and has been lost: {names}."]
}

test "a save that can't be read gives a fresh cottage, and says so" {
  expect notice(open_tab("/", browser: "new")).is_empty()
  tab = open_with(`{"job": "castle"`)
  expect tab.is_visible("0 of 35 bricks packed")
  expect notice(tab) == ["Your save couldn't be read, so all four houses start afresh."]
}

// The postmaster's packings as the four bests.
fn four_bests() -> Notes {
  var saved = Notes {}
  for job in Job.all { saved.best[job.name] = note_of(rival_for(job).plan) }
  saved
}

// A save with four bests, three crates as the cottage's work, and a shift of 1000 in the chapel's.
fn with_damaged_chapel() -> Text {
  tab = open_tab("/", browser: "another")
  pack_in_three_crates(tab)
  saved = json.decode<Notes>(saved_text(tab))
  tab.close()
  chapel = `{"boxes":[{"size":"packet","chunks":[{"bricks":[0],"pose":{"shift":{"x":1000,"y":0,"z":0}}}]}]}`
  json.fill(
    `{"job":"cottage","under_way":{"cottage":?,"chapel":"DAMAGED"},"best":?}`,
    saved.under_way["cottage"],
    four_bests().best,
  ).replace(`"DAMAGED"`, chapel)
}

test "damage to the chapel's work costs no other work, and no best" {
  set_time_limit(120s)
  damaged = with_damaged_chapel()
  tab = open_with(damaged)
  expect notice(tab) == notice_of("Old Chapel's work")

  // It's dismissed either at once, or only after other saves and a reload.
  if each(false, true) {
    for next in ["Toll Gate", "Wren Cottage"] { tab.click(next) }
    wait(1m)
    tab.reload()
    expect notice(tab) == notice_of("Old Chapel's work")
  }

  tab.click("Dismiss")
  expect notice(tab).is_empty()
  tab.reload()
  expect notice(tab).is_empty() and bill(tab)[2] == "$158"
  expect best_of_each(tab) == ["$129", "$248", "$194", "$298"]
  expect bill(tab)[2] == "$0" and tab.count(css(".chunk")) == 1
  expect tab.stored(:local, "{storage_key}.unread") == damaged
}

test "a damaged best is dropped and named, and a damaged choice of house opens the cottage" {
  sound = json.encode(four_bests().best["bakery"])
  turned =
    json.fill(`{"boxes":[{"size":"flat","chunks":[{"bricks":[0],"pose":{"turn":{"z":?}}}]}]}`, 7)
  castle = json.encode(four_bests()).replace(`"job":"cottage"`, `"job":"castle"`)
  tab = open_with(castle.replace(sound, turned))
  expect tab.texts(css(".letter b")) == ["Wren Cottage"]
  cut_roof(tab)
  tab.reload()
  expect bill(tab)[2] == "$22" and best_of_each(tab) == ["$129", "$248", "none", "$298"]
  expect notice(tab) == notice_of("The Bakery's best")

  tab.store(:local, storage_key, castle)
  tab.reload()
  expect tab.texts(css(".letter b")) == ["Wren Cottage"] and notice(tab).is_empty()
}

test "damage that a tab hasn't heard of costs it nothing else, and isn't dismissed unseen" {
  tab = open_with(json.encode(four_bests()).replace(`"under_way":{}`, `"under_way":{"chapel":7}`))
  later = json.encode(four_bests())
    .replace(`"under_way":{}`, `"under_way":{"chapel":7,"toll_gate":7,"bakery":7}`)
  tab.store(:local, storage_key, later, is_heard: false)
  tab.click("Dismiss")
  expect notice(tab) == notice_of("Toll Gate's work, The Bakery's work")
  expect best(tab) == ["$129"] and tab.stored(:local, "{storage_key}.unread") == later
}

// Three crates as both the cottage's work and its best, with one slip after the given name.
fn open_with_slip(after: Str, sound: Str, slip: Str) -> BrowserTab {
  tab = open_tab("/")
  pack_in_three_crates(tab)
  mail_and_repack(tab)
  text = saved_text(tab)
  at = text.find_bytes(after) else panic("that name isn't in the save")
  expect text[at..].contains(sound)
  tab.store(:local, storage_key, text[..at] + text[at..].replace_first(sound, slip))
  tab.reload()
  tab
}

// The notice stays through a reload, and doesn't come back once it's dismissed.
fn expect_lasting_notice(tab: BrowserTab, names: Str, total: Str, bests: [Text]) {
  for is_dismissed in [false, false, true] {
    if is_dismissed { tab.click("Dismiss") }
    tab.reload()
    expect notice(tab) == if is_dismissed { [] } else { notice_of(names) }
    expect bill(tab)[2] == total and best(tab) == bests
  }
}

test "a best is named when one wrong letter loses it, or makes it break the rules" {
  set_time_limit(120s)
  all = "Wren Cottage's best, Toll Gate's best, The Bakery's best, Old Chapel's best"
  (sound, slip, names) = each<(Str, Str, Str)>(
    (`"best"`, `"bxst"`, all),
    (`"cottage"`, `"cottaje"`, all),
    (`"boxes"`, `"boxxs"`, "Wren Cottage's best"),
    (`"shift"`, `"shifx"`, "Wren Cottage's best"),
    (`"z":-3`, `"z":-7`, "Wren Cottage's best"),
  )
  expect_lasting_notice(open_with_slip(`"best"`, sound, slip), names, "$158", [])
}

test "work is named when one wrong letter loses any of it, and keeps what it can" {
  set_time_limit(120s)
  all = "Wren Cottage's work, Toll Gate's work, The Bakery's work, Old Chapel's work"
  (sound, slip, names, total) = each<(Str, Str, Str, Str)>(
    (`"under_way"`, `"under_wxy"`, all, "$0"),
    (`"cottage"`, `"cottaje"`, all, "$0"),
    (`"boxes"`, `"boxxs"`, "Wren Cottage's work", "$0"),
    (`"shift"`, `"shifx"`, "Wren Cottage's work", "$118"),
    (`"z":-3`, `"z":-7`, "Wren Cottage's work", "$118"),
  )
  expect_lasting_notice(open_with_slip(`"under_way"`, sound, slip), names, total, ["$158"])
}

type Occasion = chalking | holding_in_new_box | holding_in_packed_box | delivered

test "choosing the house, the tool or the box that's already chosen changes nothing" {
  set_time_limit(120s)
  occasion = each(Occasion.all)
  tab = open_packed(:cottage)
  var choices: List<Text> = ["Wren Cottage"]
  match occasion {
    :chalking => {
      start_over(tab)
      chalk_door(tab)
      choices += ["Chisel", css(".stamp[aria-pressed=true]")]
    }
    :holding_in_new_box | :holding_in_packed_box => {
      start_over(tab)
      tab.click("Chisel")
      if occasion == :holding_in_packed_box {
        click_front(tab, 1.5, 1.5)
        tab.click("Break off: 4 joints, $8")
        pick_up(tab, "1×1×1")
        tab.click("Pack it")
      }

      click_front(tab, 2.5, 1.0)
      tab.click(css(".plot .caption button"))
      pick_up(tab, "1×1×2")
      for key in ["right", "shift+up"] { tab.press(key) }
      choices.push(css(".bench [aria-pressed=true]"))
    }
    :delivered => deliver(tab)
  }

  picture = if occasion == :delivered { "new-plot" } else { "box" }
  wait(2s)
  before = (tab.screen(), glimpse(tab, picture))
  for choice in choices {
    tab.click(choice)
    wait(2s)
    expect (tab.screen(), glimpse(tab, picture)) == before
  }
}

test "the page fits a phone and a tablet, from the first cut to the bill" {
  tab = open_tab("/")
  pack_in_three_crates(tab)
  tab.resize(each(360, 820), 800)
  for next in ["Mail it", "Skip to the bill", "Repack for less"] {
    tab.click(next)
    expect not tab.overflows_horizontally(css("html"))
  }
}

test "clicking about at random breaks nothing" {
  set_time_limit(120s)
  tab = open_tab("/")
  tab.set_frame_rate(4)
  pack_in_three_crates(tab)
  tab.run_random_steps(80)
  expect tab.is_visible("Mail Me a House")
}

test "the sound stays off once it's turned off" {
  tab = open_tab("/")
  tab.click("Turn the sound off")
  tab.reload()
  cut_roof(tab)
  expect tab.is_visible("Turn the sound on") and bill(tab) == ["$0", "$22", "$22"]
}

test "the button for mailing is in sight on a small laptop" {
  tab = open_tab("/")
  tab.resize(1366, 640)
  pack_in_three_crates(tab)
  mail_and_repack(tab)
  (button, receipt) = (tab.bounding_box("Mail it"), tab.bounding_box(css(".receipt")))
  expect button.y + button.height < receipt.y + receipt.height
}
