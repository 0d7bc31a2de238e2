import json
import test_tabs { BrowserTab, css, open_tab, wait }
import ../helpers {
  best, best_of_each, bill, cut_roof, mail_and_repack, open_with, pack_in_three_crates, saved_text,
  storage_key,
}
import ../play/notes { Notes }
import ../rules/catalog { Job }
import ../rules/plan_note { note_of }
import ../search/rivals { rival_for }

with test_tabs

fn notice(tab: BrowserTab) -> List<Text> { tab.texts(css(".notice p")) }

fn naming(names: Str) -> List<Text> {
  ["Part of your save couldn't be read, and has been lost: {names}."]
}

// Three crates as the cottage's best, just as players have it in their browsers. Don't have the
// code write this: it's here to fail if the saved form changes, even in the order of a chunk's
// bricks.
const old_save = `{"job":"cottage","under_way":{},"best":{"cottage":{"loose":[],"boxes":[{"size":"crate","chunks":[{"bricks":[25,26,27,28,29,30,31,32,33,34],"pose":{"turn":{"x":0,"y":0,"z":0},"shift":{"x":0,"y":0,"z":-3}}}]},{"size":"crate","chunks":[{"bricks":[0,3,8,9,5,12,17,20,14,22],"pose":{"turn":{"x":0,"y":0,"z":0},"shift":{"x":0,"y":0,"z":0}}}]},{"size":"crate","chunks":[{"bricks":[1,2,10,18,4,11,19,7,13,21,6,16,24,15,23],"pose":{"turn":{"x":0,"y":0,"z":0},"shift":{"x":-1,"y":0,"z":0}}}]}]}}}`

test "a best that an earlier page saved comes back, with no notice" {
  tab = open_with(old_save)
  expect bill(tab)[2] == "$0" and best(tab) == ["$158"] and notice(tab).is_empty()
}

test "a best whose bricks are in an order that the page wouldn't write is dropped and named" {
  tab = open_with(old_save.replace("[0,3,8,", "[0,8,3,"))
  expect best(tab).is_empty() and notice(tab) == naming("Wren Cottage's best")
}

test "a save that can't be read gives a fresh cottage, and says so" {
  expect notice(open_tab("/", browser: "new")).is_empty()
  tab = open_with(`{"job": "castle"`)
  expect tab.is_visible("0 of 35 bricks packed")
  expect notice(tab) == ["Your save couldn't be read, so all four houses start afresh."]
}

// The postmaster's packings as the four bests.
fn four_bests() -> Notes {
  var saved = Notes {}
  for job in Job.all { saved.best[job.name] = note_of(rival_for(job).plan) }
  saved
}

// A save with four bests, three crates as the cottage's work, and a shift of 1000 in the chapel's.
fn with_damaged_chapel() -> Text {
  tab = open_tab("/", browser: "another")
  pack_in_three_crates(tab)
  saved = json.decode<Notes>(saved_text(tab))
  tab.close()
  chapel = `{"boxes":[{"size":"packet","chunks":[{"bricks":[0],"pose":{"shift":{"x":1000,"y":0,"z":0}}}]}]}`
  json.fill(
    `{"job":"cottage","under_way":{"cottage":?,"chapel":"DAMAGED"},"best":?}`,
    saved.under_way["cottage"],
    four_bests().best,
  ).replace(`"DAMAGED"`, chapel)
}

test "damage to the chapel's work costs no other work, and no best" {
  set_time_limit(120s)
  damaged = with_damaged_chapel()
  tab = open_with(damaged)
  expect notice(tab) == naming("Old Chapel's work")

  // It's dismissed either at once, or only after other saves and a reload.
  if each(false, true) {
    for next in ["Toll Gate", "Wren Cottage"] { tab.click(next) }
    wait(1m)
    tab.reload()
    expect notice(tab) == naming("Old Chapel's work")
  }

  tab.click("Dismiss")
  expect notice(tab).is_empty()
  tab.reload()
  expect notice(tab).is_empty() and bill(tab)[2] == "$158"
  expect best_of_each(tab) == ["$129", "$248", "$194", "$298"]
  expect bill(tab)[2] == "$0" and tab.count(css(".chunk")) == 1
  expect tab.stored(:local, "{storage_key}.unread") == damaged
}

test "a damaged best is dropped and named, and a damaged choice of house opens the cottage" {
  sound = json.encode(four_bests().best["bakery"])
  turned =
    json.fill(`{"boxes":[{"size":"flat","chunks":[{"bricks":[0],"pose":{"turn":{"z":?}}}]}]}`, 7)
  castle = json.encode(four_bests()).replace(`"job":"cottage"`, `"job":"castle"`)
  tab = open_with(castle.replace(sound, turned))
  expect tab.texts(css(".letter b")) == ["Wren Cottage"]
  cut_roof(tab)
  tab.reload()
  expect bill(tab)[2] == "$22" and best_of_each(tab) == ["$129", "$248", "none", "$298"]
  expect notice(tab) == naming("The Bakery's best")

  tab.store(:local, storage_key, castle)
  tab.reload()
  expect tab.texts(css(".letter b")) == ["Wren Cottage"] and notice(tab).is_empty()
}

test "damage that a tab hasn't heard of costs it nothing else, and isn't dismissed unseen" {
  tab = open_with(json.encode(four_bests()).replace(`"under_way":{}`, `"under_way":{"chapel":7}`))
  later = json.encode(four_bests())
    .replace(`"under_way":{}`, `"under_way":{"chapel":7,"toll_gate":7,"bakery":7}`)
  tab.store(:local, storage_key, later, is_heard: false)
  tab.click("Dismiss")
  expect notice(tab) == naming("Toll Gate's work, The Bakery's work")
  expect best(tab) == ["$129"] and tab.stored(:local, "{storage_key}.unread") == later
}

// Three crates as both the cottage's work and its best, with one slip after the given name.
fn open_with_slip(after: Str, sound: Str, slip: Str) -> BrowserTab {
  tab = open_tab("/")
  pack_in_three_crates(tab)
  mail_and_repack(tab)
  text = saved_text(tab)
  at = text.find_bytes(after) else panic("that name isn't in the save")
  expect text[at..].contains(sound)
  tab.store(:local, storage_key, text[..at] + text[at..].replace_first(sound, slip))
  tab.reload()
  tab
}

// The notice stays through a reload, and doesn't come back once it's dismissed.
fn expect_lasting_notice(tab: BrowserTab, names: Str, total: Str, bests: [Text]) {
  for is_dismissed in [false, false, true] {
    if is_dismissed { tab.click("Dismiss") }
    tab.reload()
    expect notice(tab) == if is_dismissed { [] } else { naming(names) }
    expect bill(tab)[2] == total and best(tab) == bests
  }
}

test "a best is named when one wrong letter loses it, or makes it break the rules" {
  set_time_limit(120s)
  all = "Wren Cottage's best, Toll Gate's best, The Bakery's best, Old Chapel's best"
  (sound, slip, names) = each<(Str, Str, Str)>(
    (`"best"`, `"bxst"`, all),
    (`"cottage"`, `"cottaje"`, all),
    (`"boxes"`, `"boxxs"`, "Wren Cottage's best"),
    (`"shift"`, `"shifx"`, "Wren Cottage's best"),
    (`"z":-3`, `"z":-7`, "Wren Cottage's best"),
  )
  expect_lasting_notice(open_with_slip(`"best"`, sound, slip), names, "$158", [])
}

test "work is named when one wrong letter loses any of it, and keeps what it can" {
  set_time_limit(120s)
  all = "Wren Cottage's work, Toll Gate's work, The Bakery's work, Old Chapel's work"
  (sound, slip, names, total) = each<(Str, Str, Str, Str)>(
    (`"under_way"`, `"under_wxy"`, all, "$0"),
    (`"cottage"`, `"cottaje"`, all, "$0"),
    (`"boxes"`, `"boxxs"`, "Wren Cottage's work", "$0"),
    (`"shift"`, `"shifx"`, "Wren Cottage's work", "$118"),
    (`"z":-3`, `"z":-7`, "Wren Cottage's work", "$118"),
  )
  expect_lasting_notice(open_with_slip(`"under_way"`, sound, slip), names, total, ["$158"])
}
