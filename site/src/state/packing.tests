import test_tabs { BrowserTab, css, open_blank_tab, open_tab, role, wait }
import ../helpers {
  ask, bill, click_front, cut_roof, is_marked, mail_and_repack, new_box, pick_up, quoted,
  saw_in_three, storage_key,
}

import ../play/reading { read_notes }
import ../rules/plan { Plan }

with test_tabs

const trim_button = "Trim and pack"

// What the trim says, which is empty if it isn't offered.
fn terms(tab: BrowserTab) -> Text { tab.texts(css(".trim small")).join("") }

fn plot(tab: BrowserTab) -> List<Text> { tab.texts(css(".chunk span")) }

fn boxes(tab: BrowserTab) -> List<Text> { tab.texts(css(".parcels button")) }

fn open_box(tab: BrowserTab) -> List<Text> { tab.texts(css(".bench [aria-pressed=true]")) }

fn hold(tab: BrowserTab, weight: Str, box: Str) {
  new_box(tab, box)
  pick_up(tab, weight)
}

fn lower(tab: BrowserTab, times: Int) {
  for _ in 0..times { tab.click("Lower") }
}

test "the roof is trimmed into a flat, as one step that's saved" {
  tab = open_tab("/")
  cut_roof(tab)
  expect terms(tab) == ""
  hold(tab, "33 kg", "New flat")
  expect terms(tab) == "6 bricks, 7 joints, $14"
  tab.click(trim_button)
  expect open_box(tab) == ["1. Flat 20 of 30 kg"] and bill(tab) == ["$14", "$36", "$50"]
  expect plot(tab) == ["5×4×3, 79 kg", "5×2×2, 13 kg"] and not tab.is_visible("Put back")
  tab.press("ctrl+z")
  expect bill(tab) == ["$0", "$22", "$22"] and boxes(tab).is_empty()
  expect plot(tab) == ["5×4×3, 79 kg", "5×4×3, 33 kg"]
  tab.click("Redo")
  expect bill(tab)[2] == "$50"
  tab.reload()
  expect bill(tab)[2] == "$50" and boxes(tab) == ["1. Flat 20 of 30 kg"]
}

test "two trims and a packing mail the whole cottage, as my own best" {
  tab = open_tab("/")
  hold(tab, "112 kg", "New crate")
  expect tab.is_disabled(trim_button) and terms(tab) == "The rest is too heavy by 23 kg"
  for times in [3, 1] {
    lower(tab, times)
    expect terms(tab) == "25 bricks, 11 joints, $22"
  }

  tab.click(trim_button)
  expect open_box(tab) == ["1. Crate 33 of 56 kg"] and plot(tab) == ["5×4×3, 79 kg"]
  expect bill(tab)[2] == "$62"

  hold(tab, "79 kg", "New flat")
  lower(tab, 2)
  expect terms(tab) == "17 bricks, 14 joints, $28"
  tab.click(trim_button)
  expect open_box(tab) == ["2. Flat 29 of 30 kg"] and bill(tab)[2] == "$104"

  hold(tab, "5×4×2, 50 kg", "New crate")
  expect tab.is_visible("It fits.") and not tab.is_visible(trim_button)
  tab.click("Pack it")
  mail_and_repack(tab)
  expect bill(tab) == ["$94", "$50", "$144"] and not is_marked(tab)
  expect tab.texts(css(".best b")) == ["$144"]
}

test "a trim breaks off the bricks that run into a packed chunk" {
  tab = open_tab("/")
  saw_in_three(tab)
  hold(tab, "30 kg", "New crate")
  tab.click("Pack it")
  expect bill(tab)[2] == "$78"
  end = saved_cottage(tab).parcels[0].items[0]
  pick_up(tab, "33 kg")
  expect terms(tab) == "3 bricks, 5 joints, $10"
  tab.click(trim_button)
  expect open_box(tab) == ["1. Crate 49 of 56 kg"] and bill(tab)[2] == "$88"
  expect plot(tab) == ["4×4×3, 49 kg", "3×4×2, 14 kg"]
  expect saved_cottage(tab).parcels[0].items[0] == end
}

fn saved_cottage(tab: BrowserTab) -> Plan {
  read_notes(tab.stored(:local, storage_key) else panic("nothing is saved")).plan_for(:cottage)
}

test "a trim that would leave nothing is disabled, and its key does nothing" {
  tab = open_tab("/")
  tab.click("Chisel")
  click_front(tab, 2.5, 1.0)
  tab.click("Break off: 5 joints, $10")
  hold(tab, "1×1×2", "New flat")
  tab.press("c")
  expect tab.is_disabled(trim_button) and terms(tab) == "Nothing would be left to pack"
  expect bill(tab)[2] == "$10" and boxes(tab).is_empty()
  tab.click("Undo")
  expect bill(tab)[2] == "$0" and tab.is_disabled("Undo")
}

test "the trim keeps up with a turn, and Pack it and Find a fit never trim" {
  tab = open_tab("/")
  cut_roof(tab)
  hold(tab, "33 kg", "New flat")
  for key in ["p", "f", "p"] { tab.press(key) }
  expect tab.is_disabled("Pack it") and terms(tab) == "6 bricks, 7 joints, $14"
  new_box(tab, "New crate")
  expect terms(tab) == ""

  // The roof is now five cells deep, and the tiles at its far end stick out.
  tab.click("Spin")
  expect terms(tab) == "4 bricks, 8 joints, $16"
  tab.click("Find a fit")
  expect terms(tab) == "" and bill(tab) == ["$0", "$22", "$22"]
}

test "How to play explains the trim, and lists its key" {
  tab = open_tab("/")
  tab.click("How to play")
  expect tab.has_text(role(:dialog), "Trim and pack breaks off just those")
  expect tab.has_text(css(".help .columns"), trim_button)
}
