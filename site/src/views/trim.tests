// Trim and pack, on the page.
import test_tabs { BoundingBox, BrowserTab, css, open_tab, role, wait }
import ../drawing/bench_scene
import ../drawing/vector { vector }
import ../helpers {
  ask, bench_layout, best, bill, chisel_off_door, cut_roof, hold, is_inside, is_marked, lower,
  mail_and_repack, new_box, on_roof_cut, open_box, open_touch_screen, pick_up, pixel_of, quoted,
  save_unheard, saved_cottage, saw_in_three, touch, trim_button, trim_terms,
}

with test_tabs

fn plot(tab: BrowserTab) -> List<Text> { tab.texts(css(".chunk span")) }

fn boxes(tab: BrowserTab) -> List<Text> { tab.texts(css(".parcels button")) }

test "the roof is trimmed into a flat, as one step that's saved" {
  tab = open_tab("/")
  cut_roof(tab)
  expect trim_terms(tab) == ""
  hold(tab, "33 kg", "New flat")
  expect trim_terms(tab) == "6 bricks, 7 joints, $14"
  tab.click(trim_button)
  expect open_box(tab) == "1. Flat 20 of 30 kg" and bill(tab) == ["$14", "$36", "$50"]
  expect plot(tab) == ["5×4×3, 79 kg", "5×2×2, 13 kg"] and not tab.is_visible("Put back")
  tab.press("ctrl+z")
  expect bill(tab) == ["$0", "$22", "$22"] and boxes(tab).is_empty()
  expect plot(tab) == ["5×4×3, 79 kg", "5×4×3, 33 kg"]
  tab.click("Redo")
  expect bill(tab)[2] == "$50"
  tab.reload()
  expect bill(tab)[2] == "$50" and boxes(tab) == ["1. Flat 20 of 30 kg"]
}

test "two trims and a packing mail the whole cottage, as my own best" {
  tab = open_tab("/")
  hold(tab, "112 kg", "New crate")
  expect tab.is_disabled(trim_button) and trim_terms(tab) == "The rest is too heavy by 23 kg"
  for times in [3, 1] {
    lower(tab, times)
    expect trim_terms(tab) == "25 bricks, 11 joints, $22"
  }

  tab.click(trim_button)
  expect open_box(tab) == "1. Crate 33 of 56 kg" and plot(tab) == ["5×4×3, 79 kg"]
  expect bill(tab)[2] == "$62"

  hold(tab, "79 kg", "New flat")
  lower(tab, 2)
  expect trim_terms(tab) == "17 bricks, 14 joints, $28"
  tab.click(trim_button)
  expect open_box(tab) == "2. Flat 29 of 30 kg" and bill(tab)[2] == "$104"

  hold(tab, "5×4×2, 50 kg", "New crate")
  expect tab.is_visible("It fits.") and not tab.is_visible(trim_button)
  tab.click("Pack it")
  mail_and_repack(tab)
  expect bill(tab) == ["$94", "$50", "$144"] and not is_marked(tab)
  expect best(tab) == ["$144"]
}

test "a trim breaks off the bricks that run into a packed chunk" {
  tab = open_tab("/")
  saw_in_three(tab)
  hold(tab, "30 kg", "New crate")
  tab.click("Pack it")
  expect bill(tab)[2] == "$78"
  end = saved_cottage(tab).parcels[0].items[0]
  pick_up(tab, "33 kg")
  expect trim_terms(tab) == "3 bricks, 5 joints, $10"
  tab.click(trim_button)
  expect open_box(tab) == "1. Crate 49 of 56 kg" and bill(tab)[2] == "$88"
  expect plot(tab) == ["4×4×3, 49 kg", "3×4×2, 14 kg"]
  expect saved_cottage(tab).parcels[0].items[0] == end
}

test "a trim that would leave nothing is disabled, and its key does nothing" {
  tab = open_tab("/")
  chisel_off_door(tab)
  hold(tab, "1×1×2", "New flat")
  tab.press("c")
  expect tab.is_disabled(trim_button) and trim_terms(tab) == "Nothing would be left to pack"
  expect bill(tab)[2] == "$10" and boxes(tab).is_empty()
  tab.click("Undo")
  expect bill(tab)[2] == "$0" and tab.is_disabled("Undo")
}

test "the trim keeps up with a turn, and Pack it and Find a fit never trim" {
  tab = open_tab("/")
  cut_roof(tab)
  hold(tab, "33 kg", "New flat")
  for key in ["p", "f", "p"] { tab.press(key) }
  expect tab.is_disabled("Pack it") and trim_terms(tab) == "6 bricks, 7 joints, $14"
  new_box(tab, "New crate")
  expect trim_terms(tab) == ""

  // The roof is now five cells deep, and the tiles at its far end stick out.
  tab.click("Spin")
  expect trim_terms(tab) == "4 bricks, 8 joints, $16"
  tab.click("Find a fit")
  expect trim_terms(tab) == "" and bill(tab) == ["$0", "$22", "$22"]
}

test "How to play explains the trim, and lists its key" {
  tab = open_tab("/")
  tab.click("How to play")
  expect tab.has_text(role(:dialog), "Trim and pack breaks off just those")
  expect tab.has_text(css(".help .columns"), trim_button)
}

// Where a place is in the picture, while the roof is held one cell below the floor of a packet.
fn in_packet(tab: BrowserTab, x: F64, y: F64, z: F64) -> (F64, F64) {
  roof = saved_cottage(tab).loose[1]
  view = bench_scene.camera_for(:packet, roof, bench_scene.first_orbit, depth: 1.0)
  pixel_of(tab, css("#box"), view.project(vector(x, y, z)))
}

fn expect_gable_in_packet(tab: BrowserTab) {
  expect open_box(tab) == "1. Packet 9 of 14 kg" and bill(tab)[2] == "$43"
  expect plot(tab) == ["5×4×3, 79 kg", "5×4×2, 24 kg"]
}

test "a mouse lowers the roof and drags it flush with a packet's wall, to choose what comes off" {
  tab = open_tab("/")
  cut_roof(tab)
  hold(tab, "33 kg", "New packet")
  lower(tab, 1)
  wait(300ms)
  expect trim_terms(tab) == "7 bricks, 7 joints, $14"
  for x in [2.0, 1.0, -1.0] {
    (left, top) = in_packet(tab, x, 0.5, 0.5)
    tab.point_at(css("#box"), left, top)
    if x == 2.0 { tab.pointer_down() } else { expect trim_terms(tab) == "5 bricks, 6 joints, $12" }
  }

  tab.pointer_up()
  tab.click(trim_button)
  expect_gable_in_packet(tab)
}

fn tab_to(tab: BrowserTab, target: Str) {
  for _ in 0..30 {
    if tab.is_focused(target) { return }
    tab.press("tab")
  }

  expect tab.is_focused(target)
}

test "the keys alone trim the roof into a packet" {
  tab = open_tab("/")
  tab_to(tab, css("#house"))
  for key in ["right", "right", "right", "enter", "4", "left", "enter"] { tab.press(key) }
  tab_to(tab, css(".stamp-packet"))
  for key in ["enter", "shift+down"] { tab.press(key) }
  expect trim_terms(tab) == "7 bricks, 7 joints, $14"
  for _ in 0..2 {
    tab.press("left")
    expect trim_terms(tab) == "5 bricks, 6 joints, $12"
  }

  for key in each<List<Text>>(["c"], ["shift+tab", "shift+tab", "enter"]) { tab.press(key) }
  expect_gable_in_packet(tab)
}

test "a finger trims the roof into a packet on a phone" {
  tab = open_touch_screen(window: (390, 844))
  (x, y) = on_roof_cut(tab)
  for _ in 0..2 { touch(tab, css("#house"), x, y) }
  for next in [css(".chunk", showing: "33 kg"), css(".stamp-packet")] { tab.tap(next) }
  tab.tap("Lower")
  wait(300ms)
  expect trim_terms(tab) == "7 bricks, 7 joints, $14"
  for across in [2.0, 1.0, -1.0] {
    (left, top) = in_packet(tab, across, 0.5, 0.5)
    if across == 2.0 {
      tab.finger_down(css("#box"), left, top)
    } else {
      tab.finger_move(css("#box"), left, top)
      expect trim_terms(tab) == "5 bricks, 6 joints, $12"
    }
  }

  tab.finger_up()
  for part in [css("#box"), trim_button] {
    expect is_inside(tab.bounding_box(part), BoundingBox {
      x: 0.0,
      y: 0.0,
      width: 390.0,
      height: 844.0,
    })

    expect not tab.bounding_box(part).overlaps(tab.bounding_box(css(".counter")))
  }

  tab.tap(trim_button)
  expect_gable_in_packet(tab)
}

test "nothing moves when the trim appears, and a double click on it does no more than trim" {
  tab = open_tab("/")
  tab.resize(each(1366, 1130, 390), 768)
  cut_roof(tab)
  pick_up(tab, "33 kg")
  before = bench_layout(tab)
  tab.press("s")
  expect bench_layout(tab) == before and not tab.overflows_horizontally(css(".bench .caption"))
  expect is_inside(tab.bounding_box(css(".trim small")), tab.bounding_box(trim_button))
  tab.point_at(trim_button, 20.0, 10.0)
  for _ in 0..2 {
    tab.pointer_down()
    tab.pointer_up()
  }

  expect bill(tab) == ["$40", "$38", "$78"] and open_box(tab) == "1. Crate 20 of 56 kg"
}

test "the keys go on working when the trim that has the focus is disabled" {
  tab = open_tab("/")
  pick_up(tab, "112 kg")
  lower(tab, 3)
  tab.focus(trim_button)
  for _ in 0..3 { tab.press("shift+up") }
  expect tab.is_disabled(trim_button)
  for _ in 0..3 { tab.press("shift+down") }
  expect trim_terms(tab) == "25 bricks, 11 joints, $22"
}

test "a trim withdraws the postmaster's quote, and isn't help" {
  tab = open_tab("/")
  cut_roof(tab)
  ask(tab)
  hold(tab, "33 kg", "New flat")
  expect quoted(tab) != ""
  tab.click(trim_button)
  expect quoted(tab) == "" and bill(tab)[2] == "$50" and not is_marked(tab)
}

test "a trim in a helped attempt keeps its mark, and so does undoing it" {
  tab = open_tab("/")
  tab.click("Start over")
  ask(tab)
  tab.click("Show a move")
  tab.reload()
  expect is_marked(tab) and tab.is_disabled("Undo")
  hold(tab, "112 kg", "New crate")
  lower(tab, 3)
  for (button, total) in [(trim_button, "$62"), ("Undo", "$0")] {
    tab.click(button)
    expect bill(tab)[2] == total and is_marked(tab)
  }

  ask(tab)
  tab.click("Finish for me")
  mail_and_repack(tab)
  expect is_marked(tab) and tab.count(css(".best")) == 0
}

test "a trim in one tab empties the other's hand, and is one step to undo there" {
  (first, second) = (open_tab("/"), open_tab("/"))
  cut_roof(first)
  for tab in [first, second] { hold(tab, "33 kg", "New flat") }
  first.click(trim_button)
  second.press("c")
  expect bill(second)[2] == "$50" and trim_terms(second) == ""
  second.click("Undo")
  expect bill(first)[2] == "$22" and bill(second)[2] == "$22"
}

test "a tab that slept through another's move can't trim over it" {
  tab = open_tab("/")
  cut_roof(tab)
  hold(tab, "33 kg", "New flat")
  save_unheard(tab, it => it.under_way.clear())
  tab.click(trim_button)
  expect bill(tab)[2] == "$0" and tab.has_text(css(".toast"), "in another tab")
}
