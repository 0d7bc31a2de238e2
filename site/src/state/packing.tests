import test_tabs { BoundingBox, BrowserTab, css, open_tab, role, wait }
import ../drawing/camera { Camera }
import ../drawing/vector { vector }
import ../helpers {
  ask, bench_caption, best, bill, chisel_off_door, click_at, cut_roof, hold, is_inside, is_marked,
  mail_and_repack, new_box, on_front, on_house, open_box, open_touch_screen, pick_up, pixel_of,
  quoted, save_unheard, saved_text, saw_in_three, touch,
}

import ../play/reading { read_notes }
import ../rules/plan { Plan }

with test_tabs

const trim_button = "Trim and pack"

// What the trim says, which is empty if it isn't offered.
fn terms(tab: BrowserTab) -> Text { tab.texts(css(".trim small")).join("") }

fn plot(tab: BrowserTab) -> List<Text> { tab.texts(css(".chunk span")) }

fn boxes(tab: BrowserTab) -> List<Text> { tab.texts(css(".parcels button")) }

fn lower(tab: BrowserTab, times: Int) {
  for _ in 0..times { tab.click(role(:button, "Lower")) }
}

test "the roof is trimmed into a flat, as one step that's saved" {
  tab = open_tab("/")
  cut_roof(tab)
  expect terms(tab) == ""
  hold(tab, "33 kg", "New flat")
  expect terms(tab) == "6 bricks, 7 joints, $14"
  tab.click(trim_button)
  expect open_box(tab) == "1. Flat 20 of 30 kg" and bill(tab) == ["$14", "$36", "$50"]
  expect plot(tab) == ["5×4×3, 79 kg", "5×2×2, 13 kg"] and not tab.is_visible("Put back")
  tab.press("ctrl+z")
  expect bill(tab) == ["$0", "$22", "$22"] and boxes(tab).is_empty()
  expect plot(tab) == ["5×4×3, 79 kg", "5×4×3, 33 kg"]
  tab.click("Redo")
  expect bill(tab)[2] == "$50"
  tab.reload()
  expect bill(tab)[2] == "$50" and boxes(tab) == ["1. Flat 20 of 30 kg"]
}

test "two trims and a packing mail the whole cottage, as my own best" {
  tab = open_tab("/")
  hold(tab, "112 kg", "New crate")
  expect tab.is_disabled(trim_button) and terms(tab) == "The rest is too heavy by 23 kg"
  for times in [3, 1] {
    lower(tab, times)
    expect terms(tab) == "25 bricks, 11 joints, $22"
  }

  tab.click(trim_button)
  expect open_box(tab) == "1. Crate 33 of 56 kg" and plot(tab) == ["5×4×3, 79 kg"]
  expect bill(tab)[2] == "$62"

  hold(tab, "79 kg", "New flat")
  lower(tab, 2)
  expect terms(tab) == "17 bricks, 14 joints, $28"
  tab.click(trim_button)
  expect open_box(tab) == "2. Flat 29 of 30 kg" and bill(tab)[2] == "$104"

  hold(tab, "5×4×2, 50 kg", "New crate")
  expect tab.is_visible("It fits.") and not tab.is_visible(trim_button)
  tab.click("Pack it")
  mail_and_repack(tab)
  expect bill(tab) == ["$94", "$50", "$144"] and not is_marked(tab)
  expect best(tab) == ["$144"]
}

test "a trim breaks off the bricks that run into a packed chunk" {
  tab = open_tab("/")
  saw_in_three(tab)
  hold(tab, "30 kg", "New crate")
  tab.click("Pack it")
  expect bill(tab)[2] == "$78"
  end = saved_cottage(tab).parcels[0].items[0]
  pick_up(tab, "33 kg")
  expect terms(tab) == "3 bricks, 5 joints, $10"
  tab.click(trim_button)
  expect open_box(tab) == "1. Crate 49 of 56 kg" and bill(tab)[2] == "$88"
  expect plot(tab) == ["4×4×3, 49 kg", "3×4×2, 14 kg"]
  expect saved_cottage(tab).parcels[0].items[0] == end
}

fn saved_cottage(tab: BrowserTab) -> Plan { read_notes(saved_text(tab)).plan_for(:cottage) }

test "a trim that would leave nothing is disabled, and its key does nothing" {
  tab = open_tab("/")
  chisel_off_door(tab)
  hold(tab, "1×1×2", "New flat")
  tab.press("c")
  expect tab.is_disabled(trim_button) and terms(tab) == "Nothing would be left to pack"
  expect bill(tab)[2] == "$10" and boxes(tab).is_empty()
  tab.click("Undo")
  expect bill(tab)[2] == "$0" and tab.is_disabled("Undo")
}

test "the trim keeps up with a turn, and Pack it and Find a fit never trim" {
  tab = open_tab("/")
  cut_roof(tab)
  hold(tab, "33 kg", "New flat")
  for key in ["p", "f", "p"] { tab.press(key) }
  expect tab.is_disabled("Pack it") and terms(tab) == "6 bricks, 7 joints, $14"
  new_box(tab, "New crate")
  expect terms(tab) == ""

  // The roof is now five cells deep, and the tiles at its far end stick out.
  tab.click("Spin")
  expect terms(tab) == "4 bricks, 8 joints, $16"
  tab.click("Find a fit")
  expect terms(tab) == "" and bill(tab) == ["$0", "$22", "$22"]
}

test "How to play explains the trim, and lists its key" {
  tab = open_tab("/")
  tab.click("How to play")
  expect tab.has_text(role(:dialog), "Trim and pack breaks off just those")
  expect tab.has_text(css(".help .columns"), trim_button)
}

// Where a place is in the picture, while the roof is held one cell below the floor of a packet.
fn in_packet(tab: BrowserTab, x: F64, y: F64, z: F64) -> (F64, F64) {
  roof = saved_cottage(tab).loose[1]
  view = bench_scene.camera_for(:packet, roof, bench_scene.first_orbit, depth: 1.0)
  pixel_of(tab, css("#box"), view.project(vector(x, y, z)))
}

fn expect_gable_in_packet(tab: BrowserTab) {
  expect open_box(tab) == "1. Packet 9 of 14 kg" and bill(tab)[2] == "$43"
  expect plot(tab) == ["5×4×3, 79 kg", "5×4×2, 24 kg"]
}

test "a mouse lowers the roof and drags it flush with a packet's wall, to choose what comes off" {
  tab = open_tab("/")
  cut_roof(tab)
  hold(tab, "33 kg", "New packet")
  lower(tab, 1)
  wait(300ms)
  expect terms(tab) == "7 bricks, 7 joints, $14"
  for x in [2.0, 1.0, -1.0] {
    (left, top) = in_packet(tab, x, 0.5, 0.5)
    tab.point_at(css("#box"), left, top)
    if x == 2.0 { tab.pointer_down() } else { expect terms(tab) == "5 bricks, 6 joints, $12" }
  }

  tab.pointer_up()
  tab.click(trim_button)
  expect_gable_in_packet(tab)
}

fn tab_to(tab: BrowserTab, target: Str) {
  for _ in 0..30 {
    if tab.is_focused(target) { return }
    tab.press("tab")
  }

  expect tab.is_focused(target)
}

test "the keys alone trim the roof into a packet" {
  tab = open_tab("/")
  tab_to(tab, css("#house"))
  for key in ["right", "right", "right", "enter", "4", "left", "enter"] { tab.press(key) }
  tab_to(tab, css(".stamp-packet"))
  for key in ["enter", "shift+down"] { tab.press(key) }
  expect terms(tab) == "7 bricks, 7 joints, $14"
  for _ in 0..2 {
    tab.press("left")
    expect terms(tab) == "5 bricks, 6 joints, $12"
  }

  for key in each<List<Text>>(["c"], ["shift+tab", "shift+tab", "enter"]) { tab.press(key) }
  expect_gable_in_packet(tab)
}

test "a finger trims the roof into a packet on a phone" {
  tab = open_touch_screen(window: (390, 844))
  (x, y) = on_front(tab, 1.0, 2.9)
  for _ in 0..2 { touch(tab, css("#house"), x, y) }
  for next in [css(".chunk", showing: "33 kg"), css(".stamp-packet")] { tab.tap(next) }
  tab.tap("Lower")
  wait(300ms)
  expect terms(tab) == "7 bricks, 7 joints, $14"
  for across in [2.0, 1.0, -1.0] {
    (left, top) = in_packet(tab, across, 0.5, 0.5)
    if across == 2.0 {
      tab.finger_down(css("#box"), left, top)
    } else {
      tab.finger_move(css("#box"), left, top)
      expect terms(tab) == "5 bricks, 6 joints, $12"
    }
  }

  tab.finger_up()
  for part in [css("#box"), trim_button] {
    expect is_inside(tab.bounding_box(part), BoundingBox {
      x: 0.0,
      y: 0.0,
      width: 390.0,
      height: 844.0,
    })

    expect not tab.bounding_box(part).overlaps(tab.bounding_box(css(".counter")))
  }

  tab.tap(trim_button)
  expect_gable_in_packet(tab)
}

// Where the things round the trim are, down from the top of the bench.
fn layout(tab: BrowserTab) -> List<BoundingBox> {
  top = tab.bounding_box(css(".bench")).y
  [css("#box"), "Lower", "Put back", "Pack it", css(".stamps")].map(part => {
    box = tab.bounding_box(part)
    BoundingBox { ..box, y: box.y - top }
  })
}

test "nothing moves when the trim appears, and a double click on it does no more than trim" {
  tab = open_tab("/")
  tab.resize(each(1366, 1130, 390), 768)
  cut_roof(tab)
  pick_up(tab, "33 kg")
  before = layout(tab)
  tab.press("s")
  expect layout(tab) == before and not tab.overflows_horizontally(css(".bench .caption"))
  expect is_inside(tab.bounding_box(css(".trim small")), tab.bounding_box(trim_button))
  tab.point_at(trim_button, 20.0, 10.0)
  for _ in 0..2 {
    tab.pointer_down()
    tab.pointer_up()
  }

  expect bill(tab) == ["$40", "$38", "$78"] and open_box(tab) == "1. Crate 20 of 56 kg"
}

test "the keys go on working when the trim that has the focus is disabled" {
  tab = open_tab("/")
  pick_up(tab, "112 kg")
  lower(tab, 3)
  tab.focus(trim_button)
  for _ in 0..3 { tab.press("shift+up") }
  expect tab.is_disabled(trim_button)
  for _ in 0..3 { tab.press("shift+down") }
  expect terms(tab) == "25 bricks, 11 joints, $22"
}

test "a trim withdraws the postmaster's quote, and isn't help" {
  tab = open_tab("/")
  cut_roof(tab)
  ask(tab)
  hold(tab, "33 kg", "New flat")
  expect quoted(tab) != ""
  tab.click(trim_button)
  expect quoted(tab) == "" and bill(tab)[2] == "$50" and not is_marked(tab)
}

test "a trim in a helped attempt keeps its mark, and so does undoing it" {
  tab = open_tab("/")
  tab.click("Start over")
  ask(tab)
  tab.click("Show a move")
  tab.reload()
  expect is_marked(tab) and tab.is_disabled("Undo")
  hold(tab, "112 kg", "New crate")
  lower(tab, 3)
  for (button, total) in [(trim_button, "$62"), ("Undo", "$0")] {
    tab.click(button)
    expect bill(tab)[2] == total and is_marked(tab)
  }

  ask(tab)
  tab.click("Finish for me")
  mail_and_repack(tab)
  expect is_marked(tab) and tab.count(css(".best")) == 0
}

test "a trim in one tab empties the other's hand, and is one step to undo there" {
  (first, second) = (open_tab("/"), open_tab("/"))
  cut_roof(first)
  for tab in [first, second] { hold(tab, "33 kg", "New flat") }
  first.click(trim_button)
  second.press("c")
  expect bill(second)[2] == "$50" and terms(second) == ""
  second.click("Undo")
  expect bill(first)[2] == "$22" and bill(second)[2] == "$22"
}

test "a tab that slept through another's move can't trim over it" {
  tab = open_tab("/")
  cut_roof(tab)
  hold(tab, "33 kg", "New flat")
  save_unheard(tab, it => it.under_way.clear())
  tab.click(trim_button)
  expect bill(tab)[2] == "$0" and tab.has_text(css(".toast"), "in another tab")
}

// Whether the tint shows at this place in the open box.
fn is_pink(tab: BrowserTab, view: Camera, place: Vector) -> Bool {
  wait(300ms)
  (left, top) = pixel_of(tab, css("#box"), view.project(place))
  color = tab.color_at(css("#box canvas"), left, top)
  color.r > color.g + 60 and color.b > color.g + 15
}

// The roof's lowest tiles fill a flat, and 13 kg of it are left on the plot.
fn with_roof_in_flat() -> BrowserTab {
  tab = open_tab("/")
  cut_roof(tab)
  hold(tab, "33 kg", "New flat")
  tab.click(trim_button)
  expect bill(tab)[2] == "$50"
  tab
}

test "a chunk that's spun inside packed tiles is still pink there" {
  tab = with_roof_in_flat()
  pick_up(tab, "13 kg")
  for _ in 0..2 { tab.click("Spin") }
  view = bench_scene.camera_for(:flat, saved_cottage(tab).loose[1], bench_scene.first_orbit)
  for x in [0.2, 2.6, 4.6] { expect is_pink(tab, view, vector(x, 1.2, 0.2)) }
}

test "a single brick inside packed tiles shows pink after each spin, and from all round the box" {
  tab = with_roof_in_flat()
  tab.click("Chisel")
  (x, y) = on_house(tab, :cottage, vector(3.5, 2.0, 5.6))
  click_at(tab, css("#house"), x, y)
  tab.click("Break off: 1 joint, $2")
  expect bill(tab)[2] == "$52"
  pick_up(tab, "1×1×1")
  for key in ["up", "right"] { tab.press(key) }
  var standing = bench_scene.first_orbit
  for key in List.filled(4, "s") + List.filled(16, "[") {
    tab.press(key)
    if key == "[" { standing.drag(50.0, 0.0) }
    expect is_pink(tab, bench_scene.camera_for(:flat, none, standing), vector(1.5, 1.5, 1.0))
  }
}

test "the tint shows where a trim's bricks lie inside a packed chunk" {
  tab = open_tab("/")
  saw_in_three(tab)
  hold(tab, "30 kg", "New crate")
  tab.click("Pack it")
  expect bill(tab)[2] == "$78"
  pick_up(tab, "33 kg")
  for _ in 0..2 { tab.click("Spin") }
  expect terms(tab) == "4 bricks, 8 joints, $16"
  view = bench_scene.camera_for(:crate, saved_cottage(tab).loose[1], bench_scene.first_orbit)
  for x in [0.5, 1.5] { expect is_pink(tab, view, vector(x, 0.35, 0.35)) }
  tab.click(trim_button)
  expect bill(tab)[2] == "$94" and open_box(tab) == "1. Crate 50 of 56 kg"
}

// The roof is packed in a crate by touch, and the page is at its top.
fn with_roof_in_crate(width: Int, height: Int) -> BrowserTab {
  tab = open_touch_screen(window: (width, height))
  (x, y) = on_front(tab, 1.0, 2.9)
  for _ in 0..2 { touch(tab, css("#house"), x, y) }
  for next in [css(".chunk", showing: "33 kg"), "Pack it"] { tab.tap(next) }
  tab.reload()
  expect bill(tab)[2] == "$62"
  tab
}

test "a tap that takes the roof out doesn't also press Roll, which appears under the finger" {
  (width, height, x, y) = each((768, 1024, 590.0, 484.0), (800, 1280, 615.0, 495.0))
  tab = with_roof_in_crate(width, height)
  box = tab.bounding_box(css("#box"))
  touch(tab, css("#box"), x - box.x, y - box.y)
  expect bench_caption(tab) == "It fits." and bill(tab)[2] == "$22"
  tab.tap("Roll")
  expect terms(tab) == "3 bricks, 5 joints, $10"
}

test "a chunk that's too heavy gives the weight of the rest, just while it can be trimmed" {
  tab = open_tab("/")
  tab.resize(each(1366, 1304, 768, 390), 844)
  hold(tab, "112 kg", "New crate")
  expect bench_caption(tab) == "Too heavy by 56 kg." and tab.is_disabled(trim_button)
  expect terms(tab) == "The rest is too heavy by 23 kg"
  before = layout(tab)
  lower(tab, 3)
  expect terms(tab) == "25 bricks, 11 joints, $22"
  expect bench_caption(tab) == "The rest would weigh 33 kg." and layout(tab) == before
  words = css(".bench .caption p")
  expect is_inside(tab.bounding_box(words), tab.bounding_box(css(".bench .caption")))
  expect not tab.overflows_horizontally(words)
}

test "with nothing to trim, the excess weight counts what's in the box already" {
  tab = with_roof_in_flat()
  pick_up(tab, "13 kg")
  expect tab.is_disabled(trim_button) and bench_caption(tab) == "Too heavy by 3 kg."
}

test "the weight of the rest leaves out what's in the box already" {
  tab = open_tab("/")
  saw_in_three(tab)
  hold(tab, "30 kg", "New crate")
  tab.click("Pack it")
  pick_up(tab, "33 kg")
  expect bench_caption(tab) == "The rest would weigh 19 kg."
  tab.click(trim_button)
  expect open_box(tab) == "1. Crate 49 of 56 kg"
}
