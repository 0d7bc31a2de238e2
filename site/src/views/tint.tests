// The pink on a held chunk's bricks, read from the picture's pixels.
import test_tabs { BrowserTab, css, open_tab, wait }
import ../drawing/bench_scene
import ../drawing/camera { Camera }
import ../drawing/vector { Vector, vector }
import ../helpers {
  bench_caption, bill, click_at, click_front, hold, hold_door, in_crate, on_house, open_box,
  pick_up, pixel_of, saved_cottage, saw_in_three, trim_button, trim_terms, with_roof_in_flat,
}

with test_tabs

test "a brick that runs into another chunk is shown in pink" {
  tab = open_tab("/")
  hold_door(tab)
  tab.click("Pack it")
  click_front(tab, 1.5, 1.5)

  // The window's fourth joint was with the door, and is paid for already.
  tab.click("Break off: 3 joints, $6")
  pick_up(tab, "1×1×1")
  tab.press("left")
  expect bench_caption(tab) == "It fits."
  tab.click("Lower")
  wait(300ms)
  expect bench_caption(tab) == "It runs into another chunk." and tab.is_disabled("Pack it")
  (x, y) = in_crate(tab, 0.3, 0.0, 1.3)
  color = tab.color_at(css("#box canvas"), x, y)
  expect color.r > color.g + 40 and color.b > color.g + 40
}

// Whether the tint shows at this place in the open box.
fn is_pink(tab: BrowserTab, view: Camera, place: Vector) -> Bool {
  wait(300ms)
  (left, top) = pixel_of(tab, css("#box"), view.project(place))
  color = tab.color_at(css("#box canvas"), left, top)
  color.r > color.g + 60 and color.b > color.g + 15
}

test "a chunk that's spun inside packed tiles is still pink there" {
  tab = with_roof_in_flat()
  pick_up(tab, "13 kg")
  for _ in 0..2 { tab.click("Spin") }
  view = bench_scene.camera_for(:flat, saved_cottage(tab).loose[1], bench_scene.first_orbit)
  for x in [0.2, 2.6, 4.6] { expect is_pink(tab, view, vector(x, 1.2, 0.2)) }
}

test "a single brick inside packed tiles shows pink after each spin, and from all round the box" {
  tab = with_roof_in_flat()
  tab.click("Chisel")
  (x, y) = on_house(tab, :cottage, vector(3.5, 2.0, 5.6))
  click_at(tab, css("#house"), x, y)
  tab.click("Break off: 1 joint, $2")
  expect bill(tab)[2] == "$52"
  pick_up(tab, "1×1×1")
  for key in ["up", "right"] { tab.press(key) }
  var standing = bench_scene.first_orbit
  for key in List.filled(4, "s") + List.filled(16, "[") {
    tab.press(key)
    if key == "[" { standing.drag(50.0, 0.0) }
    expect is_pink(tab, bench_scene.camera_for(:flat, none, standing), vector(1.5, 1.5, 1.0))
  }
}

test "the tint shows where a trim's bricks lie inside a packed chunk" {
  tab = open_tab("/")
  saw_in_three(tab)
  hold(tab, "30 kg", "New crate")
  tab.click("Pack it")
  expect bill(tab)[2] == "$78"
  pick_up(tab, "33 kg")
  for _ in 0..2 { tab.click("Spin") }
  expect trim_terms(tab) == "4 bricks, 8 joints, $16"
  view = bench_scene.camera_for(:crate, saved_cottage(tab).loose[1], bench_scene.first_orbit)
  for x in [0.5, 1.5] { expect is_pink(tab, view, vector(x, 0.35, 0.35)) }
  tab.click(trim_button)
  expect bill(tab)[2] == "$94" and open_box(tab) == "1. Crate 50 of 56 kg"
}
