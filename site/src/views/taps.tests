import test_tabs { BrowserTab, css, role, wait }
import ../helpers {
  bench_caption, bill, cut_roof, on_roof_cut, open_touch_screen, touch, trim_terms,
}

with test_tabs

// Each brings up some buttons from the keyboard, so that it can happen while a finger is down.
type Change = roof_is_held | quote_arrives

fn make(tab: BrowserTab, change: Change) {
  match change {
    :roof_is_held => for key in ["4", "left", "enter"] { tab.press(key) }
    :quote_arrives => tab.press("a")
  }

  wait(3s)
}

// The roof is cut, and the house has the focus.
fn open_before(width: Int, height: Int, browser: Str) -> BrowserTab {
  tab = open_touch_screen(window: (width, height), browser: browser)
  cut_roof(tab)
  tab.focus(css("#house"))
  tab
}

test "a button that comes under a finger isn't pressed until the next tap, in any window" {
  set_time_limit(120s)
  (width, height) = each((390, 1300), (768, 1024), (1366, 768))
  (change, name) = each<(Change, Str)>(
    (:roof_is_held, "Spin"),
    (:roof_is_held, "Pack it"),
    (:quote_arrives, "Finish for me"),
  )
  (rehearsal, tab) = (open_before(width, height, "one"), open_before(width, height, "two"))
  make(rehearsal, change)

  // The foot of a button is clear of the picture, where a tap would do something of its own.
  place = rehearsal.bounding_box(role(:button, name))
  (x, y) = (place.x + place.width / 2.0, place.y + place.height - 3.0)
  tab.finger_down(css(".app"), x, y)
  make(tab, change)
  before = tab.screen()
  tab.finger_up()
  expect tab.screen() == before

  touch(tab, css(".app"), x, y)
  expect tab.screen() != before
}

// The roof is packed in a crate by touch, and the page is at its top.
fn with_roof_in_crate(width: Int, height: Int) -> BrowserTab {
  tab = open_touch_screen(window: (width, height))
  (x, y) = on_roof_cut(tab)
  for _ in 0..2 { touch(tab, css("#house"), x, y) }
  for next in [css(".chunk", showing: "33 kg"), "Pack it"] { tab.tap(next) }
  tab.reload()
  expect bill(tab)[2] == "$62"
  tab
}

test "a tap that takes the roof out doesn't also press Roll, which appears under the finger" {
  (width, height, x, y) = each((768, 1024, 590.0, 484.0), (800, 1280, 615.0, 495.0))
  tab = with_roof_in_crate(width, height)
  box = tab.bounding_box(css("#box"))
  touch(tab, css("#box"), x - box.x, y - box.y)
  expect bench_caption(tab) == "It fits." and bill(tab)[2] == "$22"
  tab.tap("Roll")
  expect trim_terms(tab) == "3 bricks, 5 joints, $10"
}
