import test_tabs { BrowserTab, css, role, wait }
import ../helpers { cut_roof, open_touch_screen, touch }

with test_tabs

// Each brings up some buttons from the keyboard, so that it can happen while a finger is down.
type Change = roof_is_held | quote_arrives

fn make(tab: BrowserTab, change: Change) {
  match change {
    :roof_is_held => for key in ["4", "left", "enter"] { tab.press(key) }
    :quote_arrives => tab.press("a")
  }

  wait(3s)
}

// The roof is cut, and the house has the focus.
fn open_before(width: Int, height: Int, browser: Str) -> BrowserTab {
  tab = open_touch_screen(window: (width, height), browser: browser)
  cut_roof(tab)
  tab.focus(css("#house"))
  tab
}

test "a button that comes under a finger isn't pressed until the next tap, in any window" {
  set_time_limit(120s)
  (width, height) = each((390, 1300), (768, 1024), (1366, 768))
  (change, name) = each<(Change, Str)>(
    (:roof_is_held, "Spin"),
    (:roof_is_held, "Pack it"),
    (:quote_arrives, "Finish for me"),
  )
  (rehearsal, tab) = (open_before(width, height, "one"), open_before(width, height, "two"))
  make(rehearsal, change)

  // The foot of a button is clear of the picture, where a tap would do something of its own.
  place = rehearsal.bounding_box(role(:button, name))
  (x, y) = (place.x + place.width / 2.0, place.y + place.height - 3.0)
  tab.finger_down(css(".app"), x, y)
  make(tab, change)
  before = tab.screen()
  tab.finger_up()
  expect tab.screen() == before

  touch(tab, css(".app"), x, y)
  expect tab.screen() != before
}
