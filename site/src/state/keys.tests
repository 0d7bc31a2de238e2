import test_tabs { BrowserTab, css, open_tab, role, wait }
import ../helpers {
  bill, deliver, glimpse, is_marked, moves_left, open_packed, pack_in_three_crates, quoted, scales,
  start_over,
}
import ../rules/catalog { Job }
import ../search/postmaster

with test_tabs

test "a chunk can be cut, turned and packed without a pointer" {
  tab = open_tab("/")
  tab.focus(css("#house"))

  // The third cut from the top takes off the roof, which is then the last chunk.
  for key in ["right", "right", "right", "enter", "4", "left", "enter", "s", "p"] { tab.press(key) }
  expect tab.is_visible("It sticks out.") and bill(tab) == ["$0", "$22", "$22"]
  for key in ["f", "p"] { tab.press(key) }
  expect bill(tab) == ["$40", "$22", "$62"]
  tab.press("ctrl+z")
  expect bill(tab) == ["$0", "$22", "$22"]
  tab.press("ctrl+shift+z")
  expect bill(tab) == ["$40", "$22", "$62"]
}

test "each tool can be chosen and used from the keyboard" {
  tab = open_tab("/")
  tab.focus(css("#house"))

  // The first brick is at the front left corner. It has one beside it, one behind and two on top.
  for key in ["2", "right", "enter"] { tab.press(key) }
  tab.click("Break off: 4 joints, $8")
  tab.focus(css("#house"))
  for key in ["4", "right", "enter"] { tab.press(key) }
  expect scales(tab) == "4 of 56 kg"
  for key in ["3", "right"] { tab.press(key) }
  expect tab.is_visible("Rejoin these chunks: 4 joints, $8 back")
  tab.press("enter")
  expect bill(tab) == ["$0", "$0", "$0"]
  for key in ["1", "right"] { tab.press(key) }
  expect tab.is_visible("Saw off 1 brick: 1 joint, $2")
}

test "the keys don't change a packing while it's in the post" {
  tab = open_tab("/")
  pack_in_three_crates(tab)
  tab.click("Mail it")
  tab.press("ctrl+z")
  tab.click("Skip to the bill")
  tab.click("Repack for less")
  expect bill(tab) == ["$120", "$38", "$158"]
}

test "the help lists the keys, and they do nothing while it's open" {
  tab = open_tab("/")
  pack_in_three_crates(tab)
  tab.click("How to play")
  expect tab.has_text(role(:dialog), "Find a fit")
  tab.press("ctrl+z")
  tab.press("escape")
  expect tab.count(role(:dialog)) == 0 and bill(tab) == ["$120", "$38", "$158"]
}

test "one chunk can be taken out of a box without a pointer, and the rest stay in it" {
  tab = open_packed(:toll_gate)
  tab.press_in("3. Long", "enter")

  // That's past the buttons of the last two boxes.
  for key in ["tab", "tab", "tab", "right", "enter", "escape"] { tab.press(key) }
  expect tab.count(css(".parcels button")) == 5 and tab.count(css(".chunk")) == 1
}

test "the keys can take out any chunk of any box, and hold it where it lay" {
  set_time_limit(120s)
  job = each(Job.toll_gate, Job.bakery)
  tab = open_packed(job)
  before = bill(tab)
  for index, parcel in postmaster.pack(job.house(), 0).plan.parcels {
    for at, item in parcel.items {
      tab.press_in("{index + 1}. {parcel.size.label}", "enter")
      tab.focus(css("#box"))

      // Every other box is gone through backward.
      (key, presses) = if index % 2 == 0 {
        ("right", at + 1)
      } else {
        ("left", parcel.items.size - at)
      }

      for _ in 0..presses { tab.press(key) }
      expect tab.is_visible("Press Enter to take out chunk {at + 1} of {parcel.items.size}.")
      tab.press("enter")
      size = item.chunk.bounds().size()
      label = "{size.x}×{size.y}×{size.z}, {item.chunk.kilos()} kg"
      expect tab.texts(css(".chunk span")) == [label] and tab.is_visible("It fits.")
      tab.press("ctrl+z")
      expect bill(tab) == before and tab.count(css(".chunk")) == 0
    }
  }
}

test "the keys walk round a packed box, and round the delivered house" {
  tab = open_packed(:cottage)
  id = each("box", "new-plot")
  if id == "box" { tab.click("1. Crate") } else { deliver(tab) }
  before = glimpse(tab, id)
  tab.press_in(css("#{id}"), "]")
  expect glimpse(tab, id) != before
}

table Picture | id: Str {
  house       | "house"
  box         | "box"
  box_in_use  | "box"
  delivery    | "new-plot"
}

// Each drag, and the key that brings the view back.
const drags: List<(F64, F64, Text)> = [
  (50.0, 0.0, "]"),
  (-50.0, 0.0, "["),
  (0.0, 25.0, "}"),
  (0.0, -25.0, "\{"),
]

test "whichever way a drag turns a picture, a key turns it back" {
  set_time_limit(120s)
  picture = each(Picture.all)
  tab = open_packed(:cottage)
  match picture {
    :house => start_over(tab)
    :box => tab.click("1. Crate")
    :box_in_use => {
      for next in ["1. Crate", "Empty this box"] { tab.click(next) }
      tab.click(css(".chunk:first-child"))
      wait(2s)
    }
    :delivery => deliver(tab)
  }

  stage = css("#{picture.id}")
  before = glimpse(tab, picture.id)
  for (dx, dy, key) in drags {
    tab.point_at(stage, 60.0, 80.0)
    tab.pointer_down()
    tab.point_at(stage, 60.0 + dx, 80.0 + dy)
    tab.pointer_up()
    expect glimpse(tab, picture.id) != before

    // A held chunk's box is turned wherever the focus is.
    tab.press_in(if picture == :box_in_use { css("#house") } else { stage }, key)
    expect glimpse(tab, picture.id) == before
  }
}

// The browser rings whatever is `:focus-visible`. Anything that holds a panel frames the page.
fn is_page_ringed(tab: BrowserTab) -> Bool { tab.count(css(":focus-visible:has(.panel)")) > 0 }

test "no ring frames the page when a key is pressed after the last chunk is packed" {
  tab = open_tab("/")
  pack_in_three_crates(tab)
  for key in ["1", "2", "3", "4"] {
    tab.press(key)
    expect not is_page_ringed(tab)
  }
}

test "no ring frames the page after a control goes away, or after a click on bare paper" {
  set_time_limit(120s)
  tab = open_packed(:cottage)
  chunk = css(".chunk:first-child")
  targets: List<Text> = [
    "Mail it", "Skip to the bill", "Watch the postmaster's packing", css(".arrival h2"),
    "Skip to the bill", "Repack for less", css(".letter"), "1. Crate", "Empty this box", chunk,
    "Put back", chunk, "Find a fit", "Pack it", "Reopen", css(".confirm .danger"), "Undo",
  ]

  for target in targets {
    tab.click(target)
    tab.press("x")
    expect not is_page_ringed(tab)
  }
}

test "Tab rings each control and picture in turn, and never the page" {
  tab = open_packed(:cottage)
  tab.focus("How to play")
  stops: List<Text> = [
    "Saw", "Chisel", "Rejoin", "Pick up", css("#house"), "1. Crate", "2. Crate", "3. Packet",
    css("#box"),
  ]

  for stop in stops {
    tab.press("tab")
    expect not is_page_ringed(tab)
    expect tab.is_focused(stop) and tab.count(css(":focus-visible")) == 1
  }
}

test "the open house's tab and the desk are tied together for a screen reader" {
  tab = open_tab("/")
  tab.click("Toll Gate")
  expect tab.name_of(role(:tabpanel)) == "Toll Gate"
  expect tab.attribute(role(:tab, "Toll Gate"), "aria-controls")
    == tab.attribute(role(:tabpanel), "id")
}

test "the postmaster can be asked and followed from the keyboard, and the help says how" {
  tab = open_tab("/")
  for key in ["m", "d", "shift+d", "a"] { tab.press(key) }
  wait(3s)
  count = moves_left(tab)

  // A move has to be shown before it can be made.
  tab.press("d")
  expect quoted(tab) == "$129" and bill(tab)[2] == "$0" and not is_marked(tab)
  for key in ["m", "d", "d"] { tab.press(key) }
  expect moves_left(tab) == count - 2 and is_marked(tab)
  tab.press("shift+d")
  expect bill(tab)[2] == "$129"
  tab.click("How to play")
  for words in ["Ask the postmaster", "Show a move", "Do it", "Finish for me", "With help"] {
    expect tab.has_text(role(:dialog), words)
  }
}

test "the focus stays on the postmaster's buttons from the question to his last move" {
  tab = open_tab("/")
  tab.press_in("Ask the postmaster", "enter")
  wait(3s)
  expect tab.is_focused("Ask the postmaster")
  tab.press_in("Show a move", "enter")
  tab.press("tab")
  for _ in 0..moves_left(tab) {
    expect tab.is_focused("Do it")
    tab.press("enter")
  }

  tab.press("tab")
  expect tab.is_focused("Mail it") and not is_page_ringed(tab)
}
