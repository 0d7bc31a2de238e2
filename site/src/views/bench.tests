import test_tabs { BrowserTab, css, open_tab, wait }
import ../helpers {
  bench_caption, bench_layout, bill, chisel_off_door, click_at, click_front, hold, hold_door,
  in_crate, is_door, is_inside, lower, mail_and_repack, new_box, on_front, open_box, open_packed,
  pack_in_three_crates, pick_up, saved_cottage, saw_in_three, scales, trim_button, trim_terms,
  with_roof_in_flat,
}
import ../rules/space { point }

with test_tabs

fn point_in_crate(tab: BrowserTab, x: F64, y: F64, z: F64) {
  (left, top) = in_crate(tab, x, y, z)
  tab.point_at(css("#box"), left, top)
}

// Whether the door covers this place.
fn shows_door(tab: BrowserTab, x: F64, y: F64, z: F64) -> Bool {
  wait(300ms)
  (left, top) = in_crate(tab, x, y, z)
  is_door(tab.color_at(css("#box canvas"), left, top))
}

test "the whole cottage fits no box, and can't be packed" {
  tab = open_tab("/")

  // That's 37 cells of clay, 29 of tile, 4 of window, 2 of door and 1 of stone.
  expect tab.texts(css(".chunk span")) == ["5×4×6, 112 kg"] and tab.is_visible("Fits no box")
  expect bench_caption(tab) == "Nothing on the plot fits a box yet. Cut it smaller."
  pick_up(tab, "112 kg")
  expect bench_caption(tab) == "Too heavy by 56 kg." and tab.is_disabled("Pack it")
  tab.click("Find a fit")
  expect tab.has_text(css(".toast"), "It won't go in this box any way round.")
  tab.click("Put back")
  expect scales(tab) == "0 of 56 kg" and bill(tab) == ["$0", "$0", "$0"]
}

test "the roof fits a crate only when it's the right way round" {
  tab = open_tab("/")
  saw_in_three(tab)
  expect tab.texts(css(".chunk span")) == ["2×4×3, 30 kg", "4×4×3, 49 kg", "5×4×3, 33 kg"]
  expect not tab.is_visible("Fits no box") and bench_caption(tab).starts_with("Pick up a chunk")
  pick_up(tab, "33 kg")
  expect bench_caption(tab) == "It fits." and tab.count(css(".stamp.is-too-small")) == 3
  tab.click("Spin")
  expect bench_caption(tab) == "It sticks out." and tab.is_disabled("Pack it")
  tab.click("Tip")
  tab.click("Find a fit")
  expect bill(tab) == ["$0", "$38", "$38"]
  tab.click("Pack it")
  expect bill(tab) == ["$40", "$38", "$78"] and scales(tab) == "33 of 56 kg"
  expect tab.texts(css(".chunk span")) == ["2×4×3, 30 kg", "4×4×3, 49 kg"]
}

test "a box counts what's in it against its weight limit" {
  tab = open_tab("/")
  saw_in_three(tab)
  pick_up(tab, "33 kg")
  tab.click("Pack it")
  pick_up(tab, "30 kg")
  expect bench_caption(tab) == "The rest would weigh 15 kg." and scales(tab) == "63 of 56 kg"
  new_box(tab, "New crate")
  tab.click("Pack it")
  expect tab.texts(css(".parcels span")) == ["1. Crate", "2. Crate"]
  tab.click("1. Crate")
  tab.click("Empty this box")
  expect tab.texts(css(".parcels span")) == ["1. Crate"] and bill(tab) == ["$40", "$38", "$78"]
  expect tab.texts(css(".chunk span")) == ["4×4×3, 49 kg", "5×4×3, 33 kg"]
}

test "a held chunk is dragged across the box, packed with a click, and taken out with another" {
  tab = open_tab("/")
  hold_door(tab)
  expect shows_door(tab, 0.5, 0.0, 1.0) and not shows_door(tab, 3.5, 2.0, 1.0)
  point_in_crate(tab, 0.5, 0.0, 1.0)
  tab.pointer_down()
  point_in_crate(tab, 3.5, 2.0, 1.0)
  tab.pointer_up()
  expect shows_door(tab, 3.5, 2.0, 1.0) and not shows_door(tab, 0.5, 0.0, 1.0)
  for postage in ["$40", "$0"] {
    tab.pointer_down()
    tab.pointer_up()
    expect bill(tab)[0] == postage and shows_door(tab, 3.5, 2.0, 1.0)
  }
}

test "a click on the floor of the box moves the held chunk there, and doesn't pack it" {
  tab = open_tab("/")
  chisel_off_door(tab)
  hold(tab, "1×1×2", "New crate")
  expect shows_door(tab, 0.5, 0.0, 1.0)
  (x, y) = in_crate(tab, 3.5, 2.5, 0.0)
  click_at(tab, css("#box"), x, y)
  expect shows_door(tab, 3.5, 2.0, 1.0) and not shows_door(tab, 0.5, 0.0, 1.0)
  expect bench_caption(tab) == "It fits." and bill(tab)[2] == "$10"
  tab.click("Pack it")
  expect bill(tab)[2] == "$50"
  expect saved_cottage(tab).parcels[0].taken().map(door => door.low) == [point(3, 2, 0)]
}

test "a chunk is drawn as it's raised and turned" {
  tab = open_tab("/")
  hold_door(tab)
  tab.click("Raise")
  expect shows_door(tab, 0.5, 0.0, 2.8) and not shows_door(tab, 0.5, 0.0, 0.4)
  tab.click("Roll")
  expect shows_door(tab, 1.7, 0.0, 0.5) and not shows_door(tab, 0.5, 0.0, 2.8)
}

test "undoing the cut that made the held chunk empties the hand" {
  tab = open_tab("/")
  hold_door(tab)
  expect tab.is_visible("Pack it")
  tab.click("Undo")
  expect not tab.is_visible("Pack it") and not shows_door(tab, 0.5, 0.0, 1.0)
}

test "a chunk can be picked up from the house itself" {
  tab = open_tab("/")
  saw_in_three(tab)
  tab.click("Pick up")
  click_front(tab, 4.5, 0.5)
  expect scales(tab) == "49 of 56 kg"
}

test "a double click on Pack it packs the chunk, and does nothing more" {
  tab = open_tab("/")
  hold_door(tab)
  tab.point_at("Pack it", 20.0, 10.0)
  for _ in 0..2 {
    tab.pointer_down()
    tab.pointer_up()
  }

  expect bill(tab) == ["$40", "$10", "$50"]
}

test "the arrow keys move a held chunk as it's seen on the screen" {
  tab = open_tab("/")
  hold_door(tab)
  for key in ["right", "right", "right", "left", "up", "shift+up"] { tab.press(key) }
  expect shows_door(tab, 2.5, 1.0, 2.8) and not shows_door(tab, 2.5, 1.0, 0.4)
  tab.press("escape")
  expect not shows_door(tab, 2.5, 1.0, 2.8)
}

test "each stamp gives its box's price, size and weight limit" {
  tab = open_tab("/")
  expect tab.texts(css(".stamp")) == [
    "New packet $9 3×2×2, 14 kg",
    "New flat $14 5×4×1, 30 kg",
    "New long $17 7×2×2, 32 kg",
    "New crate $40 5×4×3, 56 kg",
  ]
}

test "a packed chunk is gone from the plot" {
  tab = open_tab("/")
  (x, y) = on_front(tab, 2.5, 1.5)
  expect is_door(tab.color_at(css("#house canvas"), x, y))
  hold_door(tab)
  tab.click("Pack it")

  // The pale floor shows through the doorway.
  expect tab.color_at(css("#house canvas"), x, y).r > 130
}

table Stamp | name: Str    | label: Str  | kilos: Int | postage: Int {
  packet    | "New packet" | "1. Packet" | 14         | 9
  flat      | "New flat"   | "1. Flat"   | 30         | 14
  long      | "New long"   | "1. Long"   | 32         | 17
  crate     | "New crate"  | "1. Crate"  | 56         | 40
}

// The cottage without its door is 110 kg, and can be trimmed into a flat or a long box.
table too_heavy_for(stamp: Stamp) -> Str {
  :packet => "Too heavy by 96 kg."
  :flat   => "The rest would weigh 26 kg."
  :long   => "The rest would weigh 9 kg."
  :crate  => "Too heavy by 54 kg."
}

test "each stamp opens the box that it names, with that weight limit and that postage" {
  tab = open_tab("/")
  hold_door(tab)
  expect tab.count(css(".stamp.is-too-small")) == 0
  for stamp in Stamp.all {
    hold(tab, "110 kg", stamp.name)
    expect bench_caption(tab) == too_heavy_for(stamp) and scales(tab) == "110 of {stamp.kilos} kg"
    pick_up(tab, "1×1×2")
    for next in ["Find a fit", "Pack it"] { tab.click(next) }
    expect scales(tab) == "2 of {stamp.kilos} kg" and bill(tab)[0] == "${stamp.postage}"
    expect tab.texts(css(".parcels span")) == [stamp.label]
    tab.click("Empty this box")
  }
}

test "each packed box opens by its own button, and is emptied alone" {
  tab = open_packed(:toll_gate)
  labels: List<Text> = ["1. Crate", "2. Crate", "3. Long", "4. Packet", "5. Flat"]
  expect tab.texts(css(".parcels span")) == labels
  weights = labels.map(label => {
    tab.click(label)
    expect tab.texts(css(".parcels [aria-pressed=true] span")) == [label]
    scales(tab)
  })

  expect weights == ["55 of 56 kg", "55 of 56 kg", "32 of 32 kg", "14 of 14 kg", "30 of 30 kg"]
  expect tab.texts(css(".parcels small")) == weights
  tab.click("3. Long")
  tab.click("Empty this box")
  expect tab.texts(css(".parcels span")) == ["1. Crate", "2. Crate", "3. Packet", "4. Flat"]
  expect bill(tab) == ["$103", "$216", "$319"] and tab.is_disabled("Mail it")

  // The long box held chunks of 7 bricks and 2, so 82% of the house is still packed.
  expect tab.is_visible("43 of 52 bricks packed")
  gauge = tab.bounding_box(css(".receipt .gauge")).width
  expect (tab.bounding_box(css(".receipt .gauge div")).width / gauge).is_near(0.82, 0.01)
}

test "of two chunks in a box, the one that's clicked comes out" {
  tab = open_tab("/")
  hold_door(tab)
  tab.click("Pack it")
  click_front(tab, 1.5, 1.5)
  tab.click("Break off: 3 joints, $6")
  pick_up(tab, "1×1×1")
  for key in ["right", "right", "p"] { tab.press(key) }
  expect scales(tab) == "3 of 56 kg"
  (x, left_on_shelf) = each((0.5, "1×1×2, 2 kg"), (3.5, "1×1×1, 1 kg"))
  point_in_crate(tab, x, 0.0, 0.5)
  tab.pointer_down()
  tab.pointer_up()
  expect tab.texts(css(".chunk[aria-pressed=true] span")) == [left_on_shelf]
}

test "a second click on a chunk puts it back" {
  tab = open_tab("/")
  for weight in ["112 of 56 kg", "0 of 56 kg"] {
    pick_up(tab, "112 kg")
    expect scales(tab) == weight
  }
}

test "the keys turn and lower a chunk as the buttons do" {
  tab = open_tab("/")
  hold_door(tab)
  for key in ["shift+up", "shift+down"] { tab.press(key) }
  expect shows_door(tab, 0.5, 0.0, 0.4)
  tab.press("s")
  expect shows_door(tab, 0.5, 0.0, 0.4) and shows_door(tab, 0.5, 0.0, 1.7)
  tab.press("r")
  expect shows_door(tab, 1.7, 0.0, 0.5) and not shows_door(tab, 0.5, 0.0, 1.9)
  for key in ["r", "t"] { tab.press(key) }
  expect shows_door(tab, 0.5, 1.7, 1.0) and not shows_door(tab, 1.7, 0.0, 0.5)
}

const new_crate = "New crate $40 5×4×3, 56 kg"

test "packed boxes give their weights, and saved work opens on the first" {
  tab = open_tab("/")
  tab.reload()
  expect open_box(tab) == new_crate
  pack_in_three_crates(tab)
  tab.reload()
  expect tab.texts(css(".parcels button"))
    == ["1. Crate 33 of 56 kg", "2. Crate 30 of 56 kg", "3. Crate 49 of 56 kg"]
  expect open_box(tab) == "1. Crate 33 of 56 kg" and scales(tab) == "33 of 56 kg"
}

test "another house's saved work, and a reopened best, open on their first box too" {
  tab = open_packed(:toll_gate)
  expect open_box(tab) == "1. Crate 55 of 56 kg" and scales(tab) == "55 of 56 kg"
  mail_and_repack(tab)
  tab.click("Start over")
  expect open_box(tab) == new_crate
  tab.click("Reopen")
  expect open_box(tab) == "1. Crate 55 of 56 kg" and scales(tab) == "55 of 56 kg"
}

test "the open box stays open through Undo and Redo, whatever its number becomes" {
  tab = open_tab("/")
  pack_in_three_crates(tab)
  for next in ["1. Crate", "Empty this box"] { tab.click(next) }
  expect bill(tab)[2] == "$118"
  for next in ["2. Crate", "Undo"] { tab.click(next) }
  expect open_box(tab) == "3. Crate 49 of 56 kg" and scales(tab) == "49 of 56 kg"
  for next in ["2. Crate", "Redo"] { tab.click(next) }
  expect open_box(tab) == "1. Crate 30 of 56 kg" and scales(tab) == "30 of 56 kg"
  for next in ["Undo", "1. Crate", "Redo"] { tab.click(next) }
  expect open_box(tab) == new_crate and scales(tab) == "0 of 56 kg"
}

test "the open box stays open when another tab empties an earlier one" {
  (tab, other) = (open_tab("/"), open_tab("/"))
  pack_in_three_crates(tab)
  tab.click("2. Crate")
  for next in ["1. Crate", "Empty this box"] { other.click(next) }
  expect open_box(tab) == "1. Crate 30 of 56 kg" and scales(tab) == "30 of 56 kg"
}

test "the open box is found again, or a new one opens, after a look at another house" {
  (tab, other) = (open_tab("/"), open_tab("/"))
  pack_in_three_crates(tab)
  tab.click("2. Crate")
  expect open_box(tab) == "2. Crate 30 of 56 kg"
  for (open, total) in [("1. Crate 30 of 56 kg", "$118"), (new_crate, "$78")] {
    tab.click("Toll Gate")
    for next in ["1. Crate", "Empty this box"] { other.click(next) }
    tab.click("Wren Cottage")
    expect open_box(tab) == open and bill(tab)[2] == total
  }
}

test "a chunk that's too heavy gives the weight of the rest, just while it can be trimmed" {
  tab = open_tab("/")
  tab.resize(each(1366, 1304, 768, 390), 844)
  hold(tab, "112 kg", "New crate")
  expect bench_caption(tab) == "Too heavy by 56 kg." and tab.is_disabled(trim_button)
  expect trim_terms(tab) == "The rest is too heavy by 23 kg"
  before = bench_layout(tab)
  lower(tab, 3)
  expect trim_terms(tab) == "25 bricks, 11 joints, $22"
  expect bench_caption(tab) == "The rest would weigh 33 kg." and bench_layout(tab) == before
  words = css(".bench .caption p")
  expect is_inside(tab.bounding_box(words), tab.bounding_box(css(".bench .caption")))
  expect not tab.overflows_horizontally(words)
}

test "with nothing to trim, the excess weight counts what's in the box already" {
  tab = with_roof_in_flat()
  pick_up(tab, "13 kg")
  expect tab.is_disabled(trim_button) and bench_caption(tab) == "Too heavy by 3 kg."
}

test "the weight of the rest leaves out what's in the box already" {
  tab = open_tab("/")
  saw_in_three(tab)
  hold(tab, "30 kg", "New crate")
  tab.click("Pack it")
  pick_up(tab, "33 kg")
  expect bench_caption(tab) == "The rest would weigh 19 kg."
  tab.click(trim_button)
  expect open_box(tab) == "1. Crate 49 of 56 kg"
}
