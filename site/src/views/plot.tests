import random
import test_tabs { BrowserTab, css, open_tab }
import ../drawing/vector { Vector, vector }
import ../helpers {
  bill, chalk_door, click_at, click_front, cut_roof, is_door, on_front, on_house, on_roof_cut,
  open_packed, open_touch_screen, pack_in_three_crates, pick_up, plot_caption, point_at_front,
  start_over, touch,
}
import ../rules/catalog { Job }
import ../rules/space { point }

with test_tabs

// The cottage's roof has three joints with the front wall, four with the back, and two with each
// side.
test "the saw gives a price for the roof, and then charges it" {
  tab = open_tab("/")
  expect bill(tab) == ["$0", "$0", "$0"]
  point_at_front(tab, 1.0, 2.9)
  expect plot_caption(tab) == "Saw off 25 bricks: 11 joints, $22"
  cut_roof(tab)
  expect bill(tab) == ["$0", "$22", "$22"]
  expect tab.texts(css(".receipt dt small")) == ["0 boxes", "11 joints at $2"]
}

test "a cut is drawn as a dark crack" {
  tab = open_tab("/")
  (x, y) = on_front(tab, 1.0, 3.0)
  expect tab.color_at(css("#house canvas"), x, y).r > 180
  cut_roof(tab)
  expect tab.color_at(css("#house canvas"), x, y).r < 80
}

test "dragging walks round the house, and doesn't cut it" {
  tab = open_tab("/")
  (x, y) = on_front(tab, 2.5, 1.0)
  door = tab.color_at(css("#house canvas"), x, y)
  expect door.g > door.r
  tab.point_at(css("#house"), x, y)
  tab.pointer_down()
  tab.point_at(css("#house"), x + 130.0, y)
  tab.pointer_up()
  expect tab.color_at(css("#house canvas"), x, y) != door
  expect bill(tab) == ["$0", "$0", "$0"] and tab.is_disabled("Undo")
}

test "the chisel takes out the door, and rejoining puts it back" {
  tab = open_tab("/")
  chalk_door(tab)

  // The door has a brick and a window on each side, and a stone on top.
  tab.click("Break off: 5 joints, $10")
  expect bill(tab) == ["$0", "$10", "$10"]
  tab.click("Rejoin")
  click_front(tab, 2.5, 1.0)
  expect bill(tab) == ["$0", "$0", "$0"]
  tab.click("Undo")
  expect bill(tab) == ["$0", "$10", "$10"]
  tab.click("Redo")
  expect bill(tab) == ["$0", "$0", "$0"]
}

test "chalk is wiped when another tool is chosen" {
  tab = open_tab("/")
  chalk_door(tab)
  expect tab.is_visible("Break off: 5 joints, $10")
  tab.click("Saw")
  expect not tab.is_visible("Break off: 5 joints, $10")
}

test "chalk stays when the chisel is chosen again" {
  tab = open_tab("/")
  chalk_door(tab)
  tab.click("Chisel")
  expect tab.is_visible("Break off: 5 joints, $10")
}

test "chalk is wiped by a look at another house, by picking up a chunk and by a reload" {
  tab = open_tab("/")
  offer = "Break off: 5 joints, $10"
  chalk_door(tab)
  expect tab.is_visible(offer)
  for next in ["Toll Gate", "Wren Cottage"] { tab.click(next) }
  expect not tab.is_visible(offer)

  chalk_door(tab)
  expect tab.is_visible(offer)
  pick_up(tab, "112 kg")
  tab.click("Put back")
  expect not tab.is_visible(offer)

  chalk_door(tab)
  expect tab.is_visible(offer) and tab.is_disabled("Undo")
  tab.reload()
  expect not tab.is_visible(offer) and bill(tab)[2] == "$0" and tab.is_disabled("Undo")
}

test "a finger sees the price at its first tap, and cuts at its second" {
  tab = open_touch_screen()
  (x, y) = on_roof_cut(tab)
  for total in ["$0", "$22"] {
    touch(tab, css("#house"), x, y)
    expect bill(tab)[2] == total
  }
}

test "the saw can be worked from the keyboard" {
  tab = open_tab("/")
  tab.focus(css("#house"))
  tab.press("right")

  // The first cut takes off the top of the chimney.
  expect plot_caption(tab) == "Saw off 1 brick: 1 joint, $2"
  tab.press("enter")
  tab.press("enter")
  expect bill(tab) == ["$0", "$2", "$2"]
}

test "a double click makes one cut" {
  tab = open_tab("/")
  cut_roof(tab)
  tab.pointer_down()
  tab.pointer_up()
  expect bill(tab) == ["$0", "$22", "$22"]
}

test "a double click makes one cut, though the mouse slips a pixel" {
  tab = open_tab("/")
  (x, y) = on_roof_cut(tab)
  for slip in [0.0, 1.0] { click_at(tab, css("#house"), x + slip, y) }
  expect bill(tab) == ["$0", "$22", "$22"]
}

test "wherever it lands and however it slips, a double click does what one click would" {
  set_time_limit(120s)
  tab = open_packed(:cottage)
  tool = each("Saw", "Rejoin")
  if tool == "Saw" {
    start_over(tab)
  } else {
    for _ in 0..3 {
      tab.click(css(".parcels button:first-child"))
      tab.click("Empty this box")
    }
  }

  tab.click(tool)
  var rng = random.new(1), changes = 0
  before = bill(tab)
  for _ in 0..12 {
    (x, y) = on_front(tab, 5.0 * rng.float(), 3.0 * rng.float())
    slipped = (x + F64(rng.below(9) - 4), y + F64(rng.below(9) - 4))
    bills = [[(x, y)][..], [(x, y), slipped][..]].map(clicks => {
      tab.hover(tool)
      for (left, top) in clicks { click_at(tab, css("#house"), left, top) }
      after = bill(tab)
      if after != before { tab.press("ctrl+z") }
      after
    })

    expect bills[1] == bills[0]
    if bills[0] != before { changes += 1 }
  }

  expect changes >= 6
}

test "a touch that's interrupted cuts nothing, and the next one still works" {
  tab = open_touch_screen()
  (x, y) = on_roof_cut(tab)
  touch(tab, css("#house"), x, y)
  tab.finger_down(css("#house"), x, y)
  tab.cancel_touch()
  expect bill(tab)[2] == "$0"
  touch(tab, css("#house"), x, y)
  expect bill(tab)[2] == "$22"
}

test "a finger that moves to another line sees that price too, before it cuts" {
  tab = open_touch_screen()
  for (x, y) in [on_roof_cut(tab), on_front(tab, 1.9, 0.5)] {
    touch(tab, css("#house"), x, y)
    expect plot_caption(tab).starts_with("Saw off") and bill(tab)[2] == "$0"
  }
}

// A place on the front of each door, which is read off its blueprint.
table door_of(job: Job) -> Vector {
  :cottage   => vector(2.5, 0.0, 1.5)
  :toll_gate => vector(1.5, 0.0, 1.5)
  :bakery    => vector(4.5, 0.0, 1.5)
  :chapel    => vector(1.5, 1.0, 1.5)
}

test "each house is drawn as itself, and the chisel finds its door" {
  tab = open_tab("/")
  tab.click("Chisel")
  for job in Job.all {
    tab.click(job.title)
    (x, y) = on_house(tab, job, door_of(job))
    expect is_door(tab.color_at(css("#house canvas"), x, y))
    tab.point_at(css("#house"), x, y)
    expect plot_caption(tab) == "This door weighs 2 kg"
  }
}

const all_packed = "Everything is packed."

test "with an empty plot, the caption says that everything is packed, until a box is emptied" {
  tab = open_tab("/")
  pack_in_three_crates(tab)
  for key in ["1", "2", "3", "4"] {
    tab.press(key)
    expect plot_caption(tab) == all_packed
  }

  tab.click("Empty this box")
  expect plot_caption(tab) == "Click a chunk to take it to the box."
}

test "on every house, a tool's hint shows just while there's something on the plot" {
  set_time_limit(120s)
  tab = open_packed(each(Job.all))
  tab.click(css(".parcels button:first-child"))
  for (button, is_empty) in [("Empty this box", false), ("Undo", true)] {
    tab.click(button)
    for tool in Tool.all {
      tab.click(tool.label)
      expect plot_caption(tab) == if is_empty { all_packed } else { tool.hint }
    }
  }

  // Nor is there anything to aim at.
  tab.press_in(css("#house"), "right")
  tab.hover(css("#house"))
  expect plot_caption(tab) == all_packed
}

fn pieces(tab: BrowserTab) -> List<Text> { tab.texts(css(".pieces li")) }

test "an aimed cut gives each piece that it would make" {
  tab = open_tab("/")
  picture = tab.bounding_box(css("#house"))
  point_at_front(tab, 1.0, 2.9)
  expect plot_caption(tab).ends_with("$22") and tab.bounding_box(css("#house")) == picture
  expect pieces(tab) == ["5×4×3, 79 kg, fits no box", "5×4×3, 33 kg, crate"]
  cut_roof(tab)
  expect pieces(tab).is_empty()
  point_at_front(tab, 1.9, 0.5)
  expect plot_caption(tab).ends_with("$16")
  expect pieces(tab) == ["2×4×3, 30 kg, crate", "4×4×3, 49 kg, crate"]
}

test "chalk gives each piece too, including one that would fall off" {
  tab = open_tab("/")
  tab.focus(css("#house"))

  // That's the brick under the chimney's top one, which is the house's last.
  under = Job.cottage.house().bricks.first_where(it => it.block.has(point(3, 2, 4)))
    else panic("no brick")
  tab.press("2")
  for _ in under.id..35 { tab.press("left") }
  expect pieces(tab).is_empty()
  tab.press("enter")
  expect tab.is_visible("Break off: 5 joints, $10")
  expect pieces(tab) == ["5×4×5, 108 kg, fits no box", "1×1×1, 2 kg, packet", "1×1×1, 2 kg, packet"]
  tab.press("escape")
  expect pieces(tab).is_empty()
}
