import test_tabs { BoundingBox, BrowserTab, css, open_tab, wait }
import ../helpers {
  ask, best, bill, cut_roof, dollars, glimpse, go_ahead, is_inside, is_marked, mail_and_repack,
  moves_left, open_box, open_on, open_packed, open_touch_screen, pack_each_in_a_crate,
  pack_in_three_crates, pick_up, question, quoted, save_unheard, saw_in_three,
}
import ../rules/catalog { Job }
import ../search/finishing { brick_by_brick }
import ../search/postmaster
import ../search/rivals { rival_for }

with test_tabs

fn next_move(tab: BrowserTab) -> Text { tab.texts(css(".next-move")).join("") }

test "following his moves on the cottage ends at his quote, and earns no best" {
  tab = open_tab("/")
  ask(tab)
  expect tab.is_disabled("Do it")
  tab.click("Show a move")
  count = moves_left(tab)
  for left in reverse 1..=count {
    if left == count - 2 {
      tab.reload()
      expect next_move(tab) == ""
      tab.click("Show a move")
    }

    expect quoted(tab) == "$129" and moves_left(tab) == left and is_marked(tab)

    // Each move adds just the price that it gives, if it gives one.
    (before, price) = (dollars(bill(tab)[2]), next_move(tab).replace(".", "").cut('$').1 else "0")
    tab.click("Do it")
    expect dollars(bill(tab)[2]) == before + dollars("${price}")
  }

  expect bill(tab) == ["$89", "$40", "$129"] and quoted(tab) == "$129" and moves_left(tab) == 0
  for next in ["Mail it", "Skip to the bill"] { tab.click(next) }
  expect tab.is_visible("A dead heat with the postmaster.") and is_marked(tab)
  tab.click("Repack for less")
  expect best(tab).is_empty()
}

test "a last brick is held in one of my packets, and can be packed by hand" {
  tab = open_on(:cottage, brick_by_brick(:cottage))
  expect bill(tab)[2] == "$481"
  for next in ["35. Packet", "Empty this box"] { tab.click(next) }
  ask(tab)
  expect tab.texts(css(".quote"))
    == ["His quote: $306 postage + $166 mortar = $472, $343 over the score to beat."]
  expect moves_left(tab) == 1
  tab.click("Show a move")
  expect next_move(tab) == "Next, pack 1×1×1, 2 kg in box 1." and tab.is_visible("It fits.")
  expect open_box(tab) == "1. Packet 4 of 14 kg"
  tab.click("Pack it")
  expect bill(tab)[2] == "$472" and is_marked(tab) and not tab.is_visible("Ask the postmaster")
  tab.click("Undo")
  expect quoted(tab) == "$472"
}

test "he refills the bakery's flat, as one step to undo" {
  tab = open_on(:bakery, rival_for(:bakery).plan)
  tab.click(css(".parcels button", showing: "28 of 30 kg"))
  tab.click("Empty this box")
  others = tab.texts(css(".parcels button"))
  expect bill(tab)[2] == "$180" and others.size == 5
  ask(tab)
  expect quoted(tab) == "$194"
  tab.click("Finish for me")
  expect bill(tab)[2] == "$194" and tab.is_enabled("Mail it")
  expect tab.texts(css(".parcels button")) == others + ["6. Flat 28 of 30 kg"]
  for (button, total) in [("Undo", "$180"), ("Redo", "$194")] {
    tab.click(button)
    expect bill(tab)[2] == total and quoted(tab) == "$194" and is_marked(tab)
  }
}

test "a quote alone leaves a best my own, and each attempt keeps its own mark" {
  tab = open_tab("/")
  saw_in_three(tab)
  ask(tab)
  mortar = dollars(tab.texts(css(".quote"))[0].words().list()[5])
  expect dollars(quoted(tab)) <= 158 and mortar >= 38
  pack_each_in_a_crate(tab)
  mail_and_repack(tab)
  expect best(tab) == ["$158"]
  tab.click("Start over")
  ask(tab)
  tab.click("Finish for me")
  mail_and_repack(tab)
  expect bill(tab)[2] == "$129" and best(tab) == ["$158"]
  tab.click("Start over")
  expect question(tab).contains("Its bill stands at $129.")
  go_ahead(tab)
  expect not is_marked(tab) and quoted(tab) == ""
  for (button, total) in [
    ("Undo", "$129"), ("Reopen", "$158"), ("Undo", "$129"), ("Redo", "$158"),
  ] {
    tab.click(button)
    if button == "Reopen" { go_ahead(tab) }
    expect bill(tab)[2] == total and is_marked(tab) == (total == "$129")
  }
}

test "a quote under the score to beat leaves that score alone, and its finish earns no star" {
  tab = open_on(:cottage, postmaster.pack(Job.cottage.house(), 300).plan)
  for key in ["right", "enter"] { tab.press_in(css("#box"), key) }
  ask(tab)
  expect tab.has_text(css(".quote"), "= $118, $11 under the score to beat.")
  expect tab.texts(css(".postmark b")) == ["$129"]
  tab.click("Finish for me")
  mail_and_repack(tab)
  expect best(tab).is_empty() and tab.count(css(".is-beaten")) == 0
}

test "starting over on an untouched house drops the mark and the lit cut, and Undo restores the mark" {
  tab = open_tab("/")
  ask(tab)
  unlit = glimpse(tab, "house")
  tab.click("Show a move")
  expect glimpse(tab, "house") != unlit and is_marked(tab) and tab.is_disabled("Undo")
  tab.click("Start over")
  expect question(tab) == "" and not is_marked(tab) and next_move(tab) == ""
  expect glimpse(tab, "house") == unlit and quoted(tab) == "$129"
  tab.click("Undo")
  expect is_marked(tab)
}

test "two tabs share the quote and the mark, and a rejoining in one withdraws it from both" {
  (first, second) = (open_tab("/"), open_tab("/"))
  cut_roof(first)
  pick_up(first, "33 kg")
  first.press("s")
  wait(1s)
  held = (glimpse(first, "box"), first.texts(css(".bench")))
  ask(first)
  expect (glimpse(first, "box"), first.texts(css(".bench"))) == held
  expect quoted(first) != "" and quoted(second) == quoted(first)
  first.click("Show a move")
  expect is_marked(first) and is_marked(second) and next_move(first) != ""
  for key in ["3", "right", "enter"] { second.press_in(css("#house"), key) }
  for tab in [first, second] {
    for _ in 0..2 {
      expect quoted(tab) == "" and next_move(tab) == "" and bill(tab)[2] == "$0" and is_marked(tab)
      tab.reload()
    }
  }
}

test "his cut stays lit while it's copied with the chisel, and taking it back by hand withdraws the quote" {
  tab = open_tab("/")
  ask(tab)
  for next in ["Show a move", "Chisel"] { tab.click(next) }
  (count, move, pieces) = (moves_left(tab), next_move(tab), tab.texts(css(".pieces li")))
  ids = rival_for(:cottage).plan.parcels[0].items[0].chunk.ids()
  for id in 0..35 {
    tab.press_in(css("#house"), "right")
    if ids.has(id) { tab.press("enter") }
  }

  expect next_move(tab) == move and tab.texts(css(".pieces li")) == pieces
  tab.click(css(".plot .caption button"))
  expect quoted(tab) == "$129" and moves_left(tab) == count - 1
  while bill(tab)[2] != "$0" {
    for key in ["3", "right", "enter"] { tab.press_in(css("#house"), key) }
  }

  expect quoted(tab) == ""
}

test "a tab that slept through the quote's withdrawal gets none of its moves" {
  tab = open_tab("/")
  ask(tab)
  save_unheard(tab, it => it.quotes.clear())
  tab.click(each("Show a move", "Finish for me"))
  expect quoted(tab) == "" and not is_marked(tab) and tab.is_disabled("Undo")
  expect tab.has_text(css(".toast"), "in another tab")
}

const phone = BoundingBox { x: 0.0, y: 0.0, width: 390.0, height: 844.0 }

fn expect_scores_in_sight(tab: BrowserTab, total: Str, to_beat: Str) {
  expect tab.texts(css(".scores b")) == [total, to_beat]
  expect is_inside(tab.bounding_box(css(".scores")), phone)
  expect not tab.overflows_horizontally(css("html"))
    and not tab.overflows_horizontally(css(".counter"))
}

// The picture with the shown move is in the window, and clear of the counter.
fn expect_move_in_sight(tab: BrowserTab) {
  picture = tab.bounding_box(css(if next_move(tab).contains("pack") { "#box" } else { "#house" }))
  expect is_inside(picture, phone) and not picture.overlaps(tab.bounding_box(css(".counter")))
}

test "on a phone, my bill and the score to beat are in sight wherever the page is scrolled" {
  tab = open_tab("/")
  pack_in_three_crates(tab)
  tab.reload()
  expect tab.texts(css(".scores b")).is_empty()
  tab.resize(390, 844)
  tab.click("Empty this box")
  var tops = Set<Int>()
  for distance in [-5000.0, 400.0, 5000.0] {
    tab.scroll_by(css(".scores"), 0.0, distance)
    tops.add(tab.bounding_box(css("h1")).y.to_int_clamped())
    expect_scores_in_sight(tab, "$118", "$129")
  }

  expect tops.size == 3
  ask(tab)
  tab.click("Show a move")
  expect_move_in_sight(tab)
}

// A button shrinks a little about its middle when it's pressed.
fn middle_of(box: BoundingBox) -> (F64, F64) {
  ((box.x + box.width / 2.0).round(), (box.y + box.height / 2.0).round())
}

test "a finger can follow all of his moves on a phone, and each is brought into sight" {
  set_time_limit(120s)
  tab = open_touch_screen(window: (390, 844))
  tab.tap("Old Chapel")

  // A second tap on Ask can't land on an offer of help.
  place = middle_of(tab.bounding_box("Ask the postmaster"))
  tab.tap("Ask the postmaster")
  wait(3s)
  expect middle_of(tab.bounding_box("Ask the postmaster")) == place
  tab.tap("Show a move")
  while moves_left(tab) > 0 {
    expect_move_in_sight(tab)
    expect_scores_in_sight(tab, bill(tab)[2], "$298")
    tab.tap("Do it")
  }

  expect bill(tab)[2] == "$298" and tab.has_text(css(".scores"), "With help")
}

test "on a phone, a toast doesn't cover my bill" {
  tab = open_tab("/")
  tab.resize(390, 844)
  pick_up(tab, "112 kg")
  tab.click("Find a fit")
  wait(1s)
  expect not tab.bounding_box(css(".toast")).overlaps(tab.bounding_box(css(".counter")))
}

test "on a small laptop, the mark and a best leave the counter and Mail it in sight" {
  tab = open_packed(:cottage)
  tab.resize(1366, 640)
  mail_and_repack(tab)
  tab.click("Start over")
  ask(tab)
  tab.click("Finish for me")
  expect is_inside(tab.bounding_box("Mail it"), tab.bounding_box(css(".receipt")))
  expect is_inside(tab.bounding_box(css(".counter")), BoundingBox {
    ..phone,
    width: 1366.0,
    height: 640.0,
  })
}
