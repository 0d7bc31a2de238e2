import json
import test_tabs { BoundingBox, BrowserTab, TestColor, becomes_true, css, open_tab, wait }
import ../helpers {
  bill, is_door, is_inside, new_box, open_packed, open_with, pack_in_three_crates, pick_up,
  pixel_of, save_unheard, saw_in_three,
}
import ../drawing/vector { vector }
import ../play/entry { Entry }
import ../play/notes { Notes }
import ../play/workshop { Workshop }
import ../rules/catalog { Job }
import ../rules/parcel { BoxSize }
import ../rules/plan { Plan }
import ../rules/plan_note { note_of }

with test_tabs

fn mailed_tab() -> BrowserTab {
  tab = open_tab("/")
  pack_in_three_crates(tab)
  tab.set_frame_rate(5)
  tab.click("Mail it")
  tab
}

fn caption(tab: BrowserTab) -> Text { tab.texts(css(".arrival .caption p"))[0] }

fn color_on_front(tab: BrowserTab, x: F64, z: F64) -> TestColor {
  camera = delivery_scene.camera_for(Job.cottage.house(), delivery_scene.first_orbit)
  (left, top) =
    pixel_of(tab, css("#new-plot"), camera.project(vector(x, 0.0, z)), width: picture_width)
  tab.color_at(css("#new-plot canvas"), left, top)
}

fn has_door(tab: BrowserTab) -> Bool { is_door(color_on_front(tab, 2.5, 1.5)) }

test "nothing can be mailed while a brick is left behind" {
  tab = open_tab("/")
  saw_in_three(tab)
  expect tab.is_disabled("Mail it") and tab.is_visible("0 of 35 bricks packed")
  pick_up(tab, "33 kg")
  tab.click("Pack it")
  expect tab.is_disabled("Mail it") and tab.is_visible("10 of 35 bricks packed")
}

test "the parcels arrive one by one with the roof last, and then the joints are mended" {
  tab = mailed_tab()
  wait(1s)
  expect bill(tab) == ["$0"] and not has_door(tab)
  wait(2s)
  expect bill(tab) == ["$40", "$40"]
  wait(7s)
  expect caption(tab) == "Parcel 3 of 3: 1 chunk, 33 kg" and has_door(tab)
  expect bill(tab) == ["$40", "$40", "$40", "$120"]
  wait(2500ms)
  expect caption(tab) == "The mason is mending the joints."
  mended = tab.texts(css(".receipt dt"))[3].cut(' ').0.to_int() else panic("no joints are listed")
  expect 0 < mended < 19 and bill(tab)[3..] == ["${2 * mended}", "${120 + 2 * mended}"]

  // He hasn't reached the crack under the eaves yet.
  expect color_on_front(tab, 4.0, 3.0).r < 80
  wait(2s)
  expect caption(tab) == "Wren Cottage is home, with its new mortar in gold."
  expect color_on_front(tab, 4.0, 3.0).r > 240 and color_on_front(tab, 4.0, 3.0).b < 140
}

test "the final bill stands beside the postmaster's, whose delivery can be watched too" {
  tab = mailed_tab()
  tab.click("Skip to the bill")
  expect tab.is_visible("The postmaster does it for $29 less.")
  rows = [
    ["Packet, $9", "× 0", "× 1"],
    ["Crate, $40", "× 3", "× 2"],
    ["Postage", "$120", "$89"],
    ["Joints, $2", "× 19", "× 20"],
    ["Mortar", "$38", "$40"],
    ["Total", "$158", "$129"],
  ]
  expect tab.texts(css(".bills td")).join("|") == rows.map(row => row.join("|")).join("|")
  tab.click("Watch the postmaster's packing")
  wait(11s)
  expect bill(tab).last() == "$89"
  tab.click("Skip to the bill")
  expect tab.texts(css(".bills tr:last-child td")) == ["Total", "$158", "$129"]
}

test "the packing is still there after a delivery, and can be mailed again" {
  tab = mailed_tab()
  expect tab.is_disabled("Undo") and tab.is_disabled("Start over")
  tab.click("Skip to the bill")
  tab.click("Repack for less")
  expect bill(tab) == ["$120", "$38", "$158"]
  tab.click("Mail it")
  expect bill(tab) == ["$0"]
}

test "choosing another house ends the delivery" {
  tab = mailed_tab()
  wait(2s)
  tab.click("Toll Gate")
  expect bill(tab) == ["$0", "$0", "$0"] and tab.is_visible("0 joints at $4")
}

// The packings of `open_packed`, beside the postmaster's. Between them they use every size of box,
// and there are sizes that only the player uses, and that only the postmaster does.
table final_bill(job: Job) -> List<Text> {
  :cottage   => [
    "Packet, $9|× 1|× 1",
    "Crate, $40|× 2|× 2",
    "Postage|$89|$89",
    "Joints, $2|× 34|× 20",
    "Mortar|$68|$40",
    "Total|$157|$129",
  ]
  :toll_gate => [
    "Packet, $9|× 1|× 0",
    "Flat, $14|× 1|× 0",
    "Long, $17|× 1|× 0",
    "Crate, $40|× 2|× 4",
    "Postage|$120|$160",
    "Joints, $4|× 54|× 22",
    "Mortar|$216|$88",
    "Total|$336|$248",
  ]
  :bakery    => [
    "Packet, $9|× 0|× 1",
    "Flat, $14|× 0|× 3",
    "Long, $17|× 1|× 0",
    "Crate, $40|× 4|× 2",
    "Postage|$177|$131",
    "Joints, $1|× 56|× 63",
    "Mortar|$56|$63",
    "Total|$233|$194",
  ]
  :chapel    => [
    "Flat, $14|× 1|× 0",
    "Crate, $40|× 5|× 5",
    "Postage|$214|$200",
    "Joints, $2|× 73|× 49",
    "Mortar|$146|$98",
    "Total|$360|$298",
  ]
}

table Ending | job: Job   | town: Str     | margin: Int | next: List<Text> {
  first      | :cottage   | "Nether Wick" | 28          | ["On to Toll Gate"]
  second     | :toll_gate | "Longford"    | 88          | ["On to The Bakery"]
  third      | :bakery    | "Much Barley" | 39          | ["On to Old Chapel"]
  fourth     | :chapel    | "High Marrow" | 62          | []
}

test "each house's final bill has a row for every size of box that either of them used" {
  ending = each(Ending.all)
  tab = open_packed(ending.job)
  tab.click("Mail it")
  expect tab.has_text(css(".arrival h2"), "Deliver to {ending.town}")
  tab.click("Skip to the bill")
  expect caption(tab) == "{ending.job.title} is home, with its new mortar in gold."
  expect tab.texts(css(".bills th")) == ["Item", "You", "Postmaster"]
  expect tab.texts(css(".bills td")).chunks(3).map(row => row.join("|")) == final_bill(ending.job)
  expect tab.texts(css(".verdict")) == ["The postmaster does it for ${ending.margin} less."]
  expect tab.texts(css(".receipt footer button"))[2..] == ending.next
}

// Each row of what's been paid so far, as in "Flat $14", once the mason has mended some joints.
fn tally_while_mending(tab: BrowserTab) -> List<Text> {
  expect becomes_true(30s, () => tab.has_text(css(".receipt"), "joints mended"))
  tab.texts(css(".receipt dt, .receipt dd")).chunks(2).map(row => row.join(" "))
}

fn expect_tally(tab: BrowserTab, boxes: [Text], postage: Int, joint_price: Int) {
  rows = tally_while_mending(tab)
  expect rows[..boxes.size].sorted() == boxes
  mended = rows[boxes.size].cut(' ').0.to_int() else panic("no joints are listed")
  mortar = mended * joint_price
  expect rows[boxes.size..] == ["{mended} joints mended ${mortar}", "Total ${postage + mortar}"]
}

test "the tally charges each box its own postage, and each joint the Toll Gate's price" {
  tab = open_packed(:toll_gate)
  tab.click("Mail it")
  expect_tally(tab, ["Crate $40", "Crate $40", "Flat $14", "Long $17", "Packet $9"], 120, 4)
}

test "the postmaster's delivery of the Bakery is his own, and the player's can be watched again" {
  tab = open_packed(:bakery)
  for next in ["Mail it", "Skip to the bill", "Watch the postmaster's packing"] { tab.click(next) }
  expect tab.texts(css(".arrival header .muted")) == ["The postmaster's packing"]
  his: List<Text> = ["Crate $40", "Crate $40", "Flat $14", "Flat $14", "Flat $14", "Packet $9"]
  expect_tally(tab, his, 131, 1)
  for next in ["Skip to the bill", "Watch yours again"] { tab.click(next) }
  expect tab.texts(css(".arrival header .muted")) == ["Your packing"]
  expect_tally(tab, ["Crate $40", "Crate $40", "Crate $40", "Crate $40", "Long $17"], 177, 1)
}

test "each parcel is announced with all the chunks that are in it" {
  tab = open_packed(:toll_gate)
  tab.click("Mail it")
  var captions = List<Text>()
  for _ in 0..5 {
    captions.push(caption(tab))
    wait(4s)
  }

  expect captions == [
    "Parcel 1 of 5: 2 chunks, 32 kg",
    "Parcel 2 of 5: 2 chunks, 55 kg",
    "Parcel 3 of 5: 4 chunks, 30 kg",
    "Parcel 4 of 5: 2 chunks, 14 kg",
    "Parcel 5 of 5: 3 chunks, 55 kg",
  ]
}

test "a new mailing is the player's, though the postmaster's was the last to be watched" {
  tab = open_packed(:chapel)
  for next in ["Mail it", "Skip to the bill", "Watch the postmaster's packing"] { tab.click(next) }
  expect caption(tab).starts_with("Parcel 1 of 5:")
  for next in ["Skip to the bill", "Repack for less", "Mail it"] { tab.click(next) }
  expect caption(tab).starts_with("Parcel 1 of 6:")
}

// Opens a house that has each of its bricks in a packet of its own, or a flat if that's too small.
fn open_in_packets(job: Job) -> BrowserTab {
  var shop = Workshop(Plan(job.house()))
  for brick in job.house().bricks {
    shop.cut([brick.id])
    shop.pick_up(brick.id)
    for size in [BoxSize.packet, BoxSize.flat] {
      shop.open_box(:new_box(size))
      shop.handle((edit hand, parcel) => _ = hand.find_fit(parcel))
      shop.pack()
    }
  }

  var saved = Notes { job }
  saved.under_way[job.name] = note_of(shop.plan)
  tab = open_with(json.encode(saved))
  tab.set_frame_rate(4)
  tab
}

table Screen | width: Int | height: Int {
  laptop     | 1366       | 768
  phone      | 390        | 844
}

fn expect_in_sight(tab: BrowserTab, screen: Screen) {
  whole = BoundingBox { x: 0.0, y: 0.0, width: F64(screen.width), height: F64(screen.height) }
  (picture, total) = (tab.bounding_box(css("#new-plot")), tab.bounding_box(css(".receipt .total")))
  expect is_inside(picture, whole) and picture.height >= 250.0
  expect is_inside(total, whole) and is_inside(total, tab.bounding_box(css(".receipt")))
  if tab.count(css(".receipt .new")) == 0 { return }

  // The newest charge is between the heading and the total, and neither covers it.
  newest = tab.bounding_boxes(css(".receipt .new")).last() else panic("there's no charge")
  heading = tab.bounding_box(css(".receipt h2"))
  expect is_inside(newest, whole) and newest.y >= heading.y + heading.height
  expect newest.y + newest.height <= total.y + 1.0
}

test "the total is in sight when the last of the cottage's 35 packets has landed" {
  set_time_limit(120s)
  screen = each(Screen.all)
  tab = open_in_packets(:cottage)
  tab.resize(screen.width, screen.height)
  tab.click("Mail it")
  expect becomes_true(30s, () => tab.count(css(".receipt .new")) == 35)
  expect bill(tab).last() == "$315"
  expect_in_sight(tab, screen)
  wait(4s)
  expect tab.texts(css(".bills tr:last-child td")) == ["Total", "$481", "$129"]
}

test "on a phone, the total is in sight while the mason mends the chapel" {
  tab = open_packed(:chapel)
  tab.resize(Screen.phone.width, Screen.phone.height)
  tab.click("Mail it")
  expect becomes_true(30s, () => tab.count(css(".receipt .new")) == 6)
  expect bill(tab).last() == "$214"
  expect tally_while_mending(tab).size == 8
  expect_in_sight(tab, :phone)
}

// Watches a delivery from its first moment to the final bill.
fn expect_in_sight_throughout(tab: BrowserTab, screen: Screen) {
  while tab.is_visible("Skip to the bill") {
    expect_in_sight(tab, screen)
    wait(500ms)
  }
}

test "the picture, the newest charge and the total are in sight all through a delivery" {
  set_time_limit(120s)
  screen = each(Screen.all)

  // The chapel's 66 boxes are as many as there can be.
  tab = open_in_packets(each(Job.cottage, Job.chapel))
  tab.resize(screen.width, screen.height)
  tab.click("Mail it")
  expect_in_sight_throughout(tab, screen)
}

test "they're in sight in a delivery that's watched from the final bill, under a long notice" {
  set_time_limit(120s)
  screen = each(Screen.all)
  tab = open_packed(:chapel)
  save_unheard(tab, it => it.lost = Entry.all()[1..])
  tab.reload()
  tab.resize(screen.width, screen.height)
  for next in ["Mail it", "Skip to the bill", "Watch the postmaster's packing"] { tab.click(next) }
  expect tab.is_visible("Dismiss")
  expect_in_sight_throughout(tab, screen)
}
