// Steps that the page tests share.
import json
import test_tabs {
  BoundingBox, BrowserTab, TestColor, becomes_true, css, open_blank_tab, open_tab, role, wait,
}
import ./drawing/bench_scene
import ./drawing/camera { Orbit }
import ./drawing/plot_scene
import ./drawing/shape { picture_size }
import ./drawing/vector { Spot, Vector, vector }
import ./play/notes { Notes }
import ./play/reading { read_notes }
import ./rules/catalog { Job }
import ./rules/plan { Plan }
import ./rules/plan_note { note_of }
import ./search/postmaster

// Opening the page, and its save

pub const storage_key = "mail-me-a-house"

pub fn open_with(saved: Str) -> BrowserTab {
  tab = open_blank_tab()
  tab.store(:local, storage_key, saved)
  tab.visit("/")
  tab
}

pub fn open_on(job: Job, work: Plan) -> BrowserTab {
  var saved = Notes { job }
  saved.under_way[job.name] = note_of(work)
  open_with(json.encode(saved))
}

// Opens a house by its tab. Every house is ready to mail, in a packing that took no searching and
// so is dearer than the score to beat.
pub fn open_packed(job: Job) -> BrowserTab {
  var saved = Notes {}
  for it in Job.all {
    saved.under_way[it.name] = note_of(postmaster.pack(it.house(), 0).plan)
  }

  tab = open_with(json.encode(saved))
  tab.set_frame_rate(4)
  tab.click(job.title)
  tab
}

// Opens the page on a touch screen. `window` is its width and its height.
pub fn open_touch_screen(window: (Int, Int)? = none, browser: Str = "tab") -> BrowserTab {
  tab = open_blank_tab(browser: browser)
  tab.add_touch_screen()
  if window is some((width, height)) { tab.resize(width, height) }
  tab.visit("/")
  tab
}

pub fn saved_text(tab: BrowserTab) -> Text {
  tab.stored(:local, storage_key) else panic("nothing is saved")
}

pub fn saved_cottage(tab: BrowserTab) -> Plan { read_notes(saved_text(tab)).plan_for(:cottage) }

// Changes what's saved, as another tab would have just before this one's next step.
pub fn save_unheard(tab: BrowserTab, change: fn(edit Notes)) {
  var saved = json.decode<Notes>(saved_text(tab))
  change(edit saved)
  tab.store(:local, storage_key, json.encode(saved), is_heard: false)
}

// Pointing at the pictures, and looking at them

pub fn click_at(tab: BrowserTab, target: Str, x: F64, y: F64) {
  tab.point_at(target, x, y)
  tab.pointer_down()
  tab.pointer_up()
}

pub fn touch(tab: BrowserTab, target: Str, x: F64, y: F64) {
  tab.finger_down(target, x, y)
  tab.finger_up()
}

// A spot in a picture, as pixels from the corner of the element that shows it.
pub fn pixel_of(tab: BrowserTab, target: Str, spot: Spot, width: F64 = picture_size) -> (F64, F64) {
  box = tab.bounding_box(target)
  scale = min(box.width / width, box.height / picture_size)
  (box.width / 2.0 + spot.x * scale, box.height / 2.0 + spot.y * scale)
}

// Where a place in a house is, as it's first seen.
pub fn on_house(tab: BrowserTab, job: Job, place: Vector) -> (F64, F64) {
  camera = plot_scene.camera_for(job.house(), Orbit {})
  pixel_of(tab, css("#house"), camera.project(place))
}

// The same for the cottage's front wall.
pub fn on_front(tab: BrowserTab, x: F64, z: F64) -> (F64, F64) {
  on_house(tab, :cottage, vector(x, 0.0, z))
}

pub fn point_at_front(tab: BrowserTab, x: F64, z: F64) {
  (left, top) = on_front(tab, x, z)
  tab.point_at(css("#house"), left, top)
}

pub fn click_front(tab: BrowserTab, x: F64, z: F64) {
  (left, top) = on_front(tab, x, z)
  click_at(tab, css("#house"), left, top)
}

// Where a place in an open crate is on the canvas.
pub fn in_crate(tab: BrowserTab, x: F64, y: F64, z: F64) -> (F64, F64) {
  view = bench_scene.camera_for(:crate, none, bench_scene.first_orbit)
  pixel_of(tab, css("#box"), view.project(vector(x, y, z)))
}

// The door is the only thing that's a solid dark green.
pub fn is_door(color: TestColor) -> Bool {
  color.a == 255 and color.r < 80 and color.g > color.r + 30
}

// Enough of a picture's pixels to tell one view from another.
pub fn glimpse(tab: BrowserTab, id: Str) -> List<TestColor> {
  canvas = css("#{id} canvas")
  box = tab.bounding_box(canvas)
  List.filled_by(16, i => {
    (across, down) = (0.33 + 0.11 * F64(i % 4), 0.38 + 0.11 * F64(i / 4))
    tab.color_at(canvas, box.width * across, box.height * down)
  })
}

pub fn is_inside(inner: BoundingBox, outer: BoundingBox) -> Bool {
  inner.x >= outer.x
    and inner.y >= outer.y
    and inner.x + inner.width <= outer.x + outer.width
    and inner.y + inner.height <= outer.y + outer.height
}

// Cutting

// Where the saw is aimed to take off the cottage's roof, just under its eaves.
pub fn on_roof_cut(tab: BrowserTab) -> (F64, F64) { on_front(tab, 1.0, 2.9) }

// Saws the cottage's roof from its walls, which breaks 11 joints.
pub fn cut_roof(tab: BrowserTab) {
  (x, y) = on_roof_cut(tab)
  click_at(tab, css("#house"), x, y)
}

// Saws the cottage into its left end, its right end and its roof, which is their order on the
// shelf. That breaks 19 joints.
pub fn saw_in_three(tab: BrowserTab) {
  cut_roof(tab)
  click_front(tab, 1.9, 0.5)
}

// Makes the first of the saw's cuts, if anything on the plot can be cut.
pub fn saw_once(tab: BrowserTab) {
  tab.press_in(css("#house"), "right")
  tab.press("enter")
}

pub fn chalk_door(tab: BrowserTab) {
  tab.click("Chisel")
  click_front(tab, 2.5, 1.0)
}

pub fn chisel_off_door(tab: BrowserTab) {
  chalk_door(tab)
  tab.click("Break off: 5 joints, $10")
}

pub fn plot_caption(tab: BrowserTab) -> Text { tab.texts(css(".plot .caption p"))[0] }

// Packing and trimming

pub fn pick_up(tab: BrowserTab, measures: Str) {
  tab.click(css(".chunk", showing: measures))
  wait(300ms)
}

pub fn new_box(tab: BrowserTab, name: Str) { tab.click(css(".stamp", showing: name)) }

// Holds a chunk in a new box.
pub fn hold(tab: BrowserTab, measures: Str, box: Str) {
  new_box(tab, box)
  pick_up(tab, measures)
}

pub fn hold_door(tab: BrowserTab) {
  chisel_off_door(tab)
  pick_up(tab, "1×1×2")
}

pub fn lower(tab: BrowserTab, times: Int) {
  for _ in 0..times { tab.click(role(:button, "Lower")) }
}

// Packs the chunks that `saw_in_three` makes, with the roof first.
pub fn pack_each_in_a_crate(tab: BrowserTab) {
  for weight in ["33 kg", "30 kg", "49 kg"] {
    hold(tab, weight, "New crate")
    tab.click("Pack it")
  }
}

// This comes to $120 in postage and $38 in mortar.
pub fn pack_in_three_crates(tab: BrowserTab) {
  saw_in_three(tab)
  pack_each_in_a_crate(tab)
}

pub const trim_button = "Trim and pack"

// What the trim says, which is empty if it isn't offered.
pub fn trim_terms(tab: BrowserTab) -> Text { tab.texts(css(".trim small")).join("") }

// The roof's lowest tiles fill a flat, and 13 kg of it are left on the plot.
pub fn with_roof_in_flat() -> BrowserTab {
  tab = open_tab("/")
  cut_roof(tab)
  hold(tab, "33 kg", "New flat")
  tab.click(trim_button)
  expect bill(tab)[2] == "$50"
  tab
}

pub fn bench_caption(tab: BrowserTab) -> Text { tab.texts(css(".bench .caption p"))[0] }

pub fn scales(tab: BrowserTab) -> Text { tab.texts(css(".scales"))[0] }

// The words on the open box's button, such as "1. Flat 20 of 30 kg".
pub fn open_box(tab: BrowserTab) -> Text {
  tab.texts(css(".bench [aria-pressed=true]")).join(" and ")
}

// Where the things round the trim are, down from the top of the bench.
pub fn bench_layout(tab: BrowserTab) -> List<BoundingBox> {
  top = tab.bounding_box(css(".bench")).y
  [css("#box"), "Lower", "Put back", "Pack it", css(".stamps")].map(part => {
    box = tab.bounding_box(part)
    BoundingBox { ..box, y: box.y - top }
  })
}

// The bill, mailing and starting over

// The postage, the mortar and the total.
pub fn bill(tab: BrowserTab) -> List<Text> { tab.texts(css(".receipt dd")) }

pub fn dollars(text: Str) -> Int { text.strip_prefix("$")?.to_int() else panic("that's no sum") }

// Whether the bill, running or final, says that it was helped.
pub fn is_marked(tab: BrowserTab) -> Bool { tab.texts(css(".receipt .badge")) == ["With help"] }

// The open house's best, which is empty if it has none.
pub fn best(tab: BrowserTab) -> List<Text> { tab.texts(css(".best b")) }

// Opens each house in turn, and ends on the last.
pub fn best_of_each(tab: BrowserTab) -> List<Text> {
  Job.all.map(job => {
    tab.click(job.title)
    best(tab).first() else "none"
  })
}

// Mails the house, and waits until nothing in the picture moves.
pub fn deliver(tab: BrowserTab) {
  for next in ["Mail it", "Skip to the bill"] { tab.click(next) }
  wait(5s)
}

pub fn mail_and_repack(tab: BrowserTab) {
  for next in ["Mail it", "Skip to the bill", "Repack for less"] { tab.click(next) }
}

// The question that Start over or Reopen is asking, which is empty if there's none.
pub fn question(tab: BrowserTab) -> Text { tab.texts(css("dialog.confirm")).join("") }

pub fn go_ahead(tab: BrowserTab) { tab.click(css(".confirm .danger")) }

// Starts over from work that would be lost.
pub fn start_over(tab: BrowserTab) {
  tab.click("Start over")
  go_ahead(tab)
}

// The postmaster

// Asks the postmaster, and waits for his answer.
pub fn ask(tab: BrowserTab) {
  tab.click("Ask the postmaster")
  expect becomes_true(3s, () => tab.count(css(".ask[aria-busy=true]")) == 0)
}

// The total of the quote that's showing, which is empty if there's none.
pub fn quoted(tab: BrowserTab) -> Text { tab.texts(css(".quote b")).join("") }

pub fn moves_left(tab: BrowserTab) -> Int {
  tab.texts(css(".moves-left"))[0].cut(' ').0.to_int() else panic("no count of moves is showing")
}
