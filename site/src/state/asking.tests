import random
import test_tabs { css, open_tab, wait }
import ../helpers {
  ask, best, bill, chalk_door, click_front, cut_roof, dollars, go_ahead, is_marked, mail_and_repack,
  moves_left, open_on, open_packed, question, quoted, save_unheard, saved_text, saw_in_three,
  storage_key,
}
import ../rules/plan_note { note_of }
import ../search/finishing { brick_by_brick }
import ../search/rivals { rival_for }

with test_tabs

table first_quote(job: Job) -> Str {
  :cottage   => "$89 postage + $40 mortar = $129"
  :toll_gate => "$160 postage + $88 mortar = $248"
  :bakery    => "$131 postage + $63 mortar = $194"
  :chapel    => "$200 postage + $98 mortar = $298"
}

test "on each untouched house he quotes the score to beat, and that changes nothing else" {
  tab = open_tab("/")
  for job in Job.all {
    tab.click(job.title)
    expect quoted(tab) == ""
    ask(tab)
    expect tab.texts(css(".quote"))
      == ["His quote: {first_quote(job)}, level with the score to beat."]
    expect bill(tab)[2] == "$0" and tab.is_disabled("Undo") and not is_marked(tab)
  }

  tab.reload()
  for job in Job.all {
    tab.click(job.title)
    expect tab.has_text(css(".quote"), first_quote(job))
  }
}

test "there's nothing to ask about once everything is packed" {
  tab = open_packed(:cottage)
  expect not tab.is_visible("Ask the postmaster")
  tab.click("Empty this box")
  expect tab.is_visible("Ask the postmaster")
}

test "asking leaves the chalk where it is" {
  tab = open_tab("/")
  chalk_door(tab)
  ask(tab)
  expect quoted(tab) == "$129" and tab.is_visible("Break off: 5 joints, $10")
}

test "any other change withdraws the quote, and taking that back doesn't restore it" {
  tab = open_tab("/")
  saw_in_three(tab)
  ask(tab)
  expect dollars(quoted(tab)) <= 158
  (change, way_back) = each(("Undo", "Redo"), ("Chisel", "Undo"))
  tab.click(change)
  if change == "Chisel" {
    click_front(tab, 2.5, 1.0)
    tab.click(css(".plot .caption button"))
  }

  expect quoted(tab) == ""
  tab.click(way_back)
  tab.reload()
  expect quoted(tab) == "" and bill(tab)[2] == "$38"
  ask(tab)
  expect quoted(tab) != ""
}

test "a change while he thinks withdraws the question, from either tab, even if it's undone" {
  (tab, other) = (open_tab("/"), open_tab("/"))
  cut_roof(tab)
  tab.click("Ask the postmaster")
  expect tab.is_visible("The postmaster is thinking…")
  who = if each(false, true) { tab } else { other }
  for next in ["Undo", "Redo"] { who.click(next) }
  wait(3s)
  expect quoted(tab) == "" and quoted(other) == "" and bill(tab)[2] == "$22"
  expect not tab.is_visible("The postmaster is thinking…")
}

test "he goes on thinking about one house while another is worked on" {
  tab = open_tab("/")
  cut_roof(tab)
  for next in ["Ask the postmaster", "Toll Gate"] { tab.click(next) }
  for key in ["right", "enter"] { tab.press_in(css("#house"), key) }
  wait(3s)
  expect quoted(tab) == "" and bill(tab)[2] == "$20"
  tab.click("Wren Cottage")
  expect quoted(tab) != ""
}

test "a tab that slept through a change gets no quote for the old work" {
  tab = open_tab("/")
  cut_roof(tab)
  tab.click("Ask the postmaster")
  save_unheard(tab, it => it.under_way["cottage"] = note_of(Plan(Job.cottage.house())))
  wait(3s)
  expect quoted(tab) == "" and bill(tab)[2] == "$0"
}

test "a saved quote that's damaged or no longer true is dropped, and costs nothing else" {
  set_time_limit(120s)
  var work = copy rival_for(:cottage).plan
  work.unpack_parcel(1)
  tab = open_on(:cottage, work)
  ask(tab)
  save_unheard(tab, it => it.record(:cottage, rival_for(:cottage)))
  text = saved_text(tab)
  for (sound, damaged) in [
    (`"total":129`, `"total":129`),
    (`"total":129`, `"total":120`),
    (`"total":129`, `"total":x`),
    (`"moves":[`, `"moves":[{"cut":[3]},`),
    (`"from":`, `"form":`),
    (`"quotes":`, `"quotes":7,"x":`),
  ] {
    expect text.contains(sound)
    tab.store(:local, storage_key, text.replace(sound, damaged))
    tab.reload()
    expect quoted(tab) == if damaged == sound { "$129" } else { "" }
    expect bill(tab)[2] == "$120" and best(tab) == ["$129"]
    expect tab.count(css(".notice")) == 0 and not is_marked(tab)
  }
}

test "he finishes the chapel from its 66 single bricks, however many are in boxes already" {
  set_time_limit(120s)
  var work = brick_by_brick(:chapel)
  for index in reverse each(0, 33, 65)..66 { work.unpack_parcel(Size(index)) }
  tab = open_on(:chapel, work)
  ask(tab)
  total = quoted(tab)
  expect moves_left(tab) == work.loose.size
  tab.click("Finish for me")
  expect bill(tab)[2] == total
}

test "asking again never raises a quote, and leaves his earlier moves free to undo" {
  tab = open_tab("/")
  ask(tab)
  for next in ["Show a move", "Do it", "Do it", "Do it", "Do it", "Do it"] { tab.click(next) }
  ask(tab)
  for _ in 0..5 {
    tab.click("Undo")
    expect quoted(tab) == "$129"
  }
}

// The bill and the attempt at each step that can be undone or redone, and each attempt's mark.
data Model { steps: List<(Text, Int)> = [("$0", 0)], at: Int = 0, helped: List<Bool> = [false] }

fn Model.attempt(self) -> Int { @steps[@at].1 }

fn Model.add(edit self, total: Str, attempt: Int) {
  @steps.truncate(@at + 1)
  @steps.push((total, attempt))
  @at += 1
}

fn Model.start_over(edit self) {
  is_step = @steps[@at].0 != "$0" or @helped[@attempt()]
  if is_step { @add("$0", @helped.size) } else { @steps[@at].1 = @helped.size }
  @helped.push(false)
}

// The work is kept, as another attempt that counts as helped.
fn Model.doubt(edit self) {
  total = copy @steps[@at].0
  if @helped[@attempt()] { @steps[@at].1 = @helped.size } else { @add(total, @helped.size) }
  @helped.push(true)
}

// Plays in one tab while another watches. If `is_save_at_risk`, it's cleared and damaged too.
fn play_at_random(seed: u8, is_save_at_risk: Bool) {
  var rng = random.new(seed), model = Model {}
  (tab, watcher) = (open_tab("/"), open_tab("/"))
  for _ in 0..30 {
    (attempt, total, quote) = (model.attempt(), bill(tab)[2], quoted(tab))
    has_moves = quote != "" and moves_left(tab) > 0
    saved = tab.stored(:local, storage_key) else ""
    match rng.below(if is_save_at_risk { 13 } else { 9 }) {
      0 => {
        for key in ["right", "enter"] { tab.press_in(css("#house"), key) }
        if bill(tab)[2] != total { model.add(bill(tab)[2], attempt) }
      }
      1 => {
        tab.click("Start over")
        if question(tab) != "" { go_ahead(tab) }
        model.start_over()
      }
      2 | 3 => {
        tab.press("ctrl+z")
        model.at = max(model.at - 1, 0)
      }
      4 => {
        tab.press("ctrl+shift+z")
        model.at = min(model.at + 1, model.steps.size - 1)
      }
      5 if has_moves => {
        tab.click("Finish for me")
        model.add(quote, attempt)
        model.helped[attempt] = true
      }
      6 | 7 if has_moves => {
        for next in ["Show a move", "Do it"] { tab.click(next) }
        expect quoted(tab) == quote
        model.add(bill(tab)[2], attempt)
        model.helped[attempt] = true
      }
      9 => {
        tab.store(:local, storage_key, if rng.below(2) == 0 { none } else { saved.first_bytes(9) })
        model.start_over()
      }
      10 if total != "$0" and saved.contains(`"helped"`) => {
        tab.store(:local, storage_key, saved.replace(`"helped"`, `"helpxd"`))
        model.doubt()
      }
      10 | 11 | 12 => {
        tab.press("ctrl+z")
        model.at = max(model.at - 1, 0)
      }
      else => if tab.is_enabled("Mail it") { mail_and_repack(tab) } else { ask(tab) }
    }

    for it in [tab, watcher] {
      expect bill(it)[2] == model.steps[model.at].0
        and is_marked(it) == model.helped[model.attempt()]
      expect quoted(it) == quoted(tab) and it.count(css(".best")) == 0
    }
  }
}

test "through any play, both tabs show each attempt's mark, and his moves keep to his quote" {
  set_time_limit(120s)
  play_at_random(u8(each(0..3)), false)
}

test "every step keeps its own mark, whenever the save is cleared or its marks are damaged" {
  set_time_limit(120s)
  play_at_random(u8(each(0..6)), true)
}
