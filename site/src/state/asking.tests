import test_tabs { css, open_tab, wait }
import ../helpers {
  ask, best, bill, chalk_door, click_front, cut_roof, dollars, is_marked, moves_left, open_on,
  open_packed, quoted, save_unheard, saved_text, saw_in_three, saw_once, storage_key,
}
import ../rules/plan_note { note_of }
import ../search/finishing { brick_by_brick }
import ../search/rivals { rival_for }

with test_tabs

table first_quote(job: Job) -> Str {
  :cottage   => "$89 postage + $40 mortar = $129"
  :toll_gate => "$160 postage + $88 mortar = $248"
  :bakery    => "$131 postage + $63 mortar = $194"
  :chapel    => "$200 postage + $98 mortar = $298"
}

test "on each untouched house he quotes the score to beat, and that changes nothing else" {
  tab = open_tab("/")
  for job in Job.all {
    tab.click(job.title)
    expect quoted(tab) == ""
    ask(tab)
    expect tab.texts(css(".quote"))
      == ["His quote: {first_quote(job)}, level with the score to beat."]
    expect bill(tab)[2] == "$0" and tab.is_disabled("Undo") and not is_marked(tab)
  }

  tab.reload()
  for job in Job.all {
    tab.click(job.title)
    expect tab.has_text(css(".quote"), first_quote(job))
  }
}

test "there's nothing to ask about once everything is packed" {
  tab = open_packed(:cottage)
  expect not tab.is_visible("Ask the postmaster")
  tab.click("Empty this box")
  expect tab.is_visible("Ask the postmaster")
}

test "asking leaves the chalk where it is" {
  tab = open_tab("/")
  chalk_door(tab)
  ask(tab)
  expect quoted(tab) == "$129" and tab.is_visible("Break off: 5 joints, $10")
}

test "any other change withdraws the quote, and taking that back doesn't restore it" {
  tab = open_tab("/")
  saw_in_three(tab)
  ask(tab)
  expect dollars(quoted(tab)) <= 158
  (change, way_back) = each(("Undo", "Redo"), ("Chisel", "Undo"))
  tab.click(change)
  if change == "Chisel" {
    click_front(tab, 2.5, 1.0)
    tab.click(css(".plot .caption button"))
  }

  expect quoted(tab) == ""
  tab.click(way_back)
  tab.reload()
  expect quoted(tab) == "" and bill(tab)[2] == "$38"
  ask(tab)
  expect quoted(tab) != ""
}

test "a change while he thinks withdraws the question, from either tab, even if it's undone" {
  (tab, other) = (open_tab("/"), open_tab("/"))
  cut_roof(tab)
  tab.click("Ask the postmaster")
  expect tab.is_visible("The postmaster is thinking…")
  who = if each(false, true) { tab } else { other }
  for next in ["Undo", "Redo"] { who.click(next) }
  wait(3s)
  expect quoted(tab) == "" and quoted(other) == "" and bill(tab)[2] == "$22"
  expect not tab.is_visible("The postmaster is thinking…")
}

test "he goes on thinking about one house while another is worked on" {
  tab = open_tab("/")
  cut_roof(tab)
  for next in ["Ask the postmaster", "Toll Gate"] { tab.click(next) }
  saw_once(tab)
  wait(3s)
  expect quoted(tab) == "" and bill(tab)[2] == "$20"
  tab.click("Wren Cottage")
  expect quoted(tab) != ""
}

test "a tab that slept through a change gets no quote for the old work" {
  tab = open_tab("/")
  cut_roof(tab)
  tab.click("Ask the postmaster")
  save_unheard(tab, it => it.under_way["cottage"] = note_of(Plan(Job.cottage.house())))
  wait(3s)
  expect quoted(tab) == "" and bill(tab)[2] == "$0"
}

test "a saved quote that's damaged or no longer true is dropped, and costs nothing else" {
  set_time_limit(120s)
  var work = copy rival_for(:cottage).plan
  work.unpack_parcel(1)
  tab = open_on(:cottage, work)
  ask(tab)
  save_unheard(tab, it => it.record(:cottage, rival_for(:cottage)))
  text = saved_text(tab)
  for (sound, damaged) in [
    (`"total":129`, `"total":129`),
    (`"total":129`, `"total":120`),
    (`"total":129`, `"total":x`),
    (`"moves":[`, `"moves":[{"cut":[3]},`),
    (`"from":`, `"form":`),
    (`"quotes":`, `"quotes":7,"x":`),
  ] {
    expect text.contains(sound)
    tab.store(:local, storage_key, text.replace(sound, damaged))
    tab.reload()
    expect quoted(tab) == if damaged == sound { "$129" } else { "" }
    expect bill(tab)[2] == "$120" and best(tab) == ["$129"]
    expect tab.count(css(".notice")) == 0 and not is_marked(tab)
  }
}

test "he finishes the chapel from its 66 single bricks, however many are in boxes already" {
  set_time_limit(120s)
  var work = brick_by_brick(:chapel)
  for index in reverse each(0, 33, 65)..66 { work.unpack_parcel(Size(index)) }
  tab = open_on(:chapel, work)
  ask(tab)
  total = quoted(tab)
  expect moves_left(tab) == work.loose.size
  tab.click("Finish for me")
  expect bill(tab)[2] == total
}

test "asking again never raises a quote, and leaves his earlier moves free to undo" {
  tab = open_tab("/")
  ask(tab)
  for next in ["Show a move", "Do it", "Do it", "Do it", "Do it", "Do it"] { tab.click(next) }
  ask(tab)
  for _ in 0..5 {
    tab.click("Undo")
    expect quoted(tab) == "$129"
  }
}

test "undoing a move from before a cheaper quote withdraws that quote, and keeps the mark" {
  tab = open_tab("/")
  ask(tab)
  expect quoted(tab) == "$129"
  for next in ["Show a move", "Do it"] { tab.click(next) }
  expect bill(tab)[2] == "$26" and quoted(tab) == "$129"
  ask(tab)
  expect quoted(tab) == "$123"
  tab.click("Undo")
  expect bill(tab)[2] == "$0" and is_marked(tab) and quoted(tab) == ""
}
