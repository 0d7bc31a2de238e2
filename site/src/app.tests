import test_tabs { css, open_tab, wait }
import ./helpers {
  bench_caption, bill, chalk_door, click_front, deliver, glimpse, mail_and_repack, open_packed,
  pack_each_in_a_crate, pack_in_three_crates, pick_up, plot_caption, saw_in_three, start_over,
}
import ./rules/catalog { Job }

with test_tabs

test "each house keeps its own work, through a reload too" {
  tab = open_tab("/")
  pack_in_three_crates(tab)
  tab.click("The Bakery")
  expect bill(tab) == ["$0", "$0", "$0"] and tab.is_disabled("Undo")
  tab.reload()
  expect tab.is_visible("0 of 56 bricks packed") and tab.is_visible("0 joints at $1")
  tab.click("Wren Cottage")
  expect bill(tab) == ["$120", "$38", "$158"] and tab.is_enabled("Mail it")
}

test "each panel says what there is to do, before and after the last chunk is packed" {
  tab = open_tab("/")
  saw_in_three(tab)
  tab.hover(css(".chunk", showing: "33 kg"))
  expect plot_caption(tab) == "Pick up this chunk of 10 bricks"
  pack_each_in_a_crate(tab)
  tab.hover(css("h1"))
  expect bench_caption(tab) == "Every brick is packed. Mail it, or repack for less."
  tab.hover(css("#box"))
  expect bench_caption(tab) == "Click to take this chunk out."
  expect tab.texts(css(".chunks")) == ["Nothing is left on the plot."]
  expect tab.texts(css(".answer")) == ["There's nothing left to ask the postmaster about."]
}

// What the saw's first cut from the top costs. Each takes off a ridge or the top of a chimney.
table first_cut(job: Job) -> (Str, Str) {
  :cottage   => ("Saw off 1 brick: 1 joint, $2", "$2")
  :toll_gate => ("Saw off 3 bricks: 5 joints, $20", "$20")
  :bakery    => ("Saw off 2 bricks: 2 joints, $2", "$2")
  :chapel    => ("Saw off 1 brick: 1 joint, $2", "$2")
}

test "a cut is offered at its own house's price, and is saved for that house alone" {
  job = each(Job.all)
  (offer, price) = first_cut(job)
  tab = open_tab("/")
  tab.click(job.title)
  tab.press_in(css("#house"), "right")
  expect plot_caption(tab) == offer
  tab.press("enter")
  tab.reload()
  expect bill(tab) == ["$0", price, price]
  for other in Job.all {
    tab.click(other.title)
    expect bill(tab)[2] == if other == job { price } else { "$0" }
  }
}

type Occasion = chalking | holding_in_new_box | holding_in_packed_box | delivered

test "choosing the house, the tool or the box that's already chosen changes nothing" {
  set_time_limit(120s)
  occasion = each(Occasion.all)
  tab = open_packed(:cottage)
  var choices: List<Text> = ["Wren Cottage"]
  match occasion {
    :chalking => {
      start_over(tab)
      chalk_door(tab)
      choices += ["Chisel", css(".stamp[aria-pressed=true]")]
    }
    :holding_in_new_box | :holding_in_packed_box => {
      start_over(tab)
      tab.click("Chisel")
      if occasion == :holding_in_packed_box {
        click_front(tab, 1.5, 1.5)
        tab.click("Break off: 4 joints, $8")
        pick_up(tab, "1×1×1")
        tab.click("Pack it")
      }

      click_front(tab, 2.5, 1.0)
      tab.click(css(".plot .caption button"))
      pick_up(tab, "1×1×2")
      for key in ["right", "shift+up"] { tab.press(key) }
      choices.push(css(".bench [aria-pressed=true]"))
    }
    :delivered => deliver(tab)
  }

  picture = if occasion == :delivered { "new-plot" } else { "box" }
  wait(2s)
  before = (tab.screen(), glimpse(tab, picture))
  for choice in choices {
    tab.click(choice)
    wait(2s)
    expect (tab.screen(), glimpse(tab, picture)) == before
  }
}

test "the page fits a phone and a tablet, from the first cut to the bill" {
  tab = open_tab("/")
  pack_in_three_crates(tab)
  tab.resize(each(360, 820), 800)
  for next in ["Mail it", "Skip to the bill", "Repack for less"] {
    tab.click(next)
    expect not tab.overflows_horizontally(css("html"))
  }
}

test "clicking about at random breaks nothing" {
  set_time_limit(120s)
  tab = open_tab("/")
  tab.set_frame_rate(4)
  pack_in_three_crates(tab)
  tab.run_random_steps(80)
  expect tab.is_visible("Mail Me a House")
}

test "the button for mailing is in sight on a small laptop" {
  tab = open_tab("/")
  tab.resize(1366, 640)
  pack_in_three_crates(tab)
  mail_and_repack(tab)
  (button, receipt) = (tab.bounding_box("Mail it"), tab.bounding_box(css(".receipt")))
  expect button.y + button.height < receipt.y + receipt.height
}
