import test_tabs { becomes_true, css, open_tab, wait }
import ../helpers {
  ask, bill, click_front, cut_roof, hold, open_packed, pick_up, start_over, trim_button,
}

shared type FakeSpeaker { heard: List<Noise> = [] }

FakeSpeaker is Speaker {
  fn play(edit self, noise: Noise) { @heard.push(noise) }
}

with test_tabs, Speaker = FakeSpeaker {}

// What has been played since the last time that this was asked.
fn heard() -> List<Noise> { replace(edit Speaker.heard, []) }

test "cuts crack, packings and landings thud and the end cheers, unless the sound is off" {
  set_time_limit(120s)
  tab = open_tab("/")
  tab.set_frame_rate(4)
  is_on = each(true, false)
  if not is_on { tab.click("Turn the sound off") }
  (crack, thud, cheer) = (just(:crack, is_on), just(:thud, is_on), just(:cheer, is_on))

  for (x, z) in [(1.0, 2.9), (1.9, 0.5)] {
    click_front(tab, x, z)
    expect heard() == crack
  }

  for weight in ["33 kg", "30 kg", "49 kg"] {
    hold(tab, weight, "New crate")
    expect heard().is_empty()
    tab.click("Pack it")
    expect heard() == thud
  }

  tab.click("Mail it")
  expect heard().is_empty()
  for total in ["$40", "$80", "$120"] {
    expect becomes_true(5s, () => bill(tab).last() == total) and heard() == thud
  }

  expect becomes_true(5s, () => tab.has_text(css(".receipt"), "mended")) and heard().is_empty()
  wait(10s)
  expect tab.is_visible("Repack for less") and heard() == cheer
}

fn just(noise: Noise, is_on: Bool) -> List<Noise> {
  if is_on { [noise] } else { [] }
}

test "starting over, undoing and redoing sound like any other move, and a question is silent" {
  tab = open_packed(:cottage)
  for next in ["Start over", "Keep my work"] { tab.click(next) }
  expect heard().is_empty()
  start_over(tab)
  for next in ["Undo", "Redo"] { tab.click(next) }
  expect heard() == [:thud, :crack, :thud]
}

test "the sound can be turned off and on in a delivery, and skipping to the bill cheers once" {
  tab = open_packed(:cottage)
  for next in ["Mail it", "Turn the sound off"] { tab.click(next) }
  wait(6s)
  tab.click("Turn the sound on")
  expect heard().is_empty()
  tab.click("Skip to the bill")
  wait(5s)
  expect heard() == [:cheer]
}

test "turning the sound off silences every tab, through a reload too" {
  (tab, other) = (open_packed(:cottage), open_tab("/"))
  tab.click("Turn the sound off")
  start_over(other)
  tab.reload()
  cut_roof(tab)
  expect bill(tab)[2] == "$22" and heard().is_empty()
}

test "the postmaster's cuts crack and his packings thud, but asking and showing are silent" {
  tab = open_tab("/")
  ask(tab)
  tab.click("Show a move")
  expect heard().is_empty()
  for next in ["Do it", "Do it", "Finish for me"] { tab.click(next) }
  expect heard() == [:crack, :thud, :crack]
}

test "a trim cracks once, and one that's disabled is silent" {
  tab = open_tab("/")
  pick_up(tab, "112 kg")
  tab.press("c")
  expect heard().is_empty()
  cut_roof(tab)
  hold(tab, "33 kg", "New flat")
  expect heard() == [:crack]
  tab.click(trim_button)
  wait(1s)
  expect heard() == [:crack]
}

test "the sound stays off once it's turned off" {
  tab = open_tab("/")
  tab.click("Turn the sound off")
  tab.reload()
  cut_roof(tab)
  expect tab.is_visible("Turn the sound on") and bill(tab) == ["$0", "$22", "$22"]
}
