import ../search/postmaster
import ../search/rivals { rival_for }

test "a best score that was forged in too small a box doesn't count" {
  var forged = note_of(rival_for(:cottage).plan)
  for edit box in forged.boxes { box.size = :packet }
  var notes = Notes {}
  notes.best["cottage"] = forged
  expect notes.best_for(:cottage) is none
}

test "the cheapest packing is kept, whichever order they're mailed in" {
  (dear, cheap) = (postmaster.pack(Job.cottage.house(), 0), rival_for(:cottage))
  var notes = Notes {}
  notes.record(:cottage, dear)
  expect notes.best_for(:cottage) == dear
  notes.record(:cottage, cheap)
  notes.record(:cottage, dear)
  expect notes.best_for(:cottage) == cheap and notes.best_for(:bakery) is none
}

test "work would be lost unless it's the untouched house or the best packing itself" {
  (best, other) = (rival_for(:cottage), postmaster.pack(Job.cottage.house(), 0))
  var work = Plan(Job.cottage.house())
  expect not would_be_lost(work, none) and not would_be_lost(work, best)
  work.break_off([0])
  expect would_be_lost(work, none) and would_be_lost(work, best)
  work.rejoin([0, 1])
  expect not would_be_lost(work, none)
  expect would_be_lost(best.plan, none) and would_be_lost(other.plan, best)
  expect not would_be_lost(best.plan, best)
}
