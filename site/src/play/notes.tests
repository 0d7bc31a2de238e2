import ../search/postmaster
import ../search/rivals { rival_for }

test "a best score that was forged in too small a box doesn't count" {
  var forged = note_of(rival_for(:cottage).plan)
  for edit box in forged.boxes { box.size = :packet }
  var notes = Notes {}
  notes.best["cottage"] = forged
  expect notes.best_for(:cottage) is none
}

test "the cheapest packing is kept, whichever order they're mailed in" {
  (dear, cheap) = (postmaster.pack(Job.cottage.house(), 0), rival_for(:cottage))
  var notes = Notes {}
  notes.record(:cottage, dear)
  expect notes.best_for(:cottage) == dear
  notes.record(:cottage, cheap)
  notes.record(:cottage, dear)
  expect notes.best_for(:cottage) == cheap and notes.best_for(:bakery) is none
}
