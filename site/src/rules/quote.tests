import ../search/rivals { rival_for }
import ./catalog { Job }

// The postmaster's own packing, as a quote for the untouched house.
pub fn first_quote(job: Job) -> Quote {
  work = Plan(job.house())
  Quote.of(work, moves_toward(rival_for(job), work)) else panic("his moves don't finish the house")
}

test "the moves toward a packing end at that very packing, wherever they're taken up" {
  job = each(Job.all)
  quote = first_quote(job)
  expect quote.packing == rival_for(job)

  var work = copy quote.work
  for made, move in quote.moves {
    expect moves_toward(quote.packing, work) == quote.moves[made..]
    work = after(work, move)
  }

  expect work == rival_for(job).plan and Quote.of(work, []) is not none
}

test "moves that skip a step, repeat one or stop short make no quote" {
  quote = first_quote(:cottage)
  for at in 0..quote.moves.size {
    expect Quote.of(quote.work, quote.moves[..at] + quote.moves[at + 1..]) is none
    expect Quote.of(quote.work, quote.moves[..=at] + quote.moves[at..]) is none
  }
}
