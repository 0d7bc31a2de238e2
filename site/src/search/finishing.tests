import ../rules/bill { bill_for, broken_joints_of }
import ../rules/catalog { Job }
import ../rules/parcel { BoxSize }
import ../rules/plan_note { Moves, played }
import ../rules/quote { after, first_quote }
import ./fitting { find_pose }
import ./postmaster { audit }
import ./rivals { rival_for }
import ./saw

pub fn quote_for(job: Job, work: Plan, rounds: Int = most_rounds) -> Quote {
  var thinking = Thinking(work, rival_for(job))
  for _ in 0..rounds {
    if not thinking.is_done() { thinking.go_on() }
  }

  thinking.quote()
}

// The cottage or another house, with each brick in the cheapest box that takes it.
pub fn brick_by_brick(job: Job) -> Plan {
  var plan = Plan(job.house())
  for brick in job.house().bricks { plan.break_off([brick.id]) }
  for chunk in copy plan.loose {
    expect try_packing(edit plan, chunk, :new_box(cheapest_box(chunk) else panic("it fits no box")))
  }

  plan
}

test "on an untouched house he quotes the score to beat" {
  job = each(Job.all)
  expect quote_for(job, Plan(job.house())).packing == rival_for(job)
}

// What the loose chunks would cost in a box each, found by trying them in every size.
fn in_own_boxes(work: Plan) -> Int? {
  var total = bill_for(work).total
  for chunk in work.loose {
    sizes = BoxSize.all.filter(size => find_pose(Parcel(size), chunk) is not none)
    total += try sizes.map(size => size.postage).min()
  }

  total
}

test "a quote is legal, takes nothing back, and is no dearer than a box each" (
  job: Job,
  moves: Moves,
) {
  set_time_limit(120s)
  work = played(job, moves)
  quote = quote_for(job, work, rounds: moves.size)
  done = quote.packing.plan
  expect audit(quote.packing) == quote.total()
  expect broken_joints_of(work).all(joint => broken_joints_of(done).has(joint))
  for index, parcel in work.parcels {
    expect done.parcels[index].size == parcel.size
    expect done.parcels[index].items[..parcel.items.size] == parcel.items
  }

  if in_own_boxes(work) is some(most) { expect quote.total() <= most }
}

test "a last chunk that fits one of the boxes costs nothing more, and is one move" {
  job = each(Job.all)
  packing = postmaster.pack(job.house(), 0, seed: each(0..3))
  for parcel in packing.plan.parcels {
    for item in parcel.items {
      var work = copy packing.plan
      work.unpack(item.chunk.id())
      quote = quote_for(job, work, rounds: 2)
      expect quote.total() <= packing.bill().total
      if parcel.items.size > 1 {
        expect quote.total() == bill_for(work).total and quote.moves.size == 1
      }
    }
  }
}

test "part of the way through his own packing, he's no dearer than the score to beat" {
  job = each(Job.all)
  var work = Plan(job.house())
  for move in first_quote(job).moves {
    expect quote_for(job, work, rounds: 0).total() <= rival_for(job).bill().total
    work = after(work, move)
  }

  for index in 0..work.parcels.size {
    var emptied = copy work
    emptied.unpack_parcel(index)
    expect quote_for(job, emptied, rounds: 0).total() <= rival_for(job).bill().total
  }
}

test "more thought finds a cheaper finish" {
  var work = Plan(Job.chapel.house())
  work.break_off(saw.cuts_of(work.loose[0])[8])
  expect quote_for(:chapel, work).total() < quote_for(:chapel, work, rounds: 0).total()
}
