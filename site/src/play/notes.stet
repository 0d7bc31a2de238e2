// What the browser keeps between visits.
import json { Json }
import ../rules/bill { bill_for, is_whole }
import ../rules/catalog { Job }
import ../rules/plan { Plan }
import ../rules/plan_note { PlanNote, note_of }
import ../rules/quote { Quote }
import ../rules/quote_note { QuoteNote }
import ../rules/shipment { Shipment }
import ./attempts { Attempts, Work }
import ./entry { Entry }

// The maps go by the job's name. `best` has the cheapest packing that was ever mailed.
pub data Notes {
  job: Job = :cottage,
  // This is written before the work, so a save that's cut short never has work without its mark.
  attempts: Map<Text, Attempts> = Map(),
  under_way: Map<Text, PlanNote> = Map(),
  best: Map<Text, PlanNote> = Map(),
  // The entries that couldn't be read, until the player has dismissed the notice of them.
  lost: List<Entry> = [],
  quotes: Map<Text, QuoteNote> = Map(),
}

pub Notes is Json { is_saved = true }

pub fn Notes.plan_for(self, job: Job) -> Plan {
  claim result.house == Frozen.of(job.house())

  if @under_way.get(job.name) is some(note) { note.restore(job.house()) } else { Plan(job.house()) }
}

// It's none until the house has been worked on. Work from before there were marks is attempt 0.
pub fn Notes.attempts_at(self, job: Job) -> Attempts? {
  if @attempts.get(job.name) is some(attempts) { return attempts }
  if @under_way.has(job.name) { Attempts(0) } else { none }
}

// The first tab to work on a house gives its first attempt a number.
pub fn Notes.has_work(self, job: Job, work: Work) -> Bool {
  @plan_for(job) == work.plan and (@attempts_at(job)?.current else work.attempt) == work.attempt
}

pub fn Notes.is_helped(self, job: Job, attempt: Int) -> Bool {
  @attempts_at(job) is some(attempts) and attempts.marks.is_helped(attempt)
}

pub fn Notes.quote_for(self, job: Job, plan: Plan) -> Quote? {
  claim if result is some(quote) { identical(quote.work, plan) }

  (try @quotes.get(job.name)).for_work(plan)
}

// Returns false if the work has changed since he was asked. A quote that stands is never raised.
pub fn Notes.save_quote(edit self, job: Job, quote: Quote) -> Bool {
  claim result == ((old self).plan_for(job) == quote.work)
  claim if not result { identical(self, old self) }

  // A quote changes no work, no mark and no best.
  claim identical(self, Notes { ..old self, quotes: @quotes })

  if @plan_for(job) != quote.work { return false }
  if @quote_for(job, quote.work) is some(standing) and standing.total() <= quote.total() {
    return true
  }

  @quotes[job.name] = QuoteNote.of(quote)
  true
}

// Marks the attempt, before he shows or makes a move of this quote. Returns false if another tab
// has moved on from it.
pub fn Notes.accept_help(edit self, job: Job, attempt: Int, quote: Quote) -> Bool {
  claim result
    == ((old self).has_work(job, Work { plan: quote.work, attempt })
      and (old self).quote_for(job, quote.work) == quote)
  claim if result { @is_helped(job, attempt) } else { identical(self, old self) }

  // No other attempt's mark changes, and nor does any work, quote or best.
  claim if result { @attempts_at(job)?.current == attempt }
  claim every other: Int {
    other == attempt or @is_helped(job, other) == (old self).is_helped(job, other)
  }

  claim every other: Job {
    other == job or @attempts_at(other) == (old self).attempts_at(other)
  }

  claim identical(self, Notes { ..old self, attempts: @attempts })

  if not @has_work(job, Work { plan: quote.work, attempt }) { return false }
  if @quote_for(job, quote.work) != quote { return false }
  var attempts = @attempts_at(job) else Attempts(attempt)
  attempts.go_to(attempt, true)
  @attempts[job.name] = attempts
  true
}

// How the work came to change. Only Undo and Redo may go back through the postmaster's moves.
pub type Cause = move | undo_or_redo

fn Notes.quote_outlasts(self, job: Job, before: Work, after: Work, cause: Cause) -> Bool {
  if after.plan == before.plan { return true }
  if after.attempt != before.attempt { return false }
  earlier = @quote_for(job, before.plan) else return false
  later = @quote_for(job, after.plan) else return false
  cause == :undo_or_redo or later.moves.size < earlier.moves.size
}

// Saves a move from `before` to `after`. Returns false if another tab has moved on from `before`.
// `is_helped` is the mark that the tab has for `after`, which the save may have lost.
pub fn Notes.save_move(
  edit self,
  job: Job,
  before: Work,
  after: Work,
  cause: Cause,
  is_helped: Bool,
) -> Bool {
  // Nobody saves over work that they haven't seen.
  claim result == (old self).has_work(job, before)
  claim if result {
    @under_way.get(job.name) == note_of(after.plan)
  } else {
    identical(self, old self)
  }

  // What was saved is what the player comes back to.
  claim if result {
    @plan_for(job) == after.plan and @attempts_at(job)?.current == after.attempt
  }

  // No other house's work changes, and nor does any best.
  claim every other: Job {
    other == job or @under_way.get(other.name) == (old @under_way).get(other.name)
  }

  claim identical(self, Notes {
    ..old self,
    under_way: @under_way,
    attempts: @attempts,
    quotes: @quotes,
  })

  // A quote is never replaced, and is only left in the save if it's still true. Other houses keep
  // theirs.
  claim every other: Job {
    @quotes.get(other.name) == (old @quotes).get(other.name)
      or (other == job and not @quotes.has(job.name))
  }

  claim if result and after.plan != before.plan and @quotes.has(job.name) {
    @quote_for(job, after.plan) is not none
  }

  // The work is saved with its mark. No mark is lost, and no other is gained.
  claim every attempt: Int {
    @is_helped(job, attempt)
      == ((old self).is_helped(job, attempt) or (result and is_helped and attempt == after.attempt))
  }

  claim every other: Job {
    other == job or @attempts_at(other) == (old self).attempts_at(other)
  }

  if not @has_work(job, before) { return false }
  var attempts = @attempts_at(job) else Attempts(before.attempt)
  attempts.go_to(after.attempt, is_helped)
  @attempts[job.name] = attempts
  if not @quote_outlasts(job, before, after, cause) { _ = @quotes.swap_remove(job.name) }
  @under_way[job.name] = checked_note(job, after.plan)
  true
}

pub fn Notes.best_for(self, job: Job) -> Shipment? {
  claim if result is some(best) { best.plan.house == Frozen.of(job.house()) }

  // It's what was saved for this house, and is ignored only if that leaves a chunk behind.
  claim match @best.get(job.name) {
    none => result is none
    some(note) => match result {
      some(best) => best.plan == note.restore(job.house())
      none => not note.restore(job.house()).loose.is_empty()
    }
  }

  Shipment.of((try @best.get(job.name)).restore(job.house()))
}

// Takes note of a mailing, unless the tab or the save has its attempt as helped. Returns whether
// either has.
pub fn Notes.mail(edit self, job: Job, attempt: Int, is_helped: Bool, mailed: Shipment) -> Bool {
  claim result == (is_helped or (old self).is_helped(job, attempt))
  claim if result {
    identical(self, old self)
  } else {
    @best_for(job) is some(now) and now.bill().total <= mailed.bill().total
  }

  if is_helped or @is_helped(job, attempt) { return true }
  @record(job, mailed)
  false
}

pub fn Notes.record(edit self, job: Job, mailed: Shipment) {
  // It takes the place of a dearer best, and never of one that's as cheap.
  claim match (old self).best_for(job) {
    some(best) if best.bill().total <= mailed.bill().total => identical(self, old self)
    else => @best.get(job.name) == note_of(mailed.plan)
  }

  // Nobody's best is lost or gets dearer, and none is dearer than what they've just mailed.
  claim @best_for(job) is some(now) and now.bill().total <= mailed.bill().total
  claim if (old self).best_for(job) is some(earlier) {
    @best_for(job) is some(now) and now.bill().total <= earlier.bill().total
  }

  // No other house's best changes, and nor does any work that's under way.
  claim every other: Job {
    other == job or @best.get(other.name) == (old @best).get(other.name)
  }

  claim identical(self, Notes { ..old self, best: @best })

  if @best_for(job) is some(best) and best.bill().total <= mailed.bill().total { return }
  @best[job.name] = checked_note(job, mailed.plan)
}

// Whether the player couldn't get this work back at one click, if something else took its place.
pub fn would_be_lost(work: Plan, best: Shipment?) -> Bool {
  spec is_untouched = work.parcels.is_empty()
    and every joint in work.house.joints { is_whole(work, joint) }
  claim result == not (is_untouched or (best is some(it) and it.plan == work))

  (not work.parcels.is_empty() or bill_for(work).broken_joints > 0) and best?.plan != work
}

// Each note is read back before it takes the place of another.
fn checked_note(job: Job, plan: Plan) -> PlanNote {
  claim result == note_of(plan) and result.restore(job.house()) == plan

  note = note_of(plan)
  if note.restore(job.house()) != plan { panic("a packing doesn't read back as it was saved") }
  note
}
