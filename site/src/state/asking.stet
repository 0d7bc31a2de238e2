// Asking the postmaster how he'd finish the work, and following his moves.
import ../rules/catalog { Job }
import ../rules/plan { Plan }
import ../search/finishing { Thinking }
import ./cutting
import ./game
import ./quotes
import ./saving

// On a slow device he stops short, so as to answer well within three seconds.
const longest_thought = 1.5s

// The work that he's thinking about. He goes on with it while another house is open.
var asked = Map<Job, Plan>()
pub live is_thinking = @asked.has(game.job)

pub action ask() {
  overlap if running

  if @is_thinking or game.plan.loose.is_empty() { return }
  (job, work, start) = (copy game.job, copy game.plan, Clock.monotonic())
  @asked[job] = work
  var thinking = Thinking(work, game.rival)
  loop {
    // The page draws, and hears the player, between one round and the next.
    await sleep(1ms)
    if @asked.get(job) != work { return }
    if thinking.is_done() or Clock.monotonic() - start > longest_thought { break }
    thinking.go_on()
  }

  _ = @asked.swap_remove(job)
  quotes.save_quote(job, thinking.quote())
}

live overtaken = @asked.keys().filter(job => saving.saved.plan_for(job) != @asked[job])

// This doesn't wait for his next round, since the change might have been undone by then.
task withdraw_questions {
  restart on @overtaken

  for job in copy @overtaken { _ = @asked.swap_remove(job) }
}

pub fn show_move() {
  quote = copy quotes.quote else return
  move = quote.moves.first() else return
  if not quotes.accept_help(quote) { return }
  game.work(it => it.show(move))
  cutting.look_away()
  Window.scroll_into_view(if move is :cut(_) { "house" } else { "box" })
}

pub fn make_move() {
  (some(quote), some(move)) = (copy quotes.quote, copy quotes.shown_move) else return
  if not quotes.accept_help(quote) { return }
  game.work(it => it.make(move))
  show_move()
}

pub fn finish() {
  quote = copy quotes.quote else return
  if quote.moves.is_empty() or not quotes.accept_help(quote) { return }
  game.work(it => it.finish(quote))
}
