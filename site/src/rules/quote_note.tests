import ../search/postmaster { audit }
import ./blueprint
import ./catalog { Job }
import ./plan { Destination }
import ./pose { at_corner }
import ./quote { first_quote }
import ./space { origin, point }
import ./turn { Turn }

test "a quote reads back at each of its stages, with the moves that are left" {
  quote = first_quote(each(Job.all))
  note = json.decode<QuoteNote>(json.encode(QuoteNote.of(quote)))
  var work = copy quote.work
  for made, move in quote.moves {
    expect note.for_work(work)?.moves == quote.moves[made..]
    work = after(work, move)
  }

  expect note.for_work(work)?.packing == quote.packing
}

test "a note is no quote for other work, for another house, or at another total" {
  quote = first_quote(:cottage)
  note = QuoteNote.of(quote)
  expect note.for_work(after(quote.work, :cut([0]))) is none
  expect note.for_work(Plan(Job.bakery.house())) is none
  expect QuoteNote { ..note, total: 128 }.for_work(quote.work) is none

  // Nor for the work as it was before he was asked.
  later = note.for_work(after(quote.work, quote.moves[0])) else panic("the quote has gone")
  expect QuoteNote.of(later).for_work(quote.work) is none
}

// Packs the only chunk of a house.
fn packing(work: Plan, size: BoxSize, turn: Turn, corner: Point) -> Move {
  :pack(0, Destination.new_box(size), at_corner(work.loose[0], turn, corner))
}

test "a chunk that's turned another way counts as his, if it fills the same cells of the same box" {
  work = Plan(blueprint.read("aa", 1))
  note = QuoteNote {
    from: note_of(work),
    moves: [packing(work, :packet, Turn {}, origin)],
    total: 9,
  }

  turned = after(work, packing(work, :packet, Turn { z: 2 }, origin))
  expect note.for_work(turned)?.packing.plan == turned
  for other in [
    packing(work, :packet, Turn { z: 1 }, origin),
    packing(work, :packet, Turn {}, point(1, 0, 0)),
    packing(work, :flat, Turn {}, origin),
  ] {
    expect after(work, other).loose.is_empty() and note.for_work(after(work, other)) is none
  }
}

test "whatever takes the place of one of its moves, a note is dropped or still true" (
  at: u8,
  move: Move,
) {
  quote = first_quote(:cottage)
  var note = QuoteNote.of(quote)
  note.moves[at % note.moves.size] = move
  found = note.for_work(quote.work)
  expect found is none or (found is some(it) and audit(it.packing) == 129)
}
