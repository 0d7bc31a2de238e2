// A quote written down as plain data. It's never trusted: its moves are made again, and have to
// come to its total.
import json { Json }
import ./parcel { BoxSize }
import ./plan { Plan }
import ./plan_note { PlanNote, note_of }
import ./quote { Move, Quote, after }
import ./space { Point }

// `from` is the work that he was asked about.
pub data QuoteNote is Json { from: PlanNote, moves: List<Move>, total: Int }

pub fn QuoteNote.of(quote: Quote) -> QuoteNote {
  QuoteNote { from: note_of(quote.work), moves: quote.moves, total: quote.total() }
}

// The quote with the moves that are left, if this work is where some of his moves lead.
pub fn QuoteNote.for_work(self, work: Plan) -> Quote? {
  claim if result is some(quote) { identical(quote.work, work) and quote.total() == @total }

  var stage = @from.restore(copy work.house), made = 0
  while not lies_alike(stage, work) {
    stage = after(stage, try @moves.get(made))
    made += 1
  }

  quote = try Quote.of(work, @moves[made..])
  if quote.total() == @total { quote } else { none }
}

// A chunk that's packed by hand may be turned another way than his, and still fill the same cells.
fn lies_alike(a: Plan, b: Plan) -> Bool { a.loose == b.loose and layout(a) == layout(b) }

fn layout(plan: Plan) -> List<(BoxSize, List<(List<Int>, Set<Point>)>)> {
  plan.parcels.map(
    parcel => (
      parcel.size,
      parcel.items.map(
        item => (item.chunk.ids(), Set.of(item.blocks().flat_map(it => it.cells())))
      ),
    )
  )
}
