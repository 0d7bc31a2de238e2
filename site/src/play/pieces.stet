// What a cut would cost and leave, in words.
import ../rules/chunk { Chunk }
import ../rules/plan { Plan }
import ../rules/space { Point }
import ../search/fitting { cheapest_box }

// A longer list would hide the house, so its pieces that read alike are counted together.
const most_listed_singly = 6

pub data Piece { words: Text, fits_a_box: Bool }

pub fn joints_and_price(joints: Int, price: Int) -> Text {
  "{joints.with_noun("joint", "joints")}, ${price}"
}

pub fn measures(size: Point) -> Text { "{size.x}×{size.y}×{size.z}" }

pub fn size_and_weight(chunk: Chunk) -> Text {
  "{measures(chunk.bounds().size())}, {chunk.kilos()} kg"
}

// The new chunks that breaking these bricks off would make, on both sides of the cut.
pub fn pieces_of(plan: Plan, ids: [Int]) -> List<Piece> {
  var after = copy plan
  after.break_off(ids)
  pieces = after.loose.filter(chunk => not plan.loose.has(chunk)).map(piece_for)
  if pieces.size <= most_listed_singly { pieces } else { counted(pieces) }
}

fn piece_for(chunk: Chunk) -> Piece {
  box = cheapest_box(chunk)
  Piece {
    words: "{size_and_weight(chunk)}, {box?.name else "fits no box"}",
    fits_a_box: box is not none,
  }
}

fn counted(pieces: [Piece]) -> List<Piece> {
  var counts = Map<Piece, Int>()
  for piece in pieces { counts.get_or_insert(piece, 0) += 1 }
  counts.map((piece, count) => if count == 1 {
    piece
  } else {
    Piece { ..piece, words: "{count} of {piece.words}" }
  })
}
