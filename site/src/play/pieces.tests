import ../rules/blueprint
import ../rules/catalog { Job }
import ../rules/plan_note { Moves, played }
import ../search/saw

fn words(drawing: Str, ids: [Int]) -> List<Text> {
  pieces_of(Plan(blueprint.read(drawing, 1)), ids).map(piece => piece.words)
}

test "a piece's box is the cheapest that takes both its size and its weight" {
  expect words("aaabbbb", [0]) == ["3×1×1, 6 kg, packet", "4×1×1, 8 kg, flat"]
  expect words("aaaaaabbbbbbbb", [0]) == ["6×1×1, 12 kg, long", "8×1×1, 16 kg, fits no box"]
  expect words("sssa\nsssa", [0]) == ["3×2×1, 18 kg, flat", "1×2×1, 4 kg, packet"]
}

test "a cut that breaks nothing makes no pieces" {
  expect words("aab", [0, 1]).is_empty() and words("aab", []).is_empty()
}

test "past six pieces, those that read alike are counted together" {
  expect words("ababab", [1, 3, 5]).size == 6
  expect words("abababaa", [1, 3, 5]) == ["6 of 1×1×1, 2 kg, packet", "2×1×1, 4 kg, packet"]
}

test "the pieces weigh what the chunk that's cut did" (job: Job, moves: Moves) {
  plan = played(job, moves)
  for chunk in plan.loose {
    for cut in saw.cuts_of(chunk) { expect pieces_of(plan, cut).sum(kilos_in) == chunk.kilos() }
  }
}

// Reads words such as "2 of 1×1×1, 3 kg, packet".
fn kilos_in(piece: Piece) -> Int {
  numbers = piece.words.words().list().filter_map(word => word.to_int())
  if numbers is [count, kilos] { count * kilos } else { numbers[0] }
}
