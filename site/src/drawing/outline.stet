// Convex polygons in a picture.
import ./vector { Spot }

// It's above zero if the spot is on the right of someone who walks from `from` to `to`.
fn rightness(spot: Spot, from: Spot, to: Spot) -> F64 {
  (along, offset) = (to - from, spot - from)
  along.x * offset.y - along.y * offset.x
}

pub fn clockwise(corners: [Spot]) -> List<Spot> {
  if rightness(corners[2], corners[0], corners[1]) > 0.0 { corners } else { corners.reversed() }
}

// What's left of an outline around a clockwise `cover`, in convex parts.
pub fn uncovered(outline: [Spot], cover: [Spot]) -> List<List<Spot>> {
  var parts = List<List<Spot>>(), rest: List<Spot> = outline
  for i, from in cover {
    to = cover[(i + 1) % cover.size]
    parts.push(right_part(rest, to, from))
    rest = right_part(rest, from, to)
    if rest.is_empty() { return [outline] }
  }

  parts.filter(part => not part.is_empty())
}

fn right_part(outline: [Spot], from: Spot, to: Spot) -> List<Spot> {
  var part = List<Spot>()
  for i, corner in outline {
    next = outline[(i + 1) % outline.size]
    (here, there) = (rightness(corner, from, to), rightness(next, from, to))
    if here > 0.0 { part.push(corner) }
    if (here > 0.0) != (there > 0.0) {
      part.push(corner + (next - corner) * (here / (here - there)))
    }
  }

  part
}
