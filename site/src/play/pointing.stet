// How the player is picking something out of a picture. What that is gets worked out afresh from
// this, so it can't outlive the chunk that it was about.
import ../drawing/vector { Spot }

// The pointer picks a thing by where it is, and the keys by its place in a list. Only the plot uses
// `just_clicked`, and `shelved`, which has the id of a chunk on its shelf.
pub type Pointing = nowhere | at(Spot) | nth(Int) | just_clicked(Spot) | shelved(Int)

// Goes round a list of `count` things. The first step is to its first or, backward, to its last.
pub fn Pointing.step(edit self, by: Int, count: Int) {
  if count == 0 { return }
  from = if self is :nth(n) { n } else if by > 0 { -1 } else { 0 }
  self = :nth((from + by).floor_mod(count))
}
