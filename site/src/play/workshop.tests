import ../rules/blueprint { little_wall }
import ../rules/plan { loose_ids }

test "the chisel breaks off the bricks that are still marked" {
  var shop = Workshop(Plan(little_wall()))
  for id in [4, 0, 1, 0] { shop.toggle_mark(id) }
  shop.cut_marked()
  expect loose_ids(shop.plan) == [[0, 2, 3], [1, 4]] and shop.marked.is_empty()
}

test "a cut that changes nothing isn't a step to undo" {
  var shop = Workshop(Plan(little_wall()))
  shop.cut([0, 1, 2, 3, 4])
  shop.start_over()
  expect not shop.can_undo()
}

test "starting over can be undone and redone" {
  var shop = Workshop(Plan(little_wall()))
  shop.cut([4])
  shop.start_over()
  shop.undo()
  expect loose_ids(shop.plan) == [[0, 1, 2, 3], [4]]
  shop.redo()
  expect loose_ids(shop.plan) == [[0, 1, 2, 3, 4]]
}
