import ./blueprint { little_wall }
import ./plan { put }
import ./shipment { Shipment }
import ./space { origin, point }

fn figures(plan: Plan) -> (Int, Int, Int, Int) {
  bill = bill_for(plan)
  (bill.postage, bill.broken_joints, bill.mortar, bill.total)
}

expect figures(Plan(little_wall())) == (0, 0, 0, 0)

test "the bill follows each cut and each box" {
  var plan = Plan(little_wall())

  // This breaks the joints 0-1, 1-3 and 3-4, at $3 each.
  plan.break_off([1, 4])
  expect figures(plan) == (0, 3, 9, 9)
  expect put(edit plan, 1, :new_box(:packet), origin)
  expect figures(plan) == (9, 3, 9, 18)
  expect Shipment.of(plan) is none
  expect put(edit plan, 0, :new_box(:long), origin)
  expect figures(plan) == (26, 3, 9, 35)
  expect Shipment.of(plan)?.bill().total == 35
}

test "a joint stays broken when its bricks lie side by side in one box" {
  var plan = Plan(little_wall())
  plan.break_off([1, 4])
  expect put(edit plan, 0, :new_box(:long), origin)
  expect put(edit plan, 1, :parcel(0), point(2, 0, 0))
  expect figures(plan) == (17, 3, 9, 26)
}

test "a cut that's taken back costs nothing" {
  var plan = Plan(little_wall())
  plan.break_off([1, 4])
  plan.rejoin([0, 1])
  expect figures(plan) == (0, 0, 0, 0)
}
