import ../rules/bill { bill_for }
import ../rules/blueprint { little_wall }

test "an upright cut steps round the brick that lies across it" {
  wall = Plan(little_wall()).loose[0]
  bricks = little_wall().bricks
  expect cut_along(wall, bricks[0], :x, :high) == some([0, 2])
  expect cut_along(wall, bricks[1], :x, :low) == some([1, 4])
  expect cut_along(wall, bricks[3], :z, :low) == some([2, 3, 4])
  expect cut_along(wall, bricks[0], :x, :low) is none
}

test "each way to saw a wall is listed once" {
  expect cuts_of(Plan(little_wall()).loose[0]) == [[2, 3, 4], [4], [1, 4], [1, 3, 4], [2]]
}

test "a cut adds to the bill just the joints that were counted" (
  earlier: [Bool; 12],
  next: [Bool; 12],
) {
  var plan = Plan(blueprint.read("aabbcc abbaab bbccaa aabb..", 1))
  ids = plan.house.bricks.map(brick => Int(brick.id))
  plan.break_off(ids.filter(id => earlier[id]))
  cut = ids.filter(id => next[id])
  counted = bill_for(plan).broken_joints + joints_broken_by(plan, cut).size
  plan.break_off(cut)
  expect bill_for(plan).broken_joints == counted
}
