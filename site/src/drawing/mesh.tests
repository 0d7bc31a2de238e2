import ../rules/blueprint
import ../rules/plan { Plan }

fn front_borders(plan: Plan, brick: Int) -> List<Border> {
  faces = plan.loose.flat_map(chunk => mesh_of(plan.house, chunk))
  fronts = faces.filter(face => face.brick == brick and face.normal.y == -1.0)
  fronts.flat_map(face => face.edges.map(edge => edge.border))
}

test "only the outside of a chunk has faces" {
  plan = Plan(blueprint.read("aab", 1))
  expect mesh_of(plan.house, plan.loose[0]).size == 14
}

test "a brick is outlined, and its mortar turns to a crack when the joint breaks" {
  var plan = Plan(blueprint.read("aab", 1))
  expect front_borders(plan, 0).count(it => it == :air) == 5
  expect front_borders(plan, 0).count(it => it == :mortar(1, Side { axis: :x, end: :high })) == 1
  plan.break_off([1])
  expect front_borders(plan, 0).filter(border => border != :air) == [:crack(1)]
}

test "a crack between two rows of tiles is drawn along the top of the lower row" {
  var plan = Plan(blueprint.read("r q\nr .", 1))
  plan.break_off([1])
  slopes =
    mesh_of(plan.house, plan.loose[0]).filter(face => face.normal.y < 0.0 and face.normal.z > 0.0)
  expect slopes.map(face => face.edges.count(edge => edge.border == :crack(1))) == [1]
}
