import ../drawing/camera { Camera, Orbit }
import ../drawing/mesh { mesh_of }
import ../drawing/vector { Vector, vector }
import ../rules/blueprint { little_wall }
import ../rules/bill { bill_for }
import ../rules/catalog { Job }
import ../rules/plan_note { Moves, played }

// Aims at a place on the front of the wall.
fn aim(tool: Tool, plan: Plan, x: F64, z: F64) -> Aim? {
  camera = Camera(Orbit {}, Vector {}, 50.0)
  facets = facet.facets_of(plan.loose.flat_map(chunk => mesh_of(plan.house, chunk)), camera)
  aim_at(tool, plan, facets, camera.project(vector(x, 0.0, z)))
}

test "the saw follows the nearest mortar round the brick that's pointed at" {
  plan = Plan(little_wall())
  expect aim(:saw, plan, 1.9, 0.4) == :cut([0, 2])
  expect aim(:saw, plan, 2.1, 0.4) == :cut([1, 4])
  expect aim(:saw, plan, 2.2, 1.1) == :cut([2, 3, 4])
  expect aim(:saw, plan, -1.0, 0.5) is none
  expect Aim.cut([1, 4]).describe(plan) == "Saw off 2 bricks: 3 joints, $9"
}

test "the chisel finds the nearest brick, and not one behind it" {
  plan = Plan(blueprint.read("bbb\naaa", 1))
  expect aim(:chisel, plan, 2.5, 0.9) == :chalk(0)
}

test "the chisel names a brick's material and its weight" {
  expect Aim.chalk(1).describe(Plan(blueprint.read("ass", 1))) == "This stone weighs 6 kg"
}

test "only a crack between two loose chunks can be rejoined" {
  var plan = Plan(little_wall())
  expect aim(:rejoin, plan, 2.1, 0.4) is none and all_aims(:rejoin, plan).is_empty()
  plan.break_off([1, 4])
  expect aim(:rejoin, plan, 2.1, 0.4) == :rejoin(0, 1)
  expect all_aims(:rejoin, plan) == [:rejoin(0, 1)]
  expect Aim.rejoin(0, 1).describe(plan) == "Rejoin these chunks: 3 joints, $9 back"
}

// The figures in words such as "Saw off 2 bricks: 3 joints, $9".
fn joints_and_dollars(words: Str) -> List<Int> {
  (_, price) = words.cut(':')
  (price else "").replace("$", "").words().list().filter_map(word => word.to_int())
}

test "each cut and rejoining moves the bill by the figures that it shows" (job: Job, moves: Moves) {
  plan = played(job, moves)
  before = bill_for(plan)
  for choice in all_aims(:saw, plan) + all_aims(:rejoin, plan) {
    var next = copy plan
    var sign = 1
    match choice {
      :cut(ids) => next.break_off(ids)
      :rejoin(a, b) => {
        next.rejoin([a, b])
        sign = -1
      }
      else => panic("that's another tool's aim")
    }

    after = bill_for(next)
    moved = [
      sign * (after.broken_joints - before.broken_joints),
      sign * (after.total - before.total),
    ]
    expect moved[0] > 0 and joints_and_dollars(choice.describe(plan)) == moved
  }
}
