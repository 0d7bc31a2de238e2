import ./blueprint { little_wall }
import ./pose
import ./space { Point, origin, point }
import ./turn { Turn }

pub fn loose_ids(plan: Plan) -> List<List<Int>> {
  plan.loose.map(chunk => chunk.bricks.map(brick => Int(brick.id)).sorted())
}

// Packs the chunk that has brick `id` the same way up as it stood.
pub fn put(edit plan: Plan, id: Int, destination: Destination, corner: Point) -> Bool {
  chunk = plan.loose_chunk_with(id) else return false
  plan.pack(id, destination, pose.at_corner(chunk, Turn {}, corner))
}

test "breaking bricks off can leave more than two chunks" {
  var plan = Plan(little_wall())
  expect loose_ids(plan) == [[0, 1, 2, 3, 4]]
  plan.break_off([0, 3])
  expect loose_ids(plan) == [[0, 3], [1, 4], [2]]
}

test "only chunks that touch can be rejoined" {
  var plan = Plan(little_wall())
  plan.break_off([0, 3])
  plan.rejoin([2, 4])
  expect loose_ids(plan) == [[0, 3], [1, 4], [2]]
  plan.rejoin([2, 3])
  expect loose_ids(plan) == [[0, 2, 3], [1, 4]]
}

test "a chunk is packed once, and only where it fits" {
  var plan = Plan(little_wall())
  expect not put(edit plan, 0, :new_box(:packet), origin)
  expect not put(edit plan, 0, :parcel(0), origin)
  expect plan.parcels.is_empty()
  expect put(edit plan, 0, :new_box(:long), origin)
  expect not plan.pack(0, :new_box(:long), Pose {})
  expect plan.loose.is_empty() and plan.parcels.size == 1
}

test "a packed chunk can't be broken or rejoined" {
  var plan = Plan(little_wall())
  plan.break_off([1, 4])
  expect put(edit plan, 1, :new_box(:packet), origin)
  plan.break_off([4])
  plan.rejoin([0, 1])
  expect loose_ids(plan) == [[0, 2, 3]] and plan.packed().size == 1
}

test "a box goes when its last chunk is taken out" {
  var plan = Plan(little_wall())
  plan.break_off([1, 4])
  expect put(edit plan, 1, :new_box(:long), origin)
  expect put(edit plan, 0, :parcel(0), point(3, 0, 0))
  var emptied = copy plan
  emptied.unpack_parcel(0)
  plan.unpack(4)
  expect loose_ids(plan) == [[1, 4]] and plan.parcels.size == 1
  plan.unpack(2)
  expect loose_ids(plan) == [[0, 2, 3], [1, 4]] and plan.parcels.is_empty()
  expect plan == emptied
}

// The whole wall, standing in a box as it did on the plot.
fn whole_wall() -> Packed {
  Packed { chunk: Plan(little_wall()).loose[0], pose: Pose {} }
}

test "a trim packs each chunk that the rest falls into, in one box" {
  var plan = Plan(little_wall())
  expect plan.trim(whole_wall(), [0, 3], :new_box(:long))
  expect loose_ids(plan) == [[0, 3]] and plan.parcels.size == 1
  expect plan.packed().map(item => (item.chunk.ids(), item.pose))
    == [([1, 4], Pose {}), ([2], Pose {})]
}

test "a trim that's refused breaks nothing" {
  var plan = Plan(little_wall())
  expect not plan.trim(whole_wall(), [0, 1, 2, 3, 4], :new_box(:long))
  expect not plan.trim(whole_wall(), [0, 3], :parcel(0))

  // The first chunk of the rest fits a packet, but the second sticks out.
  expect not plan.trim(whole_wall(), [1, 3], :new_box(:packet))
  expect plan == Plan(little_wall())
  plan.break_off([4])
  expect not plan.trim(whole_wall(), [0, 3], :new_box(:long))
}
