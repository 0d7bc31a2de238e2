import ./blueprint { little_wall }

fn ids_of(chunks: [Chunk]) -> List<List<Int>> {
  chunks.map(chunk => chunk.bricks.map(brick => Int(brick.id)).sorted())
}

fn chunks_from(ids: [Int]) -> List<Chunk> { chunks_of(ids.map(id => little_wall().bricks[id])) }

expect ids_of(chunks_from([0, 1, 2, 3, 4])) == [[0, 1, 2, 3, 4]]
expect chunks_from([]).is_empty()

test "bricks that only meet at an edge are separate chunks" {
  expect ids_of(chunks_of(blueprint.read("a. .a", 1).bricks)) == [[0], [1]]
}

test "a brick that comes last can still join two others" {
  expect ids_of(chunks_from([2, 4])) == [[2], [4]]
  expect ids_of(chunks_from([2, 4, 3])) == [[2, 3, 4]]
}

test "bricks that touch are never put in different chunks" (is_kept: [Bool; 12]) {
  wall = blueprint.read("aabbcc abbaab bbccaa aabb..", 1)
  chunks = chunks_of(wall.bricks.filter(brick => is_kept[brick.id]))
  for joint in wall.joints {
    if is_kept[joint.first] and is_kept[joint.second] {
      expect chunks.any(chunk => chunk.has(joint.first) and chunk.has(joint.second))
    }
  }
}

test "a chunk has the weight and the bounds of its bricks" {
  chunk = chunks_from([1, 3])[0]
  expect chunk.kilos() == 8 and chunk.volume() == 4
  expect chunk.bounds() == Block { low: space.point(1, 0, 0), high: space.point(4, 1, 2) }
}
