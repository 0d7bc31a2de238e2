import ../rules/catalog { Job }
import ../rules/space { Point, point }

fn glows(cell: Point, orbit: Orbit) -> Bool {
  house = Job.cottage.house()
  camera = camera_for(house, orbit)
  facets = facets_of(mesh_of(house, chunks_of(house.bricks)[0]), camera)
  ids = house.bricks.filter(brick => brick.block.has(cell)).map(brick => Int(brick.id))
  not glow(house, camera, facets, ids).is_empty()
}

test "a shown cut glows through the house just while it's on the far side" {
  (door, back_wall) = (point(2, 0, 0), point(1, 3, 0))
  behind = Orbit { yaw: 3.7 }
  expect glows(back_wall, Orbit {}) and not glows(door, Orbit {})
  expect glows(door, behind) and not glows(back_wall, behind)
}
