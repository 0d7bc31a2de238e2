test "from the front, x runs to the right and z runs up" {
  camera = Camera(Orbit { yaw: 0.0, pitch: 0.0 }, vector(1.0, 1.0, 1.0), 10.0)
  expect camera.project(vector(3.0, 7.0, 2.0)) == spot(20.0, -10.0)
  expect camera.faces(vector(0.0, -1.0, 0.0)) and not camera.faces(vector(0.0, 1.0, 0.0))
}

test "a place is found again from where it's seen" (dx: i16, dy: i16) {
  var orbit = Orbit {}
  orbit.drag(F64(dx), F64(dy))
  camera = Camera(orbit, vector(2.0, 1.0, 3.0), 40.0)
  place = vector(4.0, -1.0, 1.5)
  expect (camera.place_at(camera.project(place), 1.5) - place).length() < 0.000001
}

test "a drag downward looks from higher up, but never from under the lawn or upside down" {
  heights = [-9000.0, -25.0, 0.0, 25.0, 9000.0].map(dy => {
    var orbit = Orbit {}
    orbit.drag(0.0, dy)
    camera = Camera(orbit, Vector {}, 10.0)
    expect camera.faces(up) and camera.project(up).y < 0.0
    camera.outward.z
  })

  for i in 1..heights.size { expect heights[i - 1] < heights[i] }
}
