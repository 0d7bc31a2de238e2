test "each box is in the picture from every side" (size: BoxSize, dx: i16, dy: i16) {
  var orbit = first_orbit
  orbit.drag(F64(dx), F64(dy))
  camera = camera_for(size, none, orbit)
  for cell in size.room().cells() {
    seen = camera.project(Vector.of(cell) + Vector { x: 0.5, y: 0.5, z: 0.5 })
    expect max(seen.x.abs(), seen.y.abs()) < picture_size / 2.0
  }
}

test "an empty box has a floor, and two far walls with flaps, and nothing else that hides its inside" {
  shapes = picture(:crate, camera_for(:crate, none, first_orbit), [], [])
  expect shapes.count(shape => shape is :polygon(_, color) and color.alpha == 1.0) == 5
}
