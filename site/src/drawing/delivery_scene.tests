import ../rules/catalog { Job }
import ../search/rivals { rival_for }

fn outlines(facets: [Facet]) -> List<Text> {
  facets
    .map(facet => "{facet.brick} {facet.areas[0].0.map(it => "{it.x} {it.y}").join(" ")}")
    .sorted()
}

test "a delivery starts with an empty plot, and ends with every chunk back where it stood" {
  shipment = rival_for(each(Job.all))
  scene = Scene(Delivery(shipment))
  camera = camera_for(shipment.plan.house, first_orbit)
  stood = shipment.plan.packed()
    .flat_map(item => facets_of(mesh_of(shipment.plan.house, item.chunk), camera))
  first = scene.frame(camera, scene.delivery.progress(0.0))
  expect first.plot.is_empty() and outlines(first.missing) == outlines(stood)
  last = scene.frame(camera, scene.delivery.progress(scene.delivery.seconds()))
  expect outlines(last.plot) == outlines(stood) and last.missing.is_empty() and last.box.is_empty()
}

test "each chunk stays in its box until that's open, and has landed before the box goes" {
  count = each(1..12)
  for index in 0..count {
    expect flight_share(index, count, opened) == 0.0
    expect flight_share(index, count, emptied + 0.001) == 1.0
  }
}
