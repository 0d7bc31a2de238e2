import ../rules/blueprint
import ../rules/catalog { Job }
import ../rules/plan { Plan, put }
import ../rules/space { origin }
import ../search/rivals { rival_for }

// A pier of two bricks, whose top one was packed first.
fn pier() -> Delivery {
  var plan = Plan(blueprint.read("a a", 5))
  plan.break_off([1])
  expect put(edit plan, 1, :new_box(:flat), origin) and put(edit plan, 0, :new_box(:packet), origin)
  Delivery(Shipment.of(plan) else panic("a brick is loose"))
}

test "the bottom of the house comes first, and each thing is paid for as it happens" {
  expect pier().parcels.map(parcel => parcel.size) == [:packet, :flat]
  paid = [0.0, 1.0, 2.0, 4.5, 6.0, 7.7, 10.0].map(seconds => pier().paid(pier().progress(seconds)))
  expect paid == [0, 0, 9, 9, 23, 23, 28]
}

test "what's been paid only grows, and ends at the bill" {
  delivery = Delivery(rival_for(each(Job.all)))
  paid = List.filled_by(300, i => delivery.paid(delivery.progress(F64(i) / 10.0)))
  expect paid == paid.sorted()
  expect delivery.paid(delivery.progress(delivery.seconds())) == delivery.shipment.bill().total
  expect delivery.progress(delivery.seconds()).unpacked == delivery.parcels.size
}
