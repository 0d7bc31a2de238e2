import ./bill { Bill, bill_for, is_whole }
import ./brick { Brick }
import ./parcel { Parcel }
import ./plan { Plan }

// A complete, legal packing. Only a Shipment can be mailed, or set a score.
pub type Shipment { pub readonly plan: Plan }
  claim @plan.loose.is_empty()

pub fn Shipment.of(plan: Plan) -> Shipment? {
  claim if plan.loose.is_empty() {
    result is some(it) and identical(it.plan, plan)
  } else {
    result is none
  }

  if plan.loose.is_empty() { Shipment { plan } } else { none }
}

pub fn Shipment.bill(self) -> Bill {
  // The brief's own sum.
  claim result.total
    == @plan.parcels.sum(parcel => parcel.size.postage)
      + @plan.house.joints.count(joint => not is_whole(@plan, joint)) * @plan.house.joint_price

  bill_for(@plan)
}

// Each of the house's bricks travels in exactly one box, and is in that box just once.
pub proof fn travels_once(shipment: Shipment, id: Size) {
  require id < shipment.plan.house.bricks.size

  spec brick = shipment.plan.house.bricks[id]
  claim shipment.plan.parcels.sum(parcel => parcel.copies_of(brick)) == 1
  claim shipment.plan.parcels.count(parcel => parcel.copies_of(brick) > 0) == 1
}

// Nothing travels that isn't a part of the house.
pub proof fn has_no_stowaway(shipment: Shipment, brick: Brick) {
  require not shipment.plan.house.bricks.has(brick)
  claim every parcel in shipment.plan.parcels { parcel.copies_of(brick) == 0 }
}
