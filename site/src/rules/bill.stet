import ./house { Joint }
import ./plan { Plan }

// Every sum is in whole dollars.
pub type Bill {
  pub readonly postage: Int,
  pub readonly broken_joints: Int,
  pub readonly mortar: Int,
  pub readonly total: Int,
}

pub fn bill_for(plan: Plan) -> Bill {
  claim result.postage == plan.parcels.sum(parcel => parcel.size.postage)
  claim result.broken_joints == plan.house.joints.count(joint => not is_whole(plan, joint))
  claim result.mortar == result.broken_joints * plan.house.joint_price
  claim result.total == result.postage + result.broken_joints * plan.house.joint_price

  // No box travels free, and nobody pays for more joints than the house has.
  claim result.total >= plan.parcels.size
  claim 0 <= result.broken_joints <= plan.house.joints.size

  postage = plan.parcels.sum(parcel => parcel.size.postage)
  broken_joints = broken_joints_of(plan).size
  mortar = broken_joints * plan.house.joint_price
  Bill { postage, broken_joints, mortar, total: postage + mortar }
}

pub fn broken_joints_of(plan: Plan) -> List<Joint> {
  plan.house.joints.filter(joint => is_broken(plan, joint))
}

// A joint stays whole if one chunk has both its bricks. Sharing a box isn't enough.
pub spec fn is_whole(plan: Plan, joint: Joint) -> Bool {
  (any chunk in plan.loose { chunk.has(joint.first) and chunk.has(joint.second) })
    or any parcel in plan.parcels {
      any item in parcel.items { item.chunk.has(joint.first) and item.chunk.has(joint.second) }
    }
}

fn is_broken(plan: Plan, joint: Joint) -> Bool {
  claim result == not is_whole(plan, joint)

  plan.loose.all(chunk => not chunk.spans(joint))
    and plan.parcels.all(parcel => parcel.items.all(item => not item.chunk.spans(joint)))
}
