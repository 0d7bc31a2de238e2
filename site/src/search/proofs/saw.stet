part of saw

// A joint is whole after a cut just if it was whole before, and the cut didn't cross it.
proof fn breaks_what_it_crosses(plan: Plan, ids: [Int], after: Plan, joint: Joint) {
  require identical(after.house, plan.house) and identical(after.parcels, plan.parcels)
  require is_cut(plan.loose, ids, after.loose)
  require plan.house.joints.has(joint)
  claim is_whole(after, joint) == (is_whole(plan, joint) and not is_crossed(plan, ids, joint))

  prove plan.house.joints.count_of(joint) > 0

  spec a = plan.house.bricks[joint.first]
  spec b = plan.house.bricks[joint.second]
  id_names_one_brick(plan, joint.first)
  id_names_one_brick(plan, joint.second)
  id_names_one_brick(after, joint.first)
  id_names_one_brick(after, joint.second)
  prove are_together(after.loose, a, b)
    == (are_together(plan.loose, a, b) and ids.has(a.id) == ids.has(b.id))
}

// What holds of each joint holds of their counts, by induction.
pub proof fn counts_add(plan: Plan, ids: [Int], after: Plan, joints: [Joint]) {
  require every joint in joints {
    is_whole(after, joint) == (is_whole(plan, joint) and not is_crossed(plan, ids, joint))
  }

  claim joints.count(joint => not is_whole(after, joint))
    == joints.count(joint => not is_whole(plan, joint))
      + joints.count(joint => is_crossed(plan, ids, joint))

  if joints.size > 0 { counts_add(plan, ids, after, joints[..joints.size - 1]) }
}
