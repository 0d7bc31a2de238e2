part of quote

proof fn cut_mends_nothing(work: Plan, ids: [Int], later: Plan, joint: Joint) {
  require identical(later.house, work.house) and identical(later.parcels, work.parcels)
  require is_cut(work.loose, ids, later.loose)
  require work.house.joints.has(joint)
  claim is_whole(work, joint) or not is_whole(later, joint)

  prove work.house.joints.count_of(joint) > 0

  spec a = work.house.bricks[joint.first]
  spec b = work.house.bricks[joint.second]
  id_names_one_brick(later, joint.first)
  id_names_one_brick(later, joint.second)
  prove are_together(work.loose, a, b) or not are_together(later.loose, a, b)
}
