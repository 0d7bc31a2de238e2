import ./postmaster { audit }

test "each score to beat comes from a legal packing of that very house" {
  job = each(Job.all)
  expect rival_for(job).plan.house.bricks == job.house().bricks
  expect audit(rival_for(job)) == rival_for(job).bill().total
}

test "each score can be beaten" {
  set_time_limit(120s)
  job = each(Job.all)
  expect audit(postmaster.pack(job.house(), 1000)) < rival_for(job).bill().total
}
