// A budget for a feed that had 100 events, once these steps have been taken.
fn after(steps: [Step], max_steps: Size, max_time: Duration = forever) -> Budget {
  var budget = Budget(max_steps, max_time, feed_size: 100)
  for step in steps { budget.spend(step) }

  budget
}

test "the first step is always allowed, and no other once the steps or the time are used up" {
  step = each(Step.all)
  expect after([], max_steps: 1, max_time: 0s).allows(step, 100)
  expect not after([each(Step.all)], max_steps: 1).allows(step, 100)
  expect not after([each(Step.all)], max_steps: 9, max_time: 0s).allows(step, 100)
}

test "a submission leaves the last step for the release that it may cause" {
  expect after([:work], max_steps: 3).allows(:submission, 100)
  expect not after([:work], max_steps: 2).allows(:submission, 100)
  expect after([:work], max_steps: 2).allows(:work, 100)
}

test "once there are as many events as steps, only the work just after a submission is allowed" {
  (last, step) = (each(Step.all), each(Step.all))
  budget = after([last], max_steps: 9)
  expect budget.allows(step, 108)
  expect budget.allows(step, 109) == (last is :submission and step is :work)
}
