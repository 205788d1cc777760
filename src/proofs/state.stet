// Lemmas for `State.advance`. Most carry its claims from each step to the next.
part of state

spec fn State.is_run_from(
  self,
  start: State,
  receipts: [Receipt],
  submissions: [Submission],
  capacity: Capacity,
) -> Bool {
  @is_valid()
    and @follows(start)
    and @honors(receipts, submissions)
    and @only_adds_accepted(start, receipts, submissions)
    and @answered_rightly(start, receipts, submissions, capacity)
    and @set_aside_rightly(start)
}

// A step keeps the moments that the run had passed, and adds the one that it began at.
proof fn keeps_moments(start: State, before: State, after: State) {
  require before.is_valid(), before.follows(start), after.follows(before)
  claim after.follows(start) and before.lies_between(start, after)
  claim every moment: State {
    if moment.lies_between(start, before) { moment.lies_between(start, after) }
  }
}

proof fn run_works(
  start: State,
  before: State,
  after: State,
  receipts: [Receipt],
  submissions: [Submission],
  capacity: Capacity,
) {
  require before.is_run_from(start, receipts, submissions, capacity)
  require after.feed.extends(before.feed), after.is_one_step_from(before)
  require after.only_adds_accepted(before, [], [])
  claim after.is_run_from(start, receipts, submissions, capacity)

  keeps_moments(start, before, after)
}

proof fn run_accepts(
  start: State,
  before: State,
  after: State,
  receipts: [Receipt],
  submissions: [Submission],
  capacity: Capacity,
  receipt: Receipt,
) {
  require before.is_run_from(start, receipts, submissions, capacity),
    receipts.size < submissions.size
  require not before.is_busy(), before.is_answer_to(submissions[receipts.size], receipt, capacity)
  require after.feed.extends(before.feed), after.is_one_step_from(before)
  require after.honors([receipt], [submissions[receipts.size]])
  require after.only_adds_accepted(before, [receipt], [submissions[receipts.size]])
  claim after.is_run_from(start, receipts + [receipt], submissions, capacity)

  keeps_moments(start, before, after)
}

proof fn awaits_what_is_named(state: State, id: ScanId) {
  require state.is_valid(), not state.feed.is_settled(id)
  claim state.is_named(id) == state.backlog.is_awaited(id)
}
