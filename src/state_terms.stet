// What the claims in state.stet mean. None of this runs.
part of state

// ## Every saved state

pub spec fn State.is_valid(self) -> Bool {
  @feed.is_valid()
    and @nesting.has_no_loops()
    and (every item: Item { @nesting.container_of(item) == @feed.container_of(item) })
    and @feed.is_as_latest_left_it()
    and @feed.has_exact_movements(unfinished: @feed.latest)
    and @carries_exactly()
    and @forgets_no_scan()
    and @records_each_obstacle()
    and @backlog.has_right_total()
    and @nesting.has_right_total()
    and @has_no_withdrawn_scan()
    and (every id: ScanId { @late.row(id) is none or @feed.is_written_off(id) })
    and (every id: ScanId { not @backlog.is_released(id) or @feed.is_settled(id) })
    and every id: ScanId { @backlog.scan(id) is none or not @feed.is_settled(id) }
}

pub proof fn new_state_is_valid() { claim State.new().is_valid() }

// The latest scan has an event for each parcel inside the container that it moves, if any, and for
// nothing else. Until the movement is finished, it has those that the walk has come to.
spec fn State.carries_exactly(self) -> Bool {
  latest = @feed.latest else return @movement is none
  scan = @feed.scan(latest) else return false
  if @movement is some(Movement { container, reached }) {
    scan.moves_container()
      and container == scan.item()
      and @nesting.is_within(reached, container)
      and every item: Item {
        @feed.has_event(latest, item)
          == (is_parcel(item) and @nesting.has_visited(container, reached, item))
      }
  } else {
    @feed.carried_all(latest, @nesting)
  }
}

// A scan that's waiting awaits some of its own predecessors, and if one has been delivered, the
// queue is going to look at the scan again.
spec fn State.forgets_no_scan(self) -> Bool {
  every waiter: ScanId {
    if @backlog.pending.row(waiter) is some(Pending { scan, obstacle: :awaits(ids) }) {
      ids.size > 0 and every id in ids {
        scan.names(id) and (not @feed.is_settled(id) or @backlog.is_released(id))
      }
    }
  }
}

// A scan that's waiting awaits every predecessor that's undelivered, and one that's set aside has
// none.
spec fn State.records_each_obstacle(self) -> Bool {
  every waiter: ScanId {
    every id: ScanId {
      if @backlog.pending.row(waiter) is some(pending) and @feed.lacks(pending.scan, id) {
        pending.awaits(id)
      }
    }
  }
}

// A scan that has been withdrawn isn't held, delivered or late.
spec fn State.has_no_withdrawn_scan(self) -> Bool {
  every id: ScanId {
    if @scan(id) is some(scan) { not @withdrawals.includes(id, scan) }
  }
}

// ## The right answer for one scan

// The scan that has this id, whether it's delivered, held or late.
spec fn State.scan(self, id: ScanId) -> Scan? {
  if @feed.is_written_off(id) { @late.row(id) } else { @feed.scan(id) else @backlog.scan(id) }
}

spec fn State.has_taken(self, upload: Upload) -> Bool {
  @scan(upload.id) == some(upload.scan) or @withdrawals.includes(upload.id, upload.scan)
}

// How the scan would put a container inside itself, if it were delivered now.
spec fn State.reason_to_set_aside(self, scan: Scan) -> AsideReason? {
  entered = match scan.action {
    :pack => scan.container()
    :lift => try @nesting.container_of(scan.container())
    :move | :unpack => return none
  }

  if entered == scan.item() { return :into_itself }
  if @nesting.encloses(scan.item(), entered) { :into_own_contents } else { none }
}

// Whether this is what has to become of a scan that's looked at now.
spec fn State.is_verdict_on(self, scan: Scan, status: Status) -> Bool {
  match status {
    :delivered => @feed.is_ready_for(scan) and @reason_to_set_aside(scan) is none
    :pending(:aside(reason)) =>
      @feed.is_ready_for(scan) and @reason_to_set_aside(scan) == some(reason)
    :pending(:awaits(ids)) => ids.size > 0 and @feed.lacks_exactly(scan, ids)
    :written_off | :late => false
  }
}

spec fn State.is_obstacle_to(self, scan: Scan, obstacle: Obstacle?) -> Bool {
  match obstacle {
    some(found) => @is_verdict_on(scan, :pending(found))
    none => @is_verdict_on(scan, :delivered)
  }
}

spec fn State.has_status(self, id: ScanId, status: Status) -> Bool {
  match status {
    :delivered => @feed.scan(id) is not none
    :pending(:aside(reason)) => @feed.scan(id) is none and @backlog.aside_reason(id) == some(reason)
    :pending(:awaits(_)) =>
      @feed.scan(id) is none and @backlog.scan(id) is some(scan) and @is_verdict_on(scan, status)
    :written_off => @feed.is_written_off(id) and @late.row(id) is none
    :late => @feed.is_written_off(id) and @late.row(id) is not none
  }
}

// Whether this is the right answer to a submission that's taken now.
spec fn State.is_answer_to(
  self,
  submission: Submission,
  receipt: Receipt,
  capacity: Capacity,
) -> Bool {
  match submission {
    :upload(upload) => @is_answer_to_upload(upload, receipt, capacity)
    :write_off(request) => @is_answer_to_write_off(request.id, receipt)
  }
}

spec fn State.is_answer_to_write_off(self, id: ScanId, receipt: Receipt) -> Bool {
  if @feed.is_written_off(id) {
    return receipt is :accepted(status) and @has_status(id, status)
  }

  if @feed.scan(id) is not none { return receipt == :rejected(:delivered) }
  if @backlog.scan(id) is not none { return receipt == :rejected(:conflict) }
  receipt == if @is_named(id) { :accepted(:written_off) } else { :rejected(:absent) }
}

spec fn State.is_answer_to_upload(
  self,
  upload: Upload,
  receipt: Receipt,
  capacity: Capacity,
) -> Bool {
  if @withdrawals.includes(upload.id, upload.scan) { return receipt == :rejected(:withdrawn) }
  if @scan(upload.id) is some(known) {
    if known != upload.scan { return receipt == :rejected(:conflict) }
    return receipt is :accepted(status) and @has_status(upload.id, status)
  }

  if @feed.is_written_off(upload.id) { return receipt == :accepted(:late) }
  if not @nesting.has_room_for(upload.scan, capacity.contents) and not @is_named(upload.id) {
    return receipt == :rejected(:full)
  }

  allowance = if @is_named(upload.id) {
    capacity.for_awaited_scan()
  } else {
    capacity.for_ordinary_scan()
  }

  if not @backlog.has_room_for(upload.scan, allowance)
      and not @is_verdict_on(upload.scan, :delivered) {
    return receipt == :rejected(:full)
  }

  receipt is :accepted(status) and @is_verdict_on(upload.scan, status)
}

// A LIFT is given room by the container that it names, but leaves its item in another. That one's
// name may be 63 letters longer, and each counts as 4 bytes.
const max_lift_overrun = 63 * 4

// Whether an operator has to deal with this id, leaving aside loops of scans.
spec fn State.cause_of(self, id: ScanId) -> Cause? {
  if @backlog.aside_reason(id) is not none { return :aside }
  if @is_named(id) and @scan(id) is none and not @feed.is_written_off(id) { :missing } else { none }
}

// Whether a pending scan has this id as a predecessor.
spec fn State.is_named(self, id: ScanId) -> Bool {
  any waiter: ScanId { @backlog.scan(waiter) is some(scan) and scan.names(id) }
}

// ## What a change may do

spec fn State.follows(self, before: State) -> Bool {
  @feed.extends(before.feed) and @keeps_scans_of(before)
}

// Whether every scan of `before` has been kept, what was set aside still is, and nothing has been
// withdrawn.
spec fn State.keeps_scans_of(self, before: State) -> Bool {
  identical(@withdrawals, before.withdrawals) and every id: ScanId {
    (before.scan(id) is none or @scan(id) == before.scan(id))
      and (before.backlog.aside_reason(id) is none
        or @backlog.aside_reason(id) == before.backlog.aside_reason(id))
  }
}

// Whether nothing has changed since `before`, except that this pending scan has been withdrawn.
spec fn State.is_without(self, before: State, id: ScanId) -> Bool {
  identical(self, State { ..before, backlog: @backlog, withdrawals: @withdrawals })
    and before.backlog.scan(id) is some(scan)
    and @withdrawals.adds(before.withdrawals, id, scan)
    and @scan(id) is none
    and every other: ScanId {
      other == id or @backlog.pending.row(other) == before.backlog.pending.row(other)
    }
}

// Whether each scan or write-off that was accepted is kept. A scan still has its status, unless it
// was waiting.
spec fn State.honors(self, receipts: [Receipt], submissions: [Submission]) -> Bool {
  receipts.size <= submissions.size and every i, receipt in receipts {
    if receipt is :accepted(status) { @keeps(submissions[i], status) }
  }
}

spec fn State.keeps(self, submission: Submission, status: Status) -> Bool {
  match submission {
    :upload(Upload { id, scan }) =>
      @scan(id) == some(scan) and (status is :pending(:awaits(_)) or @has_status(id, status))
    :write_off(request) => @feed.is_written_off(request.id)
  }
}

spec fn State.only_adds_accepted(
  self,
  before: State,
  receipts: [Receipt],
  submissions: [Submission],
) -> Bool {
  (every id: ScanId {
    if @scan(id) is not none and before.scan(id) is none {
      any i in 0..min(receipts.size, submissions.size) {
        submissions[i] is :upload(upload) and upload.id == id and receipts[i] is :accepted(_)
      }
    }
  })
    and every id: ScanId {
      if @feed.write_off_note(id) is some(note) and not before.feed.is_written_off(id) {
        any i in 0..min(receipts.size, submissions.size) {
          submissions[i] == :write_off(WriteOff { id, note }) and receipts[i] is :accepted(_)
        }
      }
    }
}

// A change takes many steps, so what it decides is judged by a moment between its start and its
// end.
spec fn State.lies_between(self, start: State, end: State) -> Bool {
  opaque
  @is_valid() and @follows(start) and end.follows(self)
}

// Each receipt was the right answer at a moment when the queue was at rest, and had taken the
// submissions before it.
spec fn State.answered_rightly(
  self,
  start: State,
  receipts: [Receipt],
  submissions: [Submission],
  capacity: Capacity,
) -> Bool {
  receipts.size <= submissions.size and every i, receipt in receipts {
    any moment: State {
      moment.lies_between(start, self)
        and not moment.is_busy()
        and moment.honors(receipts[..i], submissions)
        and moment.is_answer_to(submissions[i], receipt, capacity)
    }
  }
}

// Each scan that's newly set aside would have made a loop, in the way that its reason says, at a
// moment when its predecessors had been delivered.
spec fn State.set_aside_rightly(self, start: State) -> Bool {
  every id: ScanId {
    if @backlog.aside_reason(id) is some(reason) and start.backlog.aside_reason(id) is none {
      any moment: State {
        moment.lies_between(start, self)
          and @scan(id) is some(scan)
          and moment.is_verdict_on(scan, :pending(:aside(reason)))
      }
    }
  }
}

// What each step of `advance` keeps to.
spec fn State.is_one_step_from(self, before: State) -> Bool {
  @is_valid() and @keeps_scans_of(before) and every id: ScanId {
    if @backlog.aside_reason(id) is some(reason) and before.backlog.aside_reason(id) is none {
      @scan(id) is some(scan) and before.is_verdict_on(scan, :pending(:aside(reason)))
    }
  }
}

// Four counts that are compared in order. None is negative, so this can't get smaller forever.
spec fn State.work_left(self) -> (Int, Int, Int, Int) {
  claim result.0 >= 0 and result.1 >= 0 and result.2 >= 0 and result.3 >= 0

  walk = if @movement is some(Movement { container, reached }) {
    1 + @nesting.count_unvisited(container, reached)
  } else {
    0
  }

  (@backlog.pending.size(), @backlog.releases.size(), @backlog.count_due(), walk)
}

// Whether a change took a submission, or left less work than it found, or had nothing to do.
spec fn State.made_progress(
  self,
  start: State,
  receipts: [Receipt],
  submissions: [Submission],
) -> Bool {
  receipts.size > 0
    or if start.is_busy() {
      @work_left() < start.work_left()
    } else {
      submissions.size == 0 and identical(self, start)
    }
}
