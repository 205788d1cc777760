// The stored data, and the order in which scans pass from the backlog to the feed.
//
// One scan can carry any number of parcels and release any number of other scans. So that work is
// done in small steps, which may span several changes and a restart, and no new scan or write-off
// is accepted until it's finished.
part state_terms, proofs/state

import server/saved_state
import server/store
import ./backlog { Backlog, Pending, Obstacle }
import ./blockers { Blocker, Cause }
import ./budget { Budget, Step }
import ./consumers { Consumer, Consumers }
import ./feed { Entry, Feed }
import ./nesting { Nesting, AsideReason }
import ./rejection { Rejection }
import ./room { Capacity, scan_bytes }
import ./scan { Item, Scan, ScanId, Submission, Upload, WriteOff, is_container, is_parcel }
import ./withdrawals { Withdrawals }

pub type Status = delivered | pending(Obstacle) | written_off | late

// The answer to a submission. A rejection is a value, since it mustn't undo the rest of its batch.
pub type Receipt = accepted(Status) | rejected(Rejection)

// A container's movement whose parcels don't all have their events yet.
data Movement { container: Item, reached: Item }

// Where a part has a line such as `pending as "held"`, the quoted name is the one in saved data,
// and has to stay for that data to open.
pub type State {
  pub readonly feed: Feed = Feed(),
  pub readonly backlog: Backlog = Backlog(),
  pub readonly nesting: Nesting = Nesting(),
  movement: Movement? = none,
  consumers: Consumers = Consumers(),
  withdrawals: Withdrawals = Withdrawals(),

  // The scans that turned up after their ids were written off. They're kept for good.
  late: store.Table<ScanId, Scan, store.OnDisk> = store.Table(),
}

pub State is store.Tables

pub const database = saved_state.Database<State>.new()

pub fn State.new() -> State { State {} }

pub State is saved_state.Stored {
  fn rules(before: State, after: State, edit tx: saved_state.Tx) {
    feed_only_grew = tx.keeps_rule("the feed only grows", after.feed.only_adds_to(before.feed))
    proved require feed_only_grew

    consumers_moved_on = tx.keeps_rule(
      "a consumer only moves on, and never past the end of the feed",
      after.consumers.only_move_on_from(before.consumers, after.feed.size),
    )
    proved require consumers_moved_on

    // A change that delivers or withdraws a scan leaves every consumer where it was.
    proved require identical(after.consumers, before.consumers)
      or identical(after, State { ..before, consumers: after.consumers })

    proved require if before.is_valid() { after.is_valid() }

    // Only a withdrawal loses a scan, and it does nothing else.
    proved require if before.is_valid() {
      after.follows(before) or any id: ScanId { after.is_without(before, id) }
    }

    // A late scan stays late, so it never gets an event of its own.
    proved require if before.is_valid() {
      every id: ScanId {
        before.late.row(id) is none
          or (after.late.row(id) == before.late.row(id) and after.feed.scan(id) is none)
      }
    }

    // An upload or a withdrawal is never new again, whatever happens before it's repeated.
    proved require if before.is_valid() {
      (every upload: Upload { after.has_taken(upload) or not before.has_taken(upload) })
        and every id: ScanId { after.withdrawals.count(id) >= before.withdrawals.count(id) }
    }
  }
}

// ## Consumers

pub fn State.has_unread(self, consumer: Consumer) -> Bool {
  @consumers.position(consumer) < @feed.size
}

// The first events that the consumer hasn't acknowledged.
pub fn State.unread(self, consumer: Consumer, limit: Size) -> List<Entry> {
  claim if @is_valid() and limit < 1 << 32 {
    @feed.is_page(result, @consumers.position(consumer), limit)
  }

  // A read never goes on waiting when there's an event for it, or stops waiting when there's none.
  claim if @is_valid() and 0 < limit < 1 << 32 { @has_unread(consumer) == (result.size > 0) }

  @feed.entries_after(@consumers.position(consumer), limit)
}

pub fn State.acknowledge(edit self, consumer: Consumer, position: Size) -> Size fails Rejection {
  claim if position > @feed.size {
    fails :ahead
  } else if position == 0 or (old @consumers).has_room_for(consumer) {
    succeeds and result == max(position, (old @consumers).position(consumer))
  } else {
    fails :full
  }

  claim identical(self, State { ..old self, consumers: @consumers })
  claim every other: Consumer {
    @consumers.position(other)
      == if succeeds and other == consumer { result } else { (old @consumers).position(other) }
  }

  @consumers.acknowledge(consumer, position, @feed.size)
}

// ## Corrections

pub fn State.status(self, id: ScanId) -> Status fails Rejection {
  claim if @backlog.scan(id) is none and not @feed.is_settled(id) {
    fails :absent
  } else {
    succeeds
  }

  // While there's work left, a scan may still be said to await one that has just been delivered.
  claim if @is_valid() and succeeds {
    if @is_busy() and result is :pending(:awaits(ids)) {
      @backlog.aside_reason(id) is none
        and @backlog.scan(id) is some(scan)
        and every other: ScanId {
          if ids.has(other) { scan.names(other) } else { not @feed.lacks(scan, other) }
        }
    } else {
      @has_status(id, result)
    }
  }

  if @backlog.pending.get(id) is some(pending) { return :pending(pending.obstacle) }
  if @feed.delivered_scan(id) is not none { return :delivered }
  if not @feed.has_write_off(id) { fail Rejection.absent }
  @written_off_status(id)
}

// The status of an id that has been written off.
fn State.written_off_status(self, id: ScanId) -> Status {
  if @late.has(id) { :late } else { :written_off }
}

// The late scans, in the order of their ids.
pub fn State.late_scans(self, after: ScanId?, limit: Size) -> List<Upload> {
  @late.all().after(after).limit(limit).map(row => Upload { id: row.key(), scan: row.value() })
}

// The `limit` blockers that hold back the most parcels. Counting the parcels, choosing by those
// counts and finding loops of scans are only tested.
pub fn State.worst_blockers(self, limit: Size) -> List<Blocker> {
  claim blockers.is_ranked(result, limit)
  claim if @is_valid() {
    every blocker in result { blocker.cause == (@cause_of(blocker.id) else :circular) }
  }

  claim if @is_valid() and result.size < limit {
    every id: ScanId {
      @cause_of(id) is none or any blocker in result { blocker.id == id }
    }
  }

  blockers.worst(@backlog, @nesting, limit)
}

// Drops a scan that hasn't been delivered, so that a correction can take its id. The scan is
// remembered, so that a depot's retry can't bring it back.
pub fn State.withdraw(edit self, id: ScanId, version: Int) fails Rejection {
  claim if (old self).is_valid() { @is_valid() }
  claim if (old self).is_valid() {
    if (old @feed).is_settled(id) {
      fails :delivered
    } else if (old @backlog).scan(id) is none {
      fails :absent
    } else if version != (old @withdrawals).count(id) + 1 {
      fails :version(present) and present == @withdrawals.count(id) + 1
    } else {
      succeeds and @is_without(old self, id)
    }
  }

  // A withdrawal that has taken effect never does so again, since the count never goes down.
  claim if version <= (old @withdrawals).count(id) { fails }
  claim if succeeds { version == @withdrawals.count(id) }

  claim if fails { identical(self, old self) }
  claim identical(self, State { ..old self, backlog: @backlog, withdrawals: @withdrawals })

  if @feed.delivered_scan(id) is not none or @feed.has_write_off(id) { fail Rejection.delivered }
  pending = @backlog.pending.get(id) else fail Rejection.absent
  present = @withdrawals.present_version(id)
  if version != present { fail Rejection.version(present) }
  @withdrawals.add(id, pending.scan)
  @backlog.remove(id)
}

// ## Delivery

// Whether the last scan that was accepted still has consequences to work through.
pub fn State.is_busy(self) -> Bool {
  // Once it isn't, every movement in the feed has exactly its parcels' events.
  claim if @is_valid() and not result { @feed.has_exact_movements(unfinished: none) }

  // And no scan whose predecessors have all been delivered is still waiting.
  claim if @is_valid() and not result {
    every id: ScanId {
      if @backlog.pending.row(id) is some(Pending { scan, obstacle: :awaits(_) }) {
        not @feed.is_ready_for(scan)
      }
    }
  }

  @movement is not none or @backlog.has_releases()
}

// Works through unfinished consequences and then the submissions, in order, for as long as its
// budget allows. Returns a receipt for each submission that it reached.
pub fn State.advance(
  edit self,
  submissions: [Submission],
  max_steps: Size,
  capacity: Capacity,
  max_time: Duration = forever,
) -> List<Receipt> {
  spec was_valid = (old self).is_valid()
  claim if was_valid {
    @is_valid() and @keeps_scans_of(old self) and @honors(result, submissions)
  }

  claim if was_valid { @only_adds_accepted(old self, result, submissions) }
  claim if was_valid { @answered_rightly(old self, result, submissions, capacity) }
  claim if was_valid { @set_aside_rightly(old self) }
  claim if was_valid { @backlog.keeps_to(capacity.for_awaited_scan(), old @backlog) }
  claim identical(@consumers, old @consumers) and @feed.extends(old @feed)

  claim if was_valid and max_steps > 0 { @made_progress(old self, result, submissions) }

  var budget = Budget(max_steps, max_time, @feed.size), receipts = List<Receipt>()
  while @is_busy() or receipts.size < submissions.size {
    invariant if was_valid { @is_run_from(old self, receipts, submissions, capacity) }

    // The first step makes progress, and no later one undoes it.
    invariant if budget.last_step is none {
      identical(self, old self) and receipts.is_empty() and budget.steps_left == max_steps
    } else if was_valid {
      @made_progress(old self, receipts, submissions)
    }

    decreases budget.steps_left

    step: Step = if @is_busy() { :work } else { :submission }
    if not budget.allows(step, @feed.size) { break }
    budget.spend(step)

    spec before = self
    match step {
      :work => {
        @work()
        proof if was_valid {
          run_works(old self, before, self, receipts, submissions, capacity)
        }
      }
      :submission => {
        receipt = match submissions[receipts.size] {
          :upload(upload) => @accept(upload, capacity)
          :write_off(request) => @write_off(request)
        }

        proof if was_valid {
          run_accepts(old self, before, self, receipts, submissions, capacity, receipt)
        }

        receipts.push(receipt)
      }
    }
  }

  receipts
}

// Takes one step of the unfinished movement, or else of the oldest release.
fn State.work(edit self) {
  claim @feed.extends(old @feed)
  claim if (old self).is_valid() {
    @is_one_step_from(old self) and @only_adds_accepted(old self, [], [])
  }

  claim if (old self).is_valid() and (old self).is_busy() { @work_left() < (old self).work_left() }
  claim if (old self).is_valid() {
    @backlog.pending.size() <= (old @backlog).pending.size()
      and @backlog.total_bytes() <= (old @backlog).total_bytes()
  }

  if @movement is some(movement) {
    @continue_movement(movement)
  } else if @backlog.next_released() is some(upload) {
    _ = @place(upload, @obstacle_to(upload.scan))
  }
}

fn State.continue_movement(edit self, movement: Movement) {
  proved require @movement == some(movement)
  claim if (old self).is_valid() {
    @is_one_step_from(old self) and @only_adds_accepted(old self, [], [])
  }

  claim if (old self).is_valid() { @work_left() < (old self).work_left() }

  next = @nesting.next_inside(movement.container, movement.reached)
  proof if next is some(item) {
    nesting.leaves_fewer(@nesting, movement.container, movement.reached, item)
  }

  if next is some(item) and is_parcel(item) { @feed.carry(item) }
  @movement = next.map(reached => Movement { container: movement.container, reached })
}

// Sending the same scan again changes nothing, so a depot can always retry.
fn State.accept(edit self, upload: Upload, capacity: Capacity) -> Receipt {
  proved require not @is_busy()
  spec was_valid = (old self).is_valid()
  claim @feed.extends(old @feed)
  claim if was_valid { @is_one_step_from(old self) }
  claim if was_valid {
    @honors([result], [:upload(upload)])
      and @only_adds_accepted(old self, [result], [:upload(upload)])
  }

  claim if was_valid { (old self).is_answer_to_upload(upload, result, capacity) }
  claim if was_valid { @backlog.keeps_to(capacity.for_awaited_scan(), old @backlog) }
  claim if was_valid and not (old self).is_named(upload.id) {
    @backlog.keeps_to(capacity.for_ordinary_scan(), old @backlog)
  }

  claim if (old self).has_taken(upload) { identical(self, old self) }

  // An awaited scan is only refused for room if it can't be delivered, and would take the backlog
  // more than a twentieth past a limit.
  claim if was_valid and (old self).is_named(upload.id) and result == :rejected(:full) {
    not (old self).is_verdict_on(upload.scan, :delivered)
      and (20 * ((old @backlog).pending.size() + 1) > 21 * capacity.scans
        or 20 * ((old @backlog).total_bytes() + scan_bytes(upload.scan)) > 21 * capacity.bytes)
  }

  // Only an awaited scan takes the contents past their limit, apart from a lift's overrun.
  claim if was_valid and not (old self).is_named(upload.id) {
    @nesting.total_bytes() <= max(
      capacity.contents + if upload.scan.action is :lift { max_lift_overrun } else { 0 },
      (old @nesting).total_bytes(),
    )
  }

  // A late scan changes nothing else.
  claim if was_valid and (old @feed).is_written_off(upload.id) {
    identical(self, State { ..old self, late: @late })
  }

  if @withdrawals.has(upload) { return :rejected(:withdrawn) }
  if @feed.delivered_scan(upload.id) is some(known) {
    return if known == upload.scan { :accepted(:delivered) } else { :rejected(:conflict) }
  }

  if @feed.has_write_off(upload.id) { return @keep_late(upload) }
  if @backlog.pending.get(upload.id) is some(known) {
    if known.scan != upload.scan { return :rejected(:conflict) }
    return :accepted(:pending(known.obstacle))
  }

  // Without this, older data would be added up again for each scan that's refused.
  @save_totals()

  proof if was_valid { awaits_what_is_named(old self, upload.id) }
  allowance = if @backlog.has_waiter(upload.id) {
    capacity.for_awaited_scan()
  } else {
    capacity.for_ordinary_scan()
  }

  if @nesting.would_overfill(upload.scan, allowance) { return :rejected(:full) }

  // A full backlog never keeps out a scan that can be delivered, since only those can empty it.
  obstacle = @obstacle_to(upload.scan)
  if obstacle is not none and @backlog.would_overfill(upload.scan, allowance) {
    return :rejected(:full)
  }

  :accepted(@place(upload, obstacle))
}

fn State.save_totals(edit self) {
  proved require @movement is none
  claim if (old self).is_valid() { @is_valid() }
  claim identical(self, State { ..old self, backlog: @backlog, nesting: @nesting })
  claim identical(@backlog.pending, old @backlog.pending)
    and identical(@backlog.releases, old @backlog.releases)
  claim @nesting.has_same_contents(old @nesting)

  @backlog.save_total()
  @nesting.save_total()
}

// The scan is too late for the feed, since what followed it may be there already.
fn State.keep_late(edit self, upload: Upload) -> Receipt {
  if @late.get(upload.id) is some(known) {
    return if known == upload.scan { :accepted(:late) } else { :rejected(:conflict) }
  }

  @late.insert(upload.id, upload.scan)
  :accepted(:late)
}

// Gives up on a scan that others await, and releases them.
fn State.write_off(edit self, request: WriteOff) -> Receipt {
  proved require not @is_busy()
  spec was_valid = (old self).is_valid()
  claim @feed.extends(old @feed)
  claim if was_valid { @is_one_step_from(old self) }
  claim if was_valid {
    @honors([result], [:write_off(request)])
      and @only_adds_accepted(old self, [result], [:write_off(request)])
  }

  claim if was_valid { (old self).is_answer_to_write_off(request.id, result) }
  claim identical(@backlog.pending, old @backlog.pending) and identical(@nesting, old @nesting)
  claim if result is :rejected(_) or (old @feed).is_written_off(request.id) {
    identical(self, old self)
  }

  if @feed.has_write_off(request.id) { return :accepted(@written_off_status(request.id)) }
  if @feed.delivered_scan(request.id) is not none { return :rejected(:delivered) }
  if @backlog.pending.has(request.id) { return :rejected(:conflict) }
  proof if was_valid { awaits_what_is_named(self, request.id) }
  if not @backlog.has_waiter(request.id) { return :rejected(:absent) }

  @feed.write_off(request)
  @backlog.release(request.id, @feed.size)
  :accepted(:written_off)
}

// What keeps the scan from being delivered now, if anything.
fn State.obstacle_to(self, scan: Scan) -> Obstacle? {
  claim @is_obstacle_to(scan, result)
  claim (result is none) == @is_verdict_on(scan, :delivered)

  awaited = @feed.undelivered_predecessors(scan)
  if not awaited.is_empty() { return :awaits(awaited) }
  match scan.action {
    :pack => :aside(try @nesting.reason_not_to_pack(scan.item(), scan.container()))
    :lift => :aside(try @nesting.reason_not_to_lift(scan.item(), scan.container()))
    :move | :unpack => none
  }
}

// Delivers a scan that's new or held, or else keeps it in the backlog with its obstacle.
fn State.place(edit self, upload: Upload, take obstacle: Obstacle?) -> Status {
  proved require @movement is none, @is_obstacle_to(upload.scan, obstacle)
  claim if (old self).is_valid()
      and not (old @feed).is_settled(upload.id)
      and not @withdrawals.includes(upload.id, upload.scan) {
    @is_valid() and @has_status(upload.id, result) and every id: ScanId {
      @scan(id) == if id == upload.id { some(upload.scan) } else { (old self).scan(id) }
    }
  }

  claim @feed.extends(old @feed)
  claim every id: ScanId { @feed.write_off_note(id) == (old @feed).write_off_note(id) }
  claim if (old self).is_valid() and (old @backlog).is_due(upload.id) {
    @work_left() < (old self).work_left()
  }

  claim every id: ScanId {
    id == upload.id or @backlog.pending.row(id) == (old @backlog).pending.row(id)
  }

  claim @backlog.pending.size()
    == (old @backlog).pending.size()
      - Int((old @backlog).scan(upload.id) is not none)
      + Int(result is :pending(_))
  claim @backlog.total_bytes()
    == (old @backlog).total_bytes()
      - (old @backlog).bytes_of(upload.id)
      + @backlog.bytes_of(upload.id)

  // A scan that's ready is delivered, unless it would put a container inside itself.
  claim (old self).is_verdict_on(upload.scan, result)
  claim if result is :pending(found) {
    identical(self, State { ..old self, backlog: @backlog })
      and identical(@backlog.releases, (old @backlog).releases)
      and @backlog.pending.differs_only_at((old @backlog).pending, upload.id)
      and @backlog.pending.row(upload.id) == some(Pending { scan: upload.scan, obstacle: found })
  }

  // Only a delivered scan changes what's inside what, and only for the item that it's about.
  spec item = upload.scan.item()
  claim @nesting.differs_only_at(old @nesting, item) and @nesting.accounts_for(old @nesting, item)
  claim @nesting.container_of(item) == match (result, upload.scan.action) {
    (:delivered, :pack) => some(upload.scan.container())
    (:delivered, :unpack) => none
    (:delivered, :lift) => (old @nesting).container_of(upload.scan.container())
    else => (old @nesting).container_of(item)
  }

  proof nesting.walk_begins(@nesting, item)
  proof if @is_valid() { feed.finishes_latest(@feed, @nesting) }
  if take obstacle is some(found) {
    @backlog.put(upload, found)
    return :pending(found)
  }

  @apply(upload.scan)
  @feed.deliver(upload)
  @backlog.release(upload.id, @feed.size)
  :delivered
}

fn State.apply(edit self, scan: Scan) {
  proved require @reason_to_set_aside(scan) is none
  claim identical(self, State { ..old self, nesting: @nesting, movement: @movement })
  claim if (old @nesting).has_no_loops() { @nesting.has_no_loops() }

  spec item = scan.item()
  claim @nesting.differs_only_at(old @nesting, item) and @nesting.accounts_for(old @nesting, item)
  claim @nesting.container_of(item)
    == if scan.handles(item) {
      scan.destination(outer: (old @nesting).container_of(scan.container()))
    } else {
      (old @nesting).container_of(item)
    }

  claim @movement
    == if scan.moves_container() {
      some(Movement { container: item, reached: item })
    } else {
      old @movement
    }

  match scan.action {
    :pack => @nesting.pack(scan.item(), scan.container())
    :unpack => @nesting.unpack(scan.item())
    :lift => @nesting.lift(scan.item(), scan.container())
    :move => if is_container(scan.item()) {
      @movement = Movement { container: scan.item(), reached: scan.item() }
    }
  }
}
