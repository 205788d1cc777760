// The stored data, and the order in which scans pass from the backlog to the feed.
//
// One scan can carry any number of parcels and release any number of other scans. So that work is
// done in small steps, which may span several changes and a restart, and no new scan is accepted
// until it's finished.
part proofs/state

import server/saved_state
import server/store
import ./backlog { Backlog, Held, Obstacle }
import ./consumers { Consumer, Consumers }
import ./feed { Entry, Feed }
import ./nesting { Nesting, Refusal }
import ./rejection { Rejection }
import ./scan { Item, Scan, ScanId, Upload, is_container, is_parcel }

pub type Status = delivered | held(Obstacle)

// The answer to an upload. A rejection is a value, since it mustn't undo the rest of its batch.
pub type Receipt = accepted(Status) | rejected(Rejection)

// A container's movement whose parcels don't all have their events yet.
data Movement { container: Item, reached: Item }

pub type State {
  pub readonly feed: Feed = Feed(),
  pub readonly backlog: Backlog = Backlog(),
  pub readonly nesting: Nesting = Nesting(),
  movement: Movement? = none,
  consumers: Consumers = Consumers(),
}

pub State is store.Tables

pub const database = saved_state.Database<State>.new()

pub fn State.new() -> State { State {} }

pub State is saved_state.Stored {
  fn rules(before: State, after: State, edit tx: saved_state.Tx) {
    feed_only_grew = tx.keeps_rule("the feed only grows", after.feed.only_adds_to(before.feed))
    proved require feed_only_grew

    consumers_moved_on = tx.keeps_rule(
      "a consumer only moves on, and never past the end of the feed",
      after.consumers.only_move_on_from(before.consumers, after.feed.size),
    )
    proved require consumers_moved_on

    // A change that delivers or withdraws a scan leaves every consumer where it was.
    proved require identical(after.consumers, before.consumers)
      or identical(after, State { ..before, consumers: after.consumers })

    proved require if before.is_valid() { after.is_valid() }
  }
}

// ## What the claims mean

pub spec fn State.is_valid(self) -> Bool {
  @feed.is_valid()
    and @nesting.has_no_loops()
    and (every item: Item { @nesting.container_of(item) == @feed.container_of(item) })
    and @carries_exactly()
    and @forgets_no_scan()
    and @records_each_obstacle()
    and (every id: ScanId { not @backlog.is_released(id) or @feed.scan(id) is not none })
    and every id: ScanId { @backlog.scan(id) is none or @feed.scan(id) is none }
}

pub proof fn new_state_is_valid() { claim State.new().is_valid() }

// The latest scan has an event for each parcel inside the container that it moves, if any, and for
// nothing else. Until the movement is finished, it has those that the walk has come to.
spec fn State.carries_exactly(self) -> Bool {
  latest = @feed.latest else return @movement is none
  scan = @feed.scan(latest) else return false
  moves_container = scan.action is :move and is_container(scan.item())
  if @movement is some(Movement { container, reached }) {
    moves_container
      and container == scan.item()
      and @nesting.is_within(reached, container)
      and every item: Item {
        @feed.has_event(latest, item)
          == (is_parcel(item) and @nesting.has_visited(container, reached, item))
      }
  } else {
    every item: Item {
      @feed.has_event(latest, item)
        == (moves_container and is_parcel(item) and @nesting.encloses(scan.item(), item))
    }
  }
}

// A scan that's waiting awaits some of its own predecessors, and if one has been delivered, the
// queue is going to look at the scan again.
spec fn State.forgets_no_scan(self) -> Bool {
  every waiter: ScanId {
    if @backlog.held.row(waiter) is some(Held { scan, obstacle: :awaits(ids) }) {
      ids.size > 0 and every id in ids {
        scan.names(id) and (@feed.scan(id) is none or @backlog.is_released(id))
      }
    }
  }
}

// A scan that's waiting awaits every predecessor that's undelivered, and one that's set aside has
// none.
spec fn State.records_each_obstacle(self) -> Bool {
  every waiter: ScanId {
    every id: ScanId {
      if @backlog.held.row(waiter) is some(held) and @feed.lacks(held.scan, id) { held.awaits(id) }
    }
  }
}

// The scan that has this id, whether it's delivered or held.
spec fn State.scan(self, id: ScanId) -> Scan? { @feed.scan(id) else @backlog.scan(id) }

// How the scan would put a container inside itself, if it were delivered now.
spec fn State.refusal_of(self, scan: Scan) -> Refusal? {
  if scan.action is not :pack { return none }
  if scan.container() == scan.item() { return :into_itself }
  if @nesting.encloses(scan.item(), scan.container()) { :into_own_contents } else { none }
}

// Whether this is what has to become of a scan that's looked at now.
spec fn State.is_verdict_on(self, scan: Scan, status: Status) -> Bool {
  match status {
    :delivered => @feed.is_ready_for(scan) and @refusal_of(scan) is none
    :held(:refused(refusal)) => @feed.is_ready_for(scan) and @refusal_of(scan) == some(refusal)
    :held(:awaits(ids)) => ids.size > 0 and @feed.lacks_exactly(scan, ids)
  }
}

spec fn State.has_status(self, id: ScanId, status: Status) -> Bool {
  match status {
    :delivered => @feed.scan(id) is not none
    :held(:refused(refusal)) => @feed.scan(id) is none and @backlog.refusal(id) == some(refusal)
    :held(:awaits(_)) =>
      @feed.scan(id) is none and @backlog.scan(id) is some(scan) and @is_verdict_on(scan, status)
  }
}

// Whether this is the right answer to an upload that's taken now.
spec fn State.is_answer_to(self, upload: Upload, receipt: Receipt, max_held: Int) -> Bool {
  if @scan(upload.id) is some(known) {
    if known != upload.scan { return receipt == :rejected(:conflict) }
    return receipt is :accepted(status) and @has_status(upload.id, status)
  }

  if @backlog.held.size() >= max_held and not @is_verdict_on(upload.scan, :delivered) {
    return receipt == :rejected(:full)
  }

  receipt is :accepted(status) and @is_verdict_on(upload.scan, status)
}

// Whether every event and scan of `before` has been kept, and what was set aside still is.
spec fn State.follows(self, before: State) -> Bool {
  @feed.extends(before.feed) and every id: ScanId {
    (before.scan(id) is none or @scan(id) == before.scan(id))
      and (before.backlog.refusal(id) is none or @backlog.refusal(id) == before.backlog.refusal(id))
  }
}

// Whether each scan that was accepted is kept, and still has its status unless it was waiting.
spec fn State.honors(self, receipts: [Receipt], uploads: [Upload]) -> Bool {
  receipts.size <= uploads.size and every i, receipt in receipts {
    if receipt is :accepted(status) {
      @scan(uploads[i].id) == some(uploads[i].scan)
        and (status is :held(:awaits(_)) or @has_status(uploads[i].id, status))
    }
  }
}

spec fn State.only_adds_accepted(
  self,
  before: State,
  receipts: [Receipt],
  uploads: [Upload],
) -> Bool {
  every id: ScanId {
    if @scan(id) is not none and before.scan(id) is none {
      any i in 0..min(receipts.size, uploads.size) {
        uploads[i].id == id and receipts[i] is :accepted(_)
      }
    }
  }
}

// A change takes many steps, so what it decides is judged by a moment between its start and its
// end.
spec fn State.lies_between(self, start: State, end: State) -> Bool {
  opaque
  @is_valid() and @follows(start) and end.follows(self)
}

// Each receipt was the right answer at a moment when the queue was at rest, and had taken the
// uploads before it.
spec fn State.answered_rightly(
  self,
  start: State,
  receipts: [Receipt],
  uploads: [Upload],
  max_held: Int,
) -> Bool {
  receipts.size <= uploads.size and every i, receipt in receipts {
    any moment: State {
      moment.lies_between(start, self)
        and not moment.is_busy()
        and moment.honors(receipts[..i], uploads)
        and moment.is_answer_to(uploads[i], receipt, max_held)
    }
  }
}

// Each scan that's newly set aside would have made a loop, in the way that its reason says, at a
// moment when its predecessors had been delivered.
spec fn State.refused_rightly(self, start: State) -> Bool {
  every id: ScanId {
    if @backlog.refusal(id) is some(refusal) and start.backlog.refusal(id) is none {
      any moment: State {
        moment.lies_between(start, self)
          and @scan(id) is some(scan)
          and moment.is_verdict_on(scan, :held(:refused(refusal)))
      }
    }
  }
}

// What each step of `advance` keeps to.
spec fn State.is_one_step_from(self, before: State) -> Bool {
  @is_valid() and @follows(before) and every id: ScanId {
    if @backlog.refusal(id) is some(refusal) and before.backlog.refusal(id) is none {
      @scan(id) is some(scan) and before.is_verdict_on(scan, :held(:refused(refusal)))
    }
  }
}

// Four counts that are compared in order. None is negative, so this can't get smaller forever.
spec fn State.work_left(self) -> (Int, Int, Int, Int) {
  claim result.0 >= 0 and result.1 >= 0 and result.2 >= 0 and result.3 >= 0

  walk = if @movement is some(Movement { container, reached }) {
    1 + @nesting.count_unvisited(container, reached)
  } else {
    0
  }

  (@backlog.held.size(), @backlog.releases.size(), @backlog.count_due(), walk)
}

// Whether a change took an upload, or left less work than it found, or had nothing to do.
spec fn State.made_progress(self, start: State, receipts: [Receipt], uploads: [Upload]) -> Bool {
  receipts.size > 0
    or if start.is_busy() {
      @work_left() < start.work_left()
    } else {
      uploads.size == 0 and identical(self, start)
    }
}

// ## Consumers

pub fn State.has_unread(self, consumer: Consumer) -> Bool {
  @consumers.position(consumer) < @feed.size
}

// The first events that the consumer hasn't acknowledged.
pub fn State.unread(self, consumer: Consumer, limit: Size) -> List<Entry> {
  claim if @is_valid() and limit < 1 << 32 {
    @feed.is_page(result, @consumers.position(consumer), limit)
  }

  // A read never goes on waiting when there's an event for it, or stops waiting when there's none.
  claim if @is_valid() and 0 < limit < 1 << 32 { @has_unread(consumer) == (result.size > 0) }

  @feed.entries_after(@consumers.position(consumer), limit)
}

pub fn State.acknowledge(edit self, consumer: Consumer, position: Size) -> Size fails Rejection {
  claim if position > @feed.size {
    fails :ahead
  } else if position == 0 or (old @consumers).has_room_for(consumer) {
    succeeds and result == max(position, (old @consumers).position(consumer))
  } else {
    fails :full
  }

  claim identical(self, State { ..old self, consumers: @consumers })
  claim every other: Consumer {
    @consumers.position(other)
      == if succeeds and other == consumer { result } else { (old @consumers).position(other) }
  }

  @consumers.acknowledge(consumer, position, @feed.size)
}

// ## Corrections

pub fn State.status(self, id: ScanId) -> Status fails Rejection {
  claim if @scan(id) is none { fails :absent } else { succeeds }

  // While there's work left, a scan may still be said to await one that has just been delivered.
  claim if @is_valid() and succeeds {
    if @is_busy() and result is :held(:awaits(ids)) {
      @backlog.refusal(id) is none and @backlog.scan(id) is some(scan) and every other: ScanId {
        if ids.has(other) { scan.names(other) } else { not @feed.lacks(scan, other) }
      }
    } else {
      @has_status(id, result)
    }
  }

  if @backlog.held.get(id) is some(held) { return :held(held.obstacle) }
  if @feed.delivered_scan(id) is none { fail Rejection.absent }
  :delivered
}

// Drops a scan that hasn't been delivered, so that a correction can take its id.
pub fn State.withdraw(edit self, id: ScanId) fails Rejection {
  claim if (old self).is_valid() { @is_valid() }
  claim if (old self).is_valid() {
    if (old @feed).scan(id) is not none {
      fails :delivered
    } else if (old @backlog).scan(id) is none {
      fails :absent
    } else {
      succeeds and @scan(id) is none
    }
  }

  claim every other: ScanId {
    other == id or @backlog.held.row(other) == (old @backlog).held.row(other)
  }

  claim identical(self, State { ..old self, backlog: @backlog })

  if @status(id) is :delivered { fail Rejection.delivered }
  @backlog.remove(id)
}

// ## Delivery

// Whether the last scan that was accepted still has consequences to work through.
pub fn State.is_busy(self) -> Bool {
  // Once it isn't, no scan whose predecessors have all been delivered is still waiting.
  claim if @is_valid() and not result {
    every id: ScanId {
      if @backlog.held.row(id) is some(Held { scan, obstacle: :awaits(_) }) {
        not @feed.is_ready_for(scan)
      }
    }
  }

  @movement is not none or @backlog.has_releases()
}

// Works through unfinished consequences and then the uploads, in order, for at most `max_steps`.
// Returns a receipt for each upload that it reached.
pub fn State.advance(
  edit self,
  uploads: [Upload],
  max_steps: Size,
  max_held: Size,
) -> List<Receipt> {
  spec was_valid = (old self).is_valid()
  claim if was_valid {
    @is_valid() and @follows(old self) and @honors(result, uploads)
  }

  claim if was_valid { @only_adds_accepted(old self, result, uploads) }
  claim if was_valid { @answered_rightly(old self, result, uploads, max_held) }
  claim if was_valid { @refused_rightly(old self) }
  claim identical(@consumers, old @consumers)

  claim if was_valid and max_steps > 0 { @made_progress(old self, result, uploads) }

  var receipts = List<Receipt>()
  for steps in 0..max_steps {
    invariant if was_valid { @is_run_from(old self, receipts, uploads, max_held) }
    invariant if steps == 0 { identical(self, old self) and receipts.is_empty() }
    invariant if was_valid and steps > 0 { @made_progress(old self, receipts, uploads) }

    spec before = self
    if @is_busy() {
      @work()
      proof if was_valid {
        run_works(old self, before, self, receipts, uploads, max_held)
      }
    } else {
      receipt = @accept(uploads.get(receipts.size) else break, max_held)
      proof if was_valid {
        run_accepts(old self, before, self, receipts, uploads, max_held, receipt)
      }

      receipts.push(receipt)
    }
  }

  receipts
}

// Takes one step of the unfinished movement, or else of the oldest release.
fn State.work(edit self) {
  claim if (old self).is_valid() {
    @is_one_step_from(old self) and @only_adds_accepted(old self, [], [])
  }

  claim if (old self).is_valid() and (old self).is_busy() { @work_left() < (old self).work_left() }

  if @movement is some(movement) {
    @continue_movement(movement)
  } else if @backlog.next_released() is some(upload) {
    _ = @place(upload)
  }
}

fn State.continue_movement(edit self, movement: Movement) {
  proved require @movement == some(movement)
  claim if (old self).is_valid() {
    @is_one_step_from(old self) and @only_adds_accepted(old self, [], [])
  }

  claim if (old self).is_valid() { @work_left() < (old self).work_left() }

  next = @nesting.next_inside(movement.container, movement.reached)
  proof if next is some(item) {
    nesting.leaves_fewer(@nesting, movement.container, movement.reached, item)
  }

  if next is some(item) and is_parcel(item) { @feed.carry(item) }
  @movement = next.map(reached => Movement { container: movement.container, reached })
}

// Sending the same scan again changes nothing, so a depot can always retry.
fn State.accept(edit self, upload: Upload, max_held: Size) -> Receipt {
  proved require not @is_busy()
  spec was_valid = (old self).is_valid()
  claim if was_valid { @is_one_step_from(old self) }
  claim if was_valid {
    @honors([result], [upload]) and @only_adds_accepted(old self, [result], [upload])
  }

  claim if was_valid { (old self).is_answer_to(upload, result, max_held) }

  if @feed.delivered_scan(upload.id) is some(known) {
    return if known == upload.scan { :accepted(:delivered) } else { :rejected(:conflict) }
  }

  if @backlog.held.get(upload.id) is some(known) {
    if known.scan != upload.scan { return :rejected(:conflict) }
    return :accepted(:held(known.obstacle))
  }

  // A full backlog never keeps out a scan that can be delivered, since only those can empty it.
  status = @place(upload)
  if status is :held(_) and @backlog.held.size() > max_held {
    @backlog.remove(upload.id)
    return :rejected(:full)
  }

  :accepted(status)
}

// Delivers a scan that's new or held, or else records why it can't be delivered yet.
fn State.place(edit self, upload: Upload) -> Status {
  proved require @movement is none
  claim if (old self).is_valid() and (old @feed).scan(upload.id) is none {
    @is_valid() and @has_status(upload.id, result) and every id: ScanId {
      @scan(id) == if id == upload.id { some(upload.scan) } else { (old self).scan(id) }
    }
  }

  claim @feed.extends(old @feed)
  claim if (old self).is_valid() and (old @backlog).is_due(upload.id) {
    @work_left() < (old self).work_left()
  }

  claim every id: ScanId {
    id == upload.id or @backlog.held.row(id) == (old @backlog).held.row(id)
  }

  // A scan that's ready is delivered, unless it would put a container inside itself.
  claim (old self).is_verdict_on(upload.scan, result)
  claim if result is :held(obstacle) {
    identical(self, State { ..old self, backlog: @backlog })
      and identical(@backlog.releases, (old @backlog).releases)
      and @backlog.held.differs_only_at((old @backlog).held, upload.id)
      and @backlog.held.row(upload.id) == some(Held { scan: upload.scan, obstacle })
  }

  // Only a delivered scan changes what's inside what, and only for the item that it's about.
  spec item = upload.scan.item()
  claim @nesting.differs_only_at(old @nesting, item)
  claim @nesting.container_of(item) == match (result, upload.scan.action) {
    (:delivered, :pack) => some(upload.scan.container())
    (:delivered, :unpack) => none
    else => (old @nesting).container_of(item)
  }

  proof nesting.walk_begins(@nesting, item)
  awaited = @feed.undelivered_predecessors(upload.scan)
  if not awaited.is_empty() { return @hold(upload, :awaits(awaited)) }
  if @apply(upload.scan) is some(refusal) { return @hold(upload, :refused(refusal)) }

  @feed.deliver(upload)
  @backlog.release(upload.id, @feed.size)
  :delivered
}

fn State.apply(edit self, scan: Scan) -> Refusal? {
  match scan.action {
    :pack => return @nesting.pack(scan.item(), scan.container())
    :unpack => @nesting.unpack(scan.item())
    :move => if is_container(scan.item()) {
      @movement = Movement { container: scan.item(), reached: scan.item() }
    }
  }

  none
}

fn State.hold(edit self, upload: Upload, obstacle: Obstacle) -> Status {
  @backlog.hold(upload, obstacle)
  :held(obstacle)
}
