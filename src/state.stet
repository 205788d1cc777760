// The stored data, and the order in which scans pass from the backlog to the feed.
//
// One scan can carry any number of parcels and release any number of other scans. So that work is
// done in small steps, which may span several changes and a restart, and no new scan is accepted
// until it's finished.
import server/saved_state
import server/store
import ./backlog { Backlog, Obstacle }
import ./consumers { Consumer, Consumers }
import ./feed { Entry, Feed }
import ./nesting { Nesting, Refusal }
import ./rejection { Rejection }
import ./scan { Item, Scan, ScanId, Upload, is_container, is_parcel }

pub type Status = delivered | held(Obstacle)

// The answer to an upload. A rejection is a value, since it mustn't undo the rest of its batch.
pub type Receipt = accepted(Status) | rejected(Rejection)

// A container's movement whose parcels don't all have their events yet.
data Movement { container: Item, reached: Item }

pub type State {
  pub readonly feed: Feed = Feed(),
  pub readonly backlog: Backlog = Backlog(),
  pub readonly nesting: Nesting = Nesting(),
  movement: Movement? = none,
  consumers: Consumers = Consumers(),
}

pub State is store.Tables

pub const database = saved_state.Database<State>.new()

pub fn State.new() -> State { State {} }

pub State is saved_state.Stored {
  fn rules(_before: State, _after: State, edit _tx: saved_state.Tx) {}
}

// ## Consumers

pub fn State.has_unread(self, consumer: Consumer) -> Bool {
  @consumers.position(consumer) < @feed.size
}

// The first events that the consumer hasn't acknowledged.
pub fn State.unread(self, consumer: Consumer, limit: Size) -> List<Entry> {
  @feed.entries_after(@consumers.position(consumer), limit)
}

pub fn State.acknowledge(edit self, consumer: Consumer, position: Size) -> Size fails Rejection {
  @consumers.acknowledge(consumer, position, @feed.size)
}

// ## Corrections

pub fn State.status(self, id: ScanId) -> Status fails Rejection {
  if @backlog.held.get(id) is some(held) { return :held(held.obstacle) }
  if @feed.delivered_scan(id) is none { fail Rejection.absent }
  :delivered
}

// Drops a scan that hasn't been delivered, so that a correction can take its id.
pub fn State.withdraw(edit self, id: ScanId) fails Rejection {
  if @status(id) is :delivered { fail Rejection.delivered }
  @backlog.remove(id)
}

// ## Delivery

// Whether the last scan that was accepted still has consequences to work through.
pub fn State.is_busy(self) -> Bool { @movement is not none or @backlog.has_releases() }

// Works through unfinished consequences and then the uploads, in order, for at most `max_steps`.
// Returns a receipt for each upload that it reached.
pub fn State.advance(
  edit self,
  uploads: [Upload],
  max_steps: Size,
  max_held: Size,
) -> List<Receipt> {
  var receipts = List<Receipt>()
  for _ in 0..max_steps {
    if @movement is some(movement) {
      @continue_movement(movement)
    } else if @backlog.has_releases() {
      if @backlog.next_released() is some(upload) { _ = @place(upload) }
    } else {
      receipts.push(@accept(uploads.get(receipts.size) else break, max_held))
    }
  }

  receipts
}

fn State.continue_movement(edit self, movement: Movement) {
  next = @nesting.next_inside(movement.container, movement.reached)
  if next is some(item) and is_parcel(item) { @feed.carry(item) }
  @movement = next.map(reached => Movement { container: movement.container, reached })
}

// Sending the same scan again changes nothing, so a depot can always retry.
fn State.accept(edit self, upload: Upload, max_held: Size) -> Receipt {
  if @feed.delivered_scan(upload.id) is some(known) {
    return if known == upload.scan { :accepted(:delivered) } else { :rejected(:conflict) }
  }

  if @backlog.held.get(upload.id) is some(known) {
    if known.scan != upload.scan { return :rejected(:conflict) }
    return :accepted(:held(known.obstacle))
  }

  // A full backlog never keeps out a scan that can be delivered, since only those can empty it.
  status = @place(upload)
  if status is :held(_) and @backlog.held.size() > max_held {
    @backlog.remove(upload.id)
    return :rejected(:full)
  }

  :accepted(status)
}

// Delivers a scan that's new or held, or else records why it can't be delivered yet.
fn State.place(edit self, upload: Upload) -> Status {
  awaited = @feed.undelivered_predecessors(upload.scan)
  if not awaited.is_empty() { return @hold(upload, :awaits(awaited)) }
  if @apply(upload.scan) is some(refusal) { return @hold(upload, :refused(refusal)) }

  @feed.deliver(upload)
  @backlog.release(upload.id, @feed.size)
  :delivered
}

fn State.apply(edit self, scan: Scan) -> Refusal? {
  match scan.action {
    :pack => return @nesting.pack(scan.item(), scan.container())
    :unpack => @nesting.unpack(scan.item())
    :move => if is_container(scan.item()) {
      @movement = Movement { container: scan.item(), reached: scan.item() }
    }
  }

  none
}

fn State.hold(edit self, upload: Upload, obstacle: Obstacle) -> Status {
  @backlog.hold(upload, obstacle)
  :held(obstacle)
}
