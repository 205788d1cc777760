// The pending scans, which have been accepted but not delivered. Each is either held, because it
// awaits a predecessor, or set aside.
import server/store
import ./nesting { AsideReason }
import ./room { Allowance, scan_bytes }
import ./scan { Scan, ScanId, Upload }

pub type Obstacle =
  | awaits(List<ScanId>)  // It's held. These were undelivered when it was last looked at.
  | aside(AsideReason)

pub Obstacle is store.Row { aside as "refused" }

pub data Pending { scan: Scan, obstacle: Obstacle }

pub spec fn Pending.awaits(self, id: ScanId) -> Bool { @obstacle is :awaits(ids) and ids.has(id) }

pub data PendingIndexes { awaited: store.Index<ScanId>, aside: store.Index<ScanId> }

pub PendingIndexes is store.Indexes<ScanId, Pending> {
  fn add_keys(edit self, id: ScanId, pending: Pending) {
    claim every key: ScanId {
      @awaited.has(key) == ((old @awaited).has(key) or pending.awaits(key))
    }

    match pending.obstacle {
      :awaits(predecessors) => for at, predecessor in predecessors {
        invariant every key: ScanId {
          @awaited.has(key) == ((old @awaited).has(key) or predecessors[..at].has(key))
        }

        @awaited.add(predecessor)
      }
      :aside(_) => @aside.add(id)
    }
  }
}

pub type Backlog {
  pub readonly pending: store.Table<ScanId, Pending, store.InMemory, PendingIndexes> =
    store.Table(),

  // Delivered or written-off ids that may still be awaited, by their position in the feed.
  pub readonly releases: store.Table<Int, ScanId> = store.Table(),

  // The running total of `scan_bytes`, which room.stet explains.
  bytes: Int? = none,
}

pub Backlog is store.Tables { pending as "held" }

pub fn Backlog.new() -> Backlog { Backlog {} }

// ## What the claims mean

pub spec fn Backlog.scan(self, id: ScanId) -> Scan? { @pending.row(id)?.scan }

pub spec fn Backlog.aside_reason(self, id: ScanId) -> AsideReason? {
  if @pending.row(id) is some(Pending { obstacle: :aside(reason), .. }) { reason } else { none }
}

pub spec fn Backlog.is_awaited(self, id: ScanId) -> Bool {
  any waiter: ScanId { @pending.row(waiter) is some(pending) and pending.awaits(id) }
}

pub spec fn Backlog.is_released(self, id: ScanId) -> Bool {
  any position: Int { @releases.row(position) == some(id) }
}

spec fn awaits_any(pending: Pending, releases: store.Table<Int, ScanId>) -> Bool {
  any position: Int { releases.row(position) is some(id) and pending.awaits(id) }
}

// Whether the scan awaits one that has been delivered, and so has to be looked at again.
pub spec fn Backlog.is_due(self, id: ScanId) -> Bool {
  @pending.row(id) is some(pending) and awaits_any(pending, @releases)
}

pub spec fn Backlog.count_due(self) -> Int {
  claim result >= 0

  releases = @releases
  @pending.sum(pending => Int(awaits_any(pending, releases)))
}

// Whether each release that some scan awaits has been kept.
pub spec fn Backlog.keeps_releases_of(self, before: Backlog) -> Bool {
  every id: ScanId {
    if before.is_released(id) and @is_awaited(id) { @is_released(id) }
  }
}

pub spec fn Backlog.total_bytes(self) -> Int { @pending.sum(pending => scan_bytes(pending.scan)) }

pub spec fn Backlog.bytes_of(self, id: ScanId) -> Int {
  if @scan(id) is some(scan) { scan_bytes(scan) } else { 0 }
}

pub spec fn Backlog.has_right_total(self) -> Bool { @bytes is none or @bytes == @total_bytes() }

pub spec fn Backlog.has_room_for(self, scan: Scan, allowance: Allowance) -> Bool {
  @pending.size() < allowance.scans and @total_bytes() + scan_bytes(scan) <= allowance.bytes
}

// Whether the backlog is within the allowance, or at least no further over it than `before`.
pub spec fn Backlog.keeps_to(self, allowance: Allowance, before: Backlog) -> Bool {
  @pending.size() <= max(allowance.scans, before.pending.size())
    and @total_bytes() <= max(allowance.bytes, before.total_bytes())
}

// ## Room

pub fn Backlog.would_overfill(self, scan: Scan, allowance: Allowance) -> Bool {
  claim if @has_right_total() { result != @has_room_for(scan, allowance) }

  @pending.size() >= allowance.scans or @used_bytes() + scan_bytes(scan) > allowance.bytes
}

pub fn Backlog.used_bytes(self) -> Int {
  claim if @has_right_total() { result == @total_bytes() }

  if @bytes is some(known) { return known }
  var total = 0
  spec var left = @pending.contents()
  for row in @pending.all() {
    invariant every id: ScanId { identical(left.get(id), _rest.rows_left().get(id)) }
    invariant total + left.entry_list().sum(entry => scan_bytes(entry.value.scan)) == @total_bytes()

    total += scan_bytes(row.value().scan)
    spec left = left.without(row.key())
  }

  total
}

pub fn Backlog.save_total(edit self) {
  claim if (old self).has_right_total() { @has_right_total() }
  claim identical(self, Backlog { ..old self, bytes: @bytes })

  if @bytes is none { @bytes = @used_bytes() }
}

fn Backlog.bytes_without(self, id: ScanId) -> Int {
  @used_bytes() - (@pending.get(id).map(pending => scan_bytes(pending.scan)) else 0)
}

// ## Adding and removing

pub fn Backlog.put(edit self, upload: Upload, take obstacle: Obstacle) {
  claim if (old self).is_due(upload.id) and not @is_due(upload.id) {
    @count_due() < (old self).count_due()
  }

  @bytes = @bytes_without(upload.id) + scan_bytes(upload.scan)
  @pending.put(upload.id, Pending { scan: upload.scan, obstacle })
}

// The scans that await this one go on waiting.
pub fn Backlog.remove(edit self, id: ScanId) {
  @bytes = @bytes_without(id)
  @pending.remove(id)
}

// ## Listings

// The scans that have been set aside, in the order of their ids.
pub fn Backlog.set_aside(self, after: ScanId?, limit: Size) -> List<(ScanId, Pending)> {
  @pending.all_by(it => it.aside).after(after).limit(limit).to_list()
}

// The scans that directly await `id`, in the order of their own ids.
pub fn Backlog.waiting_for(self, id: ScanId, after: ScanId?, limit: Size) -> List<Upload> {
  @pending
    .all_with_key(it => it.awaited, id)
    .after(after)
    .limit(limit)
    .map(row => Upload { id: row.key(), scan: row.value().scan })
}

// The awaited ids that have no scan and aren't written off, in order. It may pass over the id of
// every pending scan, but only once each, however many await it.
pub fn Backlog.missing_ids(self, after: ScanId?, limit: Size) -> List<ScanId> {
  released = @released_ids()
  var found = List<ScanId>(), last = copy after
  while found.size < limit {
    id = @pending.all_by(it => it.awaited).after(last).first()?.walk_key() else break
    if not @pending.has(id) and not released.has(id) { found.push(id) }
    last = id
  }

  found
}

// ## Releases

// These are in the feed, though the queue hasn't yet got to all of the scans that await them.
pub fn Backlog.released_ids(self) -> Set<ScanId> {
  claim every id: ScanId { result.has(id) == @is_released(id) }

  Set.of(@releases.all().values())
}

pub fn Backlog.has_waiter(self, id: ScanId) -> Bool {
  claim result == @is_awaited(id)

  @pending.count_by(it => it.awaited, id) > 0
}

// Records that a scan has been delivered, or its id written off, at this position.
pub fn Backlog.release(edit self, id: ScanId, position: Size) {
  claim @pending.row(id) is none and every other: ScanId {
    other == id or @pending.row(other) == (old @pending).row(other)
  }

  claim @keeps_releases_of(old self) and if @is_awaited(id) { @is_released(id) }
  claim if (old self).scan(id) is not none { @pending.size() < (old @pending).size() }
  claim every other: ScanId {
    if @is_released(other) { other == id or (old self).is_released(other) }
  }

  if @pending.has(id) { @remove(id) }
  if @has_waiter(id) { @releases.insert(position, id) }
}

pub fn Backlog.has_releases(self) -> Bool {
  claim result or every id: ScanId { not @is_released(id) }

  @releases.size() > 0
}

// Returns a scan that awaits the oldest release, for the caller to deliver or to hold again. If
// there's none left, it forgets that release.
pub fn Backlog.next_released(edit self) -> Upload? {
  claim identical(@pending, old @pending) and @keeps_releases_of(old self)
  claim if result is some(upload) {
    @scan(upload.id) == some(upload.scan) and @aside_reason(upload.id) is none
  }

  claim every id: ScanId {
    if @is_released(id) { (old self).is_released(id) }
  }

  claim match result {
    some(upload) => identical(self, old self) and @is_due(upload.id)
    none => @releases.size() < (old @releases).size() or (old @releases).size() == 0
  }

  [(position, released)] = @releases.all().limit(1).to_list() else return none
  [(id, pending)] = @pending.all_with_key(it => it.awaited, released).limit(1).to_list() else {
    @releases.remove(position)
    return none
  }

  Upload { id, scan: pending.scan }
}
