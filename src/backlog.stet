// The scans that have been accepted but not delivered.
import server/store
import ./nesting { Refusal }
import ./scan { Scan, ScanId, Upload }

pub type Obstacle =
  | awaits(List<ScanId>)  // The predecessors that were undelivered when it was last looked at.
  | refused(Refusal)      // It has been set aside.

pub data Held { scan: Scan, obstacle: Obstacle }

pub spec fn Held.awaits(self, id: ScanId) -> Bool { @obstacle is :awaits(ids) and ids.has(id) }

pub data HeldIndexes { awaited: store.Index<ScanId>, aside: store.Index<ScanId> }

pub HeldIndexes is store.Indexes<ScanId, Held> {
  fn add_keys(edit self, id: ScanId, held: Held) {
    claim every key: ScanId {
      @awaited.has(key) == ((old @awaited).has(key) or held.awaits(key))
    }

    match held.obstacle {
      :awaits(predecessors) => for at, predecessor in predecessors {
        invariant every key: ScanId {
          @awaited.has(key) == ((old @awaited).has(key) or predecessors[..at].has(key))
        }

        @awaited.add(predecessor)
      }
      :refused(_) => @aside.add(id)
    }
  }
}

pub type Backlog {
  pub readonly held: store.Table<ScanId, Held, store.InMemory, HeldIndexes> = store.Table(),

  // Delivered scans that may still be awaited, by their position in the feed.
  pub readonly releases: store.Table<Int, ScanId> = store.Table(),
}

pub Backlog is store.Tables

pub fn Backlog.new() -> Backlog { Backlog {} }

pub spec fn Backlog.scan(self, id: ScanId) -> Scan? { @held.row(id)?.scan }

pub spec fn Backlog.refusal(self, id: ScanId) -> Refusal? {
  if @held.row(id) is some(Held { obstacle: :refused(refusal), .. }) { refusal } else { none }
}

pub spec fn Backlog.is_awaited(self, id: ScanId) -> Bool {
  any waiter: ScanId { @held.row(waiter) is some(held) and held.awaits(id) }
}

pub spec fn Backlog.is_released(self, id: ScanId) -> Bool {
  any position: Int { @releases.row(position) == some(id) }
}

spec fn awaits_any(held: Held, releases: store.Table<Int, ScanId>) -> Bool {
  any position: Int { releases.row(position) is some(id) and held.awaits(id) }
}

// Whether the scan awaits one that has been delivered, and so has to be looked at again.
pub spec fn Backlog.is_due(self, id: ScanId) -> Bool {
  @held.row(id) is some(held) and awaits_any(held, @releases)
}

pub spec fn Backlog.count_due(self) -> Int {
  claim result >= 0

  releases = @releases
  @held.sum(held => Int(awaits_any(held, releases)))
}

// Whether each release that some scan awaits has been kept.
pub spec fn Backlog.keeps_releases_of(self, before: Backlog) -> Bool {
  every id: ScanId {
    if before.is_released(id) and @is_awaited(id) { @is_released(id) }
  }
}

pub fn Backlog.hold(edit self, upload: Upload, take obstacle: Obstacle) {
  claim if (old self).is_due(upload.id) and not @is_due(upload.id) {
    @count_due() < (old self).count_due()
  }

  @held.put(upload.id, Held { scan: upload.scan, obstacle })
}

// The scans that await this one go on waiting.
pub fn Backlog.remove(edit self, id: ScanId) { @held.remove(id) }

// The scans that have been set aside, in the order of their ids.
pub fn Backlog.set_aside(self, after: ScanId?, limit: Size) -> List<(ScanId, Held)> {
  @held.all_by(it => it.aside).after(after).limit(limit).to_list()
}

// Records that a scan has been delivered at this position.
pub fn Backlog.release(edit self, id: ScanId, position: Size) {
  claim @held.row(id) is none
    and every other: ScanId { other == id or @held.row(other) == (old @held).row(other) }
  claim @keeps_releases_of(old self) and if @is_awaited(id) { @is_released(id) }
  claim if (old self).scan(id) is not none { @held.size() < (old @held).size() }
  claim every other: ScanId {
    if @is_released(other) { other == id or (old self).is_released(other) }
  }

  if @held.has(id) { @held.remove(id) }
  if @held.count_by(it => it.awaited, id) > 0 { @releases.insert(position, id) }
}

pub fn Backlog.has_releases(self) -> Bool {
  claim result or every id: ScanId { not @is_released(id) }

  @releases.size() > 0
}

// Returns a scan that awaits the oldest release, for the caller to deliver or to hold again. If
// there's none left, it forgets that release.
pub fn Backlog.next_released(edit self) -> Upload? {
  claim identical(@held, old @held) and @keeps_releases_of(old self)
  claim if result is some(upload) {
    @scan(upload.id) == some(upload.scan) and @refusal(upload.id) is none
  }

  claim every id: ScanId {
    if @is_released(id) { (old self).is_released(id) }
  }

  claim match result {
    some(upload) => identical(self, old self) and @is_due(upload.id)
    none => @releases.size() < (old @releases).size() or (old @releases).size() == 0
  }

  [(position, released)] = @releases.all().limit(1).to_list() else return none
  [(id, held)] = @held.all_with_key(it => it.awaited, released).limit(1).to_list() else {
    @releases.remove(position)
    return none
  }

  Upload { id, scan: held.scan }
}
