// The scans that have been accepted but not delivered.
import server/store
import ./nesting { Refusal }
import ./scan { Scan, ScanId, Upload }

pub type Obstacle =
  | awaits(List<ScanId>)  // The predecessors that were undelivered when it was last looked at.
  | refused(Refusal)      // It has been set aside.

pub data Held { scan: Scan, obstacle: Obstacle }

pub data HeldIndexes { awaited: store.Index<ScanId>, aside: store.Index<ScanId> }

pub HeldIndexes is store.Indexes<ScanId, Held> {
  fn add_keys(edit self, id: ScanId, held: Held) {
    match held.obstacle {
      :awaits(predecessors) => for predecessor in predecessors { @awaited.add(predecessor) }
      :refused(_) => @aside.add(id)
    }
  }
}

pub type Backlog {
  pub readonly held: store.Table<ScanId, Held, store.InMemory, HeldIndexes> = store.Table(),

  // Delivered scans that may still be awaited, by their position in the feed.
  pub readonly releases: store.Table<Int, ScanId> = store.Table(),
}

pub Backlog is store.Tables

pub fn Backlog.new() -> Backlog { Backlog {} }

pub spec fn Backlog.scan(self, id: ScanId) -> Scan? { @held.row(id)?.scan }

pub fn Backlog.hold(edit self, upload: Upload, take obstacle: Obstacle) {
  @held.put(upload.id, Held { scan: upload.scan, obstacle })
}

// The scans that await this one go on waiting.
pub fn Backlog.remove(edit self, id: ScanId) { @held.remove(id) }

// The scans that have been set aside, in the order of their ids.
pub fn Backlog.set_aside(self, after: ScanId?, limit: Size) -> List<(ScanId, Held)> {
  @held.all_by(it => it.aside).after(after).limit(limit).to_list()
}

// Records that a scan has been delivered at this position.
pub fn Backlog.release(edit self, id: ScanId, position: Size) {
  if @held.has(id) { @held.remove(id) }
  if @held.count_by(it => it.awaited, id) > 0 { @releases.insert(position, id) }
}

pub fn Backlog.has_releases(self) -> Bool { @releases.size() > 0 }

// Returns a scan that awaits the oldest release, for the caller to deliver or to hold again. If
// there's none left, it forgets that release.
pub fn Backlog.next_released(edit self) -> Upload? {
  claim identical(@held, old @held)
  claim if result is some(upload) { @scan(upload.id) == some(upload.scan) }

  [(position, released)] = @releases.all().limit(1).to_list() else return none
  [(id, held)] = @held.all_with_key(it => it.awaited, released).limit(1).to_list() else {
    @releases.remove(position)
    return none
  }

  Upload { id, scan: held.scan }
}
