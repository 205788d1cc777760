// The scans that have been withdrawn. They're kept for good, so they're on disk.
import fnv
import server/store
import ./scan { Scan, ScanId, Upload }

pub type Withdrawals {
  // A digest finds a scan at once, however many have been withdrawn under its id. A row has all
  // of those that share the digest.
  scans: store.Table<(ScanId, u64), List<Scan>, store.OnDisk> = store.Table(),
  counts: store.Table<ScanId, Size, store.OnDisk> = store.Table(),  // how many each id has had
}

pub Withdrawals is store.Tables

pub fn Withdrawals.new() -> Withdrawals { Withdrawals {} }

// This is part of a saved key, so it mustn't change.
fn digest(scan: Scan) -> u64 {
  var hash = fnv.hash_64(scan.action.name)
  for link in scan.links {
    hash = fnv.hash_64(link.item, hash)
    if link.previous is some(id) { hash = fnv.hash_64(id, hash) }
  }

  fnv.hash_64(scan.note, hash)
}

pub spec fn Withdrawals.includes(self, id: ScanId, scan: Scan) -> Bool {
  opaque
  @scans.row((id, digest(scan))) is some(found) and found.has(scan)
}

// How many of the id's versions have been withdrawn.
pub spec fn Withdrawals.count(self, id: ScanId) -> Int { @counts.row(id) else 0 }

// Whether this is `before` with just that scan added.
pub spec fn Withdrawals.adds(self, before: Withdrawals, id: ScanId, scan: Scan) -> Bool {
  (every other: ScanId { @count(other) == before.count(other) + Int(other == id) })
    and every other: Upload {
      @includes(other.id, other.scan)
        == (before.includes(other.id, other.scan) or (other.id == id and other.scan == scan))
    }
}

pub fn Withdrawals.has(self, upload: Upload) -> Bool {
  claim result == @includes(upload.id, upload.scan)

  @scans.get((upload.id, digest(upload.scan))) is some(found) and found.has(upload.scan)
}

// The version of the scan that has this id. Only a withdrawal lets an id take another.
pub fn Withdrawals.present_version(self, id: ScanId) -> Int {
  claim result == @count(id) + 1

  (@counts.get(id) else 0) + 1
}

pub fn Withdrawals.add(edit self, id: ScanId, scan: Scan) {
  claim @adds(old self, id, scan)

  key = (id, digest(scan))
  @scans.put(key, (@scans.get(key) else []) + [scan])
  @counts.put(id, @present_version(id))
}
