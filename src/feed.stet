// The ordered feed of events, which only ever grows. It's on disk, along with every delivered scan.
import server/store
import ./scan { Item, Scan, ScanId, Upload }

// A scan's own event comes first. A movement's is followed by one for each parcel that it carried.
data Event { scan: ScanId, carried: Item? }

pub type Feed {
  pub readonly size: Size = 0,
  latest: ScanId? = none,  // the scan that was delivered last
  events: store.Table<Int, Event, store.OnDisk> = store.Table(),  // by position, from 1
  delivered: store.Table<ScanId, Scan, store.OnDisk> = store.Table(),
}

pub Feed is store.Tables

pub fn Feed.new() -> Feed { Feed {} }

pub fn Feed.delivered_scan(self, id: ScanId) -> Scan? { @delivered.get(id) }

pub fn Feed.undelivered_predecessors(self, scan: Scan) -> List<ScanId> {
  var undelivered = List<ScanId>()
  for id in scan.predecessors() {
    if not @delivered.has(id) { undelivered.push_unique(id) }
  }

  undelivered
}

// Adds a scan's own event.
pub fn Feed.deliver(edit self, upload: Upload) {
  @delivered.insert(upload.id, upload.scan)
  @latest = upload.id
  @append(Event { scan: upload.id, carried: none })
}

// Adds an event for a parcel that the latest scan carried.
pub fn Feed.carry(edit self, parcel: Item) {
  @append(Event { scan: @latest else panic("a movement was delivered"), carried: parcel })
}

fn Feed.append(edit self, take event: Event) {
  @size += 1
  @events.insert(@size, event)
}

// An event as a consumer sees it.
pub data Entry { position: Int, id: ScanId, scan: Scan, carried: Item? }

pub fn Feed.entries_after(self, position: Size, limit: Size) -> List<Entry> {
  @events.all().after(position).limit(limit).to_list().map(((at, event)) => Entry {
    position: at,
    id: event.scan,
    scan: @delivered.get(event.scan) else panic("an event's scan is kept"),
    carried: event.carried,
  })
}
