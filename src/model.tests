// Checks the queue against plain lists and maps, which share none of its code.
import random { Rng }
import ./blockers { Blocker }
import ./feed { Entry, Gap }
import ./helpers { roomy }
import ./nesting { AsideReason }
import ./room { Capacity }
import ./scan { Action, Item, Link, Note, Scan, ScanId, Submission, Upload, WriteOff }
import ./state { Receipt, State, Status }

const containers: List<Item> = ["c:1", "c:2", "c:3", "c:4"]
const parcels: List<Item> = ["p:1", "p:2", "p:3", "p:4"]

fn pick(edit rng: Rng, items: [Item]) -> Item { items[rng.below(items.size)] }

// An action, and the one or two items that it's about.
fn random_action(edit rng: Rng) -> (Action, List<Item>) {
  item = pick(edit rng, containers + parcels)
  match rng.below(8) {
    0 | 1 => (:move, [item])
    2 => (:unpack, [item, pick(edit rng, containers)])
    3 => (:lift, [item, pick(edit rng, containers)])
    else => (:pack, [item, pick(edit rng, containers)])
  }
}

fn as_submissions(uploads: [Upload]) -> List<Submission> {
  uploads.map(it => Submission.upload(it))
}

// What's directly inside what.
type World { places: Map<Item, Item> = Map() }

fn World.around(self, item: Item) -> List<Item> {
  container = @places.get(item) else return []
  [container] + @around(container)
}

fn World.parcels_in(self, container: Item) -> List<Item> {
  parcels.filter(parcel => @around(parcel).has(container))
}

// The containers that the scan would put its item in, from the inside out.
fn World.entered_by(self, scan: Scan) -> List<Item> {
  match scan.action {
    :move | :unpack => []
    :pack => [scan.links[1].item] + @around(scan.links[1].item)
    :lift => @around(scan.links[1].item)
  }
}

fn World.aside_reason(self, scan: Scan) -> AsideReason? {
  level = try @entered_by(scan).find(scan.links[0].item)
  if level == 0 { :into_itself } else { :into_own_contents }
}

fn World.is_impossible(self, scan: Scan) -> Bool { @aside_reason(scan) is not none }

// Returns the parcels that the scan carries.
fn World.apply(edit self, scan: Scan) -> List<Item> {
  item = scan.links[0].item
  match scan.action {
    :move => return @parcels_in(item)
    :pack => @places[item] = scan.links[1].item
    :unpack => _ = @places.swap_remove(item)
    :lift => match @places.get(scan.links[1].item) {
      some(outer) => @places[item] = outer
      none => _ = @places.swap_remove(item)
    }
  }

  []
}

// Follows the queue a step at a time, and fails the test at the first step that breaks a rule.
type Auditor {
  capacity: Capacity = roomy,
  world: World = World {},
  waiting: Map<ScanId, Scan> = Map(),
  aside: Map<ScanId, Scan> = Map(),
  reasons: Map<ScanId, AsideReason> = Map(),  // why each id's scan was last set aside
  delivered: List<ScanId> = [],
  withdrawn: List<Upload> = [],
  write_offs: Map<ScanId, Note> = Map(),
  late: Map<ScanId, Scan> = Map(),
  unannounced: ScanId? = none,     // a write-off that still needs its event
  gaps: List<(ScanId, Gap)> = [],  // the events since the last one that wasn't a gap
  owed: List<Item> = [],           // the parcels that still need an event for the latest movement
  position: Size = 0,
}

fn Auditor.is_settled(self, id: ScanId) -> Bool { @delivered.has(id) or @write_offs.has(id) }

fn Auditor.is_ready(self, scan: Scan) -> Bool {
  scan.links.all(link => link.previous.map(id => @is_settled(id)) else true)
}

fn Auditor.gaps_of(self, scan: Scan) -> List<Gap> {
  List.filled_by(scan.links.size, at => at).filter_map(at => {
    Link { item, previous } = scan.links[at]
    written_off = try previous
    is_first = not scan.links[..at].has(scan.links[at])
    if is_first and @write_offs.has(written_off) { some(Gap { item, written_off }) } else { none }
  })
}

fn Auditor.check_event(edit self, entry: Entry) {
  @position += 1
  expect entry.position == @position
  match entry.content {
    :gap(scan, gap) => {
      expect @owed == [] and @waiting.get(entry.id) == scan
      @gaps.push((entry.id, gap))
    }
    :own(scan) => {
      expect @owed == [] and @unannounced is none
      expect replace(edit @gaps, []) == @gaps_of(scan).map(gap => (entry.id, gap))
      expect @waiting.swap_remove(entry.id) == scan
      expect @is_ready(scan) and not @world.is_impossible(scan)
      @owed = @world.apply(scan)
      @delivered.push(entry.id)
    }
    :carry(_, parcel) => {
      expect @delivered.last() == entry.id and @owed.has(parcel)
      @owed.retain(other => other != parcel)
    }
    :written_off(note) => {
      expect @owed == [] and @gaps == []
      expect @unannounced.take() == entry.id and @write_offs.get(entry.id) == note
    }
  }
}

fn Auditor.check_step(edit self, state: State) {
  for entry in state.feed.entries_after(@position, 100) { @check_event(entry) }
  expect @gaps == [] and @unannounced is none
  for (id, _) in state.backlog.set_aside(none, 100) {
    if @aside.has(id) { continue }
    scan = @waiting.swap_remove(id) else panic("it set aside a scan that wasn't waiting")
    expect @is_ready(scan)
    @reasons[id] = @world.aside_reason(scan) else panic("it set aside a scan that was possible")
    @aside[id] = scan
  }

  for container in containers {
    var inside = List<Item>()
    state.nesting.search(container, label => {
      inside.push(Item(label))
      false
    })

    expect inside.sorted() == @world.places.filter((_, place) => place == container).keys().sorted()
  }
}

fn Auditor.aside_reason(self, id: ScanId) -> AsideReason? {
  if @aside.has(id) { @reasons.get(id) } else { none }
}

fn Auditor.status(self, id: ScanId) -> Status? {
  if @delivered.has(id) { return :delivered }
  if @late.has(id) { return :late }
  if @write_offs.has(id) { return :written_off }
  if @aside_reason(id) is some(reason) { return :pending(:aside(reason)) }

  var awaited = List<ScanId>()
  for link in (try @waiting.get(id)).links {
    if link.previous is some(named) and not @is_settled(named) { awaited.push_unique(named) }
  }

  :pending(:awaits(awaited))
}

// Reads the scans that are set aside a page at a time.
fn Auditor.check_aside(self, state: State, page_size: Size) {
  var after: ScanId? = none
  for ids in @aside.keys().sorted().chunks(page_size) {
    expect state.backlog.set_aside(after, page_size)
        .map(((id, pending)) => (id, some(pending.scan)))
      == ids.map(id => (id, @aside.get(id)))
    after = ids.last()
  }

  expect state.backlog.set_aside(after, page_size) == []
}

// Reads the first page of the scans that await each id, and then the rest.
fn Auditor.check_waiting(self, state: State, ids: [ScanId], page_size: Size) {
  for id in ids {
    waiters = @waiting
      .map((other, scan) => Upload { id: other, scan })
      .filter(it => @status(it.id) is some(:pending(:awaits(awaited))) and awaited.has(id))
      .sorted_by(it => it.id[..])
    page = state.backlog.waiting_for(id, none, page_size)
    expect page == waiters.first_items(page_size)
    expect page + state.backlog.waiting_for(id, page.last()?.id, 99) == waiters
  }
}

// Every scan has its true status, which is also the answer to a repeat of it.
fn Auditor.check_statuses(self, edit state: State, ids: [ScanId]) {
  for id in ids {
    status = @status(id) else {
      expect state.status(id) fails :absent
      continue
    }

    expect state.status(id) == status
    if status is :written_off { continue }

    scan = @waiting.get(id)
      else @aside.get(id)
      else @late.get(id)
      else state.feed.delivered_scan(id)
      else panic("the scan is kept")
    uploads = [Upload { id, scan }, Upload { id, scan: Scan { ..scan, note: "another" } }]
    expect state.advance(as_submissions(uploads), max_steps: 3, capacity: Capacity {
      scans: 0,
      bytes: 0,
    }) == [:accepted(status), :rejected(:conflict)]
  }
}

// A withdrawn scan is refused, whatever has its id now, and even if the backlog is full.
fn Auditor.check_withdrawn(self, edit state: State) {
  expect state.advance(as_submissions(@withdrawn), max_steps: 999, capacity: Capacity { scans: 0 })
    == @withdrawn.map(_ => Receipt.rejected(:withdrawn))
}

fn Auditor.check_at_rest(self, state: State) {
  expect @owed == []
  expect not @waiting.any((_, scan) => @is_ready(scan))
  expect state.backlog.pending.size() == @waiting.size + @aside.size
  expect state.late_scans(none, 99)
    == @late.map((id, scan) => Upload { id, scan }).sorted_by(it => it.id[..])
}

// The scans that wait for this one, directly or not.
fn Auditor.behind(self, id: ScanId) -> Set<ScanId> {
  var found = Set<ScanId>()
  loop {
    count = found.size
    for other, scan in @waiting {
      if scan.links.any(
        link => link.previous is some(named) and (named == id or found.has(named))
      ) {
        found.add(other)
      }
    }

    if found.size == count { return found }
  }
}

fn Auditor.blocker(self, id: ScanId) -> Blocker? {
  if @is_settled(id) { return none }
  behind = @behind(id)
  cause: blockers.Cause = if @aside.has(id) {
    :aside
  } else if not @waiting.has(id) and not behind.is_empty() {
    :missing
  } else if behind.has(id) and behind.all(other => id <= other or not @behind(other).has(id)) {
    :circular
  } else {
    return none
  }

  stuck = (behind.keys() + [id]).filter_map(other => @waiting.get(other) else @aside.get(other))
  items = stuck.flat_map(scan => scan.links.map(link => link.item))
  count = parcels.count(it => items.has(it) or @world.around(it).any(outer => items.has(outer)))
  Blocker { id, cause, parcels: count }
}

// Checks the whole list, and one that's cut short, where a tie for the last place may go either
// way. Then it checks the pages of missing ids.
fn Auditor.check_blockers(self, state: State, ids: [ScanId], limit: Size) {
  ranked = ids.filter_map(id => @blocker(id)).sorted_by(it => (-it.parcels, it.id[..]))
  expect state.worst_blockers(ids.size) == ranked

  listed = state.worst_blockers(limit)
  expect listed.map(it => it.parcels) == ranked.first_items(limit).map(it => it.parcels)
  expect listed == ranked.filter(it => listed.has(it))

  missing = ranked.filter(it => it.cause is :missing).map(it => it.id).sorted()
  page = state.backlog.missing_ids(none, limit)
  expect page == missing.first_items(limit)
  expect page + state.backlog.missing_ids(page.last(), ids.size) == missing
  expect state.backlog.missing_ids(ids[limit], ids.size) == missing.filter(id => id > ids[limit])
}

fn Auditor.withdraw(edit self, edit state: State, id: ScanId) {
  version = 1 + @withdrawn.count(upload => upload.id == id)
  if (@waiting.swap_remove(id) else @aside.swap_remove(id)) is some(scan) {
    for other in [version - 1, version + 1] {
      expect state.withdraw(id, other) fails :version(version)
    }

    expect state.withdraw(id, version) succeeds
    @withdrawn.push(Upload { id, scan })
  } else if @is_settled(id) {
    expect state.withdraw(id, version) fails :delivered
  } else {
    expect state.withdraw(id, version) fails :absent
  }
}

// Records a write-off, and returns the answer that it has to get.
fn Auditor.write_off(edit self, id: ScanId, note: Note) -> Receipt {
  if @late.has(id) { return :accepted(:late) }
  if @write_offs.has(id) { return :accepted(:written_off) }
  if @delivered.has(id) { return :rejected(:delivered) }
  if @waiting.has(id) or @aside.has(id) { return :rejected(:conflict) }
  if @behind(id).is_empty() { return :rejected(:absent) }
  @write_offs[id] = note
  @unannounced = id
  :accepted(:written_off)
}

fn room_in_containers(item: Item, container: Item) -> Int { max(52, 4 * "{item}{container}".size) }

fn room_in_backlog(scan: Scan) -> Int {
  letters = scan.links.map(link => "{link.item}{link.previous else ""}").join("")
  768 * scan.links.size + 8 * letters.size + scan.note.size
}

fn Auditor.has_room_for(self, id: ScanId, scan: Scan) -> Bool {
  is_awaited = not @behind(id).is_empty()
  if scan.action is :pack | :lift and not is_awaited {
    used = @world.places.map((item, container) => room_in_containers(item, container)).sum()
    needed = room_in_containers(scan.links[0].item, scan.links[1].item)
    if used + needed > @capacity.contents { return false }
  }

  if @is_ready(scan) and not @world.is_impossible(scan) { return true }
  scans = @waiting.values() + @aside.values() + [scan]
  percent = if is_awaited { 105 } else { 100 }
  100 * scans.size <= percent * @capacity.scans
    and 100 * scans.sum(it => room_in_backlog(it)) <= percent * @capacity.bytes
}

// Sends a scan whose id has none.
fn Auditor.upload(edit self, edit state: State, id: ScanId, scan: Scan) {
  receipts = state.advance([:upload(Upload { id, scan })], max_steps: 1, capacity: @capacity)
  if @withdrawn.has(Upload { id, scan }) {
    expect receipts == [:rejected(:withdrawn)]
    return
  }

  if not @write_offs.has(id) and not @has_room_for(id, scan) {
    expect receipts == [:rejected(:full)]
    @check_step(state)
    return
  }

  if @write_offs.has(id) { @late[id] = scan } else { @waiting[id] = scan }
  @check_step(state)
  expect receipts is [:accepted(status)] and @status(id) == status
}

// An operator may ask or withdraw between any two steps of a movement or a release.
fn Auditor.finish_work(edit self, edit state: State, edit rng: Rng, ids: [ScanId]) {
  loop {
    @check_blockers(state, ids, limit: 1 + rng.below(4))
    if not state.is_busy() { break }
    if rng.below(4) == 0 {
      released = @waiting.filter((_, held) => @is_ready(held)).keys()
      @withdraw(edit state, rng.choice(released) else ids[rng.below(ids.size)])
    } else {
      _ = state.advance([], max_steps: 1, capacity: roomy)
    }

    @check_step(state)
  }
}

// Most predecessors have a lower number than the scan, so only a few are in loops.
fn random_scan(edit rng: Rng, ids: [ScanId], number: Int) -> Scan {
  (action, items) = random_action(edit rng)
  links = items.map(item => Link {
    item,
    previous: if rng.below(2) == 0 { none } else { ids[rng.below(min(number + 2, ids.size))] },
  })

  Scan { action, links, note: "" }
}

fn check_history(seed: u64, has_write_offs: Bool, capacity: Capacity) {
  var rng = random.new(seed), state = State(), auditor = Auditor { capacity }
  var numbers = List.filled_by(30, n => n)
  ids = numbers.map(n => ScanId("s{n}"))
  rng.shuffle(edit numbers)

  // The second round corrects some of the scans that are stuck.
  for n in numbers + numbers {
    id = ids[n]
    if has_write_offs {
      request = WriteOff { id: ids[rng.below(ids.size)], note: Note("before {id}") }
      expect state.advance([:write_off(request)], max_steps: 1, capacity: Capacity { scans: 0 })
        == [auditor.write_off(request.id, request.note)]
      auditor.check_step(state)
      auditor.finish_work(edit state, edit rng, ids)
    }

    if auditor.delivered.has(id) or auditor.late.has(id) { continue }
    if auditor.waiting.has(id) or auditor.aside.has(id) or auditor.write_offs.has(id) {
      if rng.below(2) == 0 { continue }
      auditor.withdraw(edit state, id)
    }

    auditor.upload(edit state, id, random_scan(edit rng, ids, n))
    auditor.finish_work(edit state, edit rng, ids)
    auditor.check_at_rest(state)
    auditor.check_withdrawn(edit state)
    auditor.check_statuses(edit state, ids)
    auditor.check_aside(state, page_size: 1 + rng.below(3))
    auditor.check_waiting(state, ids, page_size: 1 + rng.below(3))
  }
}

test "any scans, in any order and with withdrawals and write-offs, are handled by the rules" (
  seed: u64,
  has_write_offs: Bool,
) {
  check_history(seed, has_write_offs, roomy)
}

test "a queue with little room refuses just the scans that the rules say" (seed: u64) {
  var rng = random.new(seed)
  capacity = Capacity {
    scans: 15 + rng.below(10),
    bytes: rng.below(35_000),
    contents: rng.below(400),
  }

  check_history(seed, has_write_offs: rng.below(2) == 0, capacity: capacity)
}

// The ranking takes its shortcuts only once it has scored 64 blockers.
test "the worst of many blockers are listed" (seed: u64) {
  var rng = random.new(seed), state = State(), auditor = Auditor {}
  ids = List.filled_by(500, n => ScanId("s{n}"))
  for n, id in ids {
    if rng.below(2) == 0 { continue }
    scan = random_scan(edit rng, ids, n)
    auditor.waiting[id] = scan
    _ = state.advance([:upload(Upload { id, scan })], max_steps: 1, capacity: roomy)
    auditor.check_step(state)
    while state.is_busy() {
      _ = state.advance([], max_steps: 1, capacity: roomy)
      auditor.check_step(state)
    }
  }

  auditor.check_blockers(state, ids, limit: 1 + rng.below(40))
}

test "each parcel gets its true history, however late the scans arrive" (seed: u64, pace: u8) {
  var rng = random.new(seed), world = World {}, latest = Map<Item, ScanId>()
  var uploads = List<Upload>(), history = List<(Item, ScanId)>()
  for n in 0..60 {
    id = ScanId("s{n}")
    (action, items) = random_action(edit rng)

    // Each scan also names the containers around its items, which leaves no order open.
    touched = items + items.flat_map(item => world.around(item))
    links = touched.map(item => Link { item, previous: latest.get(item) })
    scan = Scan { action, links, note: "" }
    if world.is_impossible(scan) { continue }

    for item in touched { latest[item] = id }
    for item in [items[0]] + world.apply(scan) { history.push((item, id)) }
    uploads.push(Upload { id, scan })
    if rng.below(5) == 0 { uploads.push(Upload { id, scan }) }
  }

  rng.shuffle(edit uploads)
  var state = State(), done = 0
  while done < uploads.size or state.is_busy() {
    done += state.advance(
      as_submissions(uploads[done..]),
      max_steps: Size(pace) + 1,
      capacity: roomy,
    ).size
  }

  events = state.feed.entries_after(0, 999).map(entry => match entry.content {
    :own(scan) => (scan.links[0].item, entry.id)
    :carry(_, parcel) => (parcel, entry.id)
    else => panic("nothing was written off")
  })

  for parcel in parcels {
    expect events.filter(event => event.0 == parcel) == history.filter(event => event.0 == parcel)
  }
}
