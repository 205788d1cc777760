// The text of each reply, with its line endings.
import ./backlog { Pending }
import ./blockers { Blocker }
import ./feed { Entry }
import ./rejection { Rejection }
import ./scan { Note, Scan, ScanId, Upload }
import ./state { Receipt, Status }

pub fn rejection(reason: Rejection) -> Text {
  if reason is :version(present) { "ERR version {present}\n" } else { "ERR {reason.name}\n" }
}

pub fn receipt(answer: Receipt) -> Text {
  match answer {
    :accepted(found) => status(found)
    :rejected(reason) => rejection(reason)
  }
}

pub fn status(found: Status) -> Text {
  match found {
    :delivered => "OK delivered\n"
    :pending(:awaits(predecessors)) => "OK held {predecessors.join(" ")}\n"
    :pending(:aside(reason)) => "OK aside {reason.name}\n"
    :written_off => "OK lost\n"
    :late => "OK late\n"
  }
}

pub fn set_aside(found: [(ScanId, Pending)]) -> Text {
  listing(found.map(((id, pending)) => {
    :aside(reason) = pending.obstacle else panic("the scan was set aside")
    with_note("{id} {reason.name} {describe(pending.scan)}", pending.scan.note)
  }))
}

// Each scan as the line that would upload it.
pub fn uploads(found: [Upload]) -> Text { listing(found.map(upload => upload_line(upload))) }

fn upload_line(upload: Upload) -> Text {
  Upload { id, scan } = upload
  links = scan.links.map(link => "{link.item}@{link.previous else "-"}")
  with_note("{scan.action.name.upper_ascii()} {id} {links.join(" ")}", scan.note)
}

pub fn blockers(found: [Blocker]) -> Text {
  listing(found.map(blocker => "{blocker.id} {blocker.parcels} {blocker.cause.name}"))
}

pub fn ids(found: [ScanId]) -> Text { listing(found) }

pub fn entries(found: [Entry]) -> Text { listing(found.map(entry => entry_line(entry))) }

fn entry_line(entry: Entry) -> Text {
  event = match entry.content {
    :gap(scan, gap) => with_note("GAP {gap.item} {gap.written_off}", scan.note)
    :own(scan) => with_note(describe(scan), scan.note)
    :carry(scan, parcel) => with_note("CARRY {parcel} {scan.item()}", scan.note)
    :written_off(note) => with_note("LOST", note)
  }

  "{entry.position} {entry.id} {event}"
}

fn with_note(line: Str, note: Note) -> Text {
  if note.is_empty() { line } else { "{line} -- {note}" }
}

fn describe(scan: Scan) -> Text {
  match scan.action {
    :move => "MOVE {scan.item()}"
    :pack => "PACK {scan.item()} {scan.container()}"
    :unpack => "UNPACK {scan.item()} {scan.container()}"
    :lift => "LIFT {scan.item()} {scan.container()}"
  }
}

fn listing(lines: [Text]) -> Text {
  var text = "OK {lines.size}\n"
  for line in lines { text.add("{line}\n") }

  text
}
