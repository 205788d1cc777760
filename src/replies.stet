// The text of each reply, with its line endings.
import ./feed { Entry }
import ./rejection { Rejection }
import ./scan { Item, Scan }
import ./state { Receipt }

pub fn rejection(reason: Rejection) -> Text { "ERR {reason.name}\n" }

pub fn receipt(answer: Receipt) -> Text {
  match answer {
    :accepted(:delivered) => "OK delivered\n"
    :accepted(:held) => "OK held\n"
    :accepted(:aside(refusal)) => "OK aside {refusal.name}\n"
    :rejected(reason) => rejection(reason)
  }
}

pub fn entries(found: [Entry]) -> Text { listing(found.map(entry => entry_line(entry))) }

fn entry_line(entry: Entry) -> Text {
  Entry { position, id, scan, carried } = entry
  event = "{position} {id} {describe(scan, carried)}"
  if scan.note.is_empty() { event } else { "{event} -- {scan.note}" }
}

fn describe(scan: Scan, carried: Item?) -> Text {
  if carried is some(parcel) { return "CARRY {parcel} {scan.item()}" }
  match scan.action {
    :move => "MOVE {scan.item()}"
    :pack => "PACK {scan.item()} {scan.container()}"
    :unpack => "UNPACK {scan.item()} {scan.container()}"
  }
}

fn listing(lines: [Text]) -> Text {
  var text = "OK {lines.size}\n"
  for line in lines { text.add("{line}\n") }

  text
}
