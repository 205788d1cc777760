// The text of each reply, with its line endings.
import ./feed { Entry }
import ./rejection { Rejection }
import ./state { Receipt }

pub fn rejection(reason: Rejection) -> Text { "ERR {reason.name}\n" }

pub fn receipt(answer: Receipt) -> Text {
  match answer {
    :accepted(status) => "OK {status.name}\n"
    :rejected(reason) => rejection(reason)
  }
}

pub fn entries(found: [Entry]) -> Text { listing(found.map(entry => entry_line(entry))) }

fn entry_line(entry: Entry) -> Text {
  Entry { position, id, scan } = entry
  event = "{position} {id} MOVE {scan.links[0].item}"
  if scan.note.is_empty() { event } else { "{event} -- {scan.note}" }
}

fn listing(lines: [Text]) -> Text {
  var text = "OK {lines.size}\n"
  for line in lines { text.add("{line}\n") }

  text
}
