// Parses a line into a request. README.md lists the commands.
import ./rejection { Rejection }
import ./scan { Item, Link, Note, Scan, ScanId, Upload, max_links }

pub type Request = upload(Upload)

pub fn parse(line: [u8]) -> Request {
  (command, rest) = line.cut(' ')
  arguments = (rest else []).utf8()
  match command.utf8() else "" {
    "MOVE" => :upload(parse_upload(arguments else fail Rejection.bad))
    else => fail Rejection.unknown
  }
}

fn parse_upload(arguments: Str) -> Upload {
  (head, note) = arguments.cut_text(" -- ")
  words = head.words().list()
  if not 1 <= words.size - 1 <= max_links { fail Rejection.bad }
  scan = Scan {
    links: words[1..].map(word => parse_link(word)),
    note: Note.of(note else "") else fail Rejection.bad,
  }

  Upload { id: parse_id(words[0]), scan }
}

// A link is ITEM@PREVIOUS, or ITEM@- for an item's first event.
fn parse_link(word: Str) -> Link {
  (label, some(previous)) = word.cut('@') else fail Rejection.bad
  Link {
    item: Item.of(label) else fail Rejection.bad,
    previous: if previous == "-" { none } else { parse_id(previous) },
  }
}

fn parse_id(word: Str) -> ScanId { ScanId.of(word) else fail Rejection.bad }
