// Parses a line into a request. README.md lists the commands.
import ./consumers { Consumer }
import ./rejection { Rejection }
import ./scan { Action, Item, Link, Note, Scan, ScanId, Upload, WriteOff, suits }

const max_lines_per_reply = 1_000
const max_wait_seconds = 60

pub type Request =
  | upload(Upload)
  | read_feed(consumer: Consumer, limit: Size, wait: Duration)
  | acknowledge(consumer: Consumer, position: Size)
  | status(ScanId)
  | list_aside(limit: Size, after: ScanId?)
  | list_waiting(id: ScanId, limit: Size, after: ScanId?)
  | list_late(limit: Size, after: ScanId?)
  | list_missing(limit: Size)
  | list_awaited(limit: Size, after: ScanId?)
  | withdraw(id: ScanId, version: Int)
  | write_off(WriteOff)

pub fn parse(line: [u8]) -> Request {
  (first, rest) = line.cut(' ')
  command = first.utf8() else fail Rejection.unknown
  if not is_command(command) { fail Rejection.unknown }

  arguments = (rest else []).utf8() else fail Rejection.bad
  match (command, arguments.words().list()[..]) {
    ("MOVE", _) => :upload(parse_upload(:move, arguments))
    ("PACK", _) => :upload(parse_upload(:pack, arguments))
    ("UNPACK", _) => :upload(parse_upload(:unpack, arguments))
    ("LIFT", _) => :upload(parse_upload(:lift, arguments))
    ("READ", [name, limit]) => :read_feed(parse_consumer(name), parse_limit(limit), 0s)
    ("READ", [name, limit, seconds]) =>
      :read_feed(parse_consumer(name), parse_limit(limit), parse_wait(seconds))
    ("ACK", [name, position]) => :acknowledge(parse_consumer(name), parse_number(position))
    ("STATUS", [id]) => :status(parse_id(id))
    ("ASIDE", [limit]) => :list_aside(parse_limit(limit), none)
    ("ASIDE", [limit, after]) => :list_aside(parse_limit(limit), parse_id(after))
    ("WAITING", [id, limit]) => :list_waiting(parse_id(id), parse_limit(limit), none)
    ("WAITING", [id, limit, after]) =>
      :list_waiting(parse_id(id), parse_limit(limit), parse_id(after))
    ("LATE", [limit]) => :list_late(parse_limit(limit), none)
    ("LATE", [limit, after]) => :list_late(parse_limit(limit), parse_id(after))
    ("MISSING", [limit]) => :list_missing(parse_limit(limit))
    ("AWAITED", [limit]) => :list_awaited(parse_limit(limit), none)
    ("AWAITED", [limit, after]) => :list_awaited(parse_limit(limit), parse_id(after))
    ("WITHDRAW", [id]) => :withdraw(parse_id(id), 1)
    ("WITHDRAW", [id, version]) => :withdraw(parse_id(id), parse_version(version))
    ("WRITEOFF", _) => :write_off(parse_write_off(arguments))
    else => fail Rejection.bad
  }
}

fn is_command(word: Str) -> Bool {
  word is "MOVE" | "PACK" | "UNPACK" | "LIFT" | "READ" | "ACK" | "WITHDRAW" | "WRITEOFF"
    or word is "STATUS" | "ASIDE" | "WAITING" | "LATE" | "MISSING" | "AWAITED"
}

fn parse_upload(action: Action, arguments: Str) -> Upload {
  (head, note) = arguments.cut_text(" -- ")
  words = head.words().list()
  id = parse_id(words.first() else fail Rejection.bad)
  links = words[1..].map(word => parse_link(word))
  if not suits(action, links) { fail Rejection.bad }
  Upload { id, scan: Scan { action, links, note: parse_note(note) } }
}

fn parse_write_off(arguments: Str) -> WriteOff {
  (head, note) = arguments.cut_text(" -- ")
  [id] = head.words().list()[..] else fail Rejection.bad
  WriteOff { id: parse_id(id), note: parse_note(note) }
}

fn parse_note(text: Str?) -> Note { Note.of(text else "") else fail Rejection.bad }

// A link is ITEM@PREVIOUS, or ITEM@- for an item's first event.
fn parse_link(word: Str) -> Link {
  (label, some(previous)) = word.cut('@') else fail Rejection.bad
  Link {
    item: Item.of(label) else fail Rejection.bad,
    previous: if previous == "-" { none } else { parse_id(previous) },
  }
}

fn parse_id(word: Str) -> ScanId { ScanId.of(word) else fail Rejection.bad }

fn parse_consumer(word: Str) -> Consumer { Consumer.of(word) else fail Rejection.bad }

fn parse_limit(word: Str) -> Size {
  limit = parse_number(word)
  if not 1 <= limit <= max_lines_per_reply { fail Rejection.bad }
  limit
}

// A version may be any positive whole number. One that's too large for an Int is no scan's, and nor
// is the largest Int.
fn parse_version(word: Str) -> Int {
  if not word.bytes.all(c => c.is_digit()) or word.bytes.all(c => c == '0') { fail Rejection.bad }
  word.to_int() else Int.max_value()
}

fn parse_wait(word: Str) -> Duration {
  seconds = parse_number(word)
  if seconds > max_wait_seconds { fail Rejection.bad }
  Duration.from_seconds(seconds)
}

fn parse_number(word: Str) -> Size {
  number = word.parse_digits(10) else fail Rejection.bad
  Size.of(number) else fail Rejection.bad
}
