// What the tests of single modules share. They write scans and write-offs as a client would.
import ./protocol
import ./room { Capacity }
import ./scan { Submission, Upload }
import ./state { Receipt, State }

pub const roomy = Capacity { scans: 1_000 }

pub fn parse_submissions(lines: [Str]) -> List<Submission> {
  lines.map(line => match protocol.parse(line) {
    :upload(upload) => Submission.upload(upload)
    :write_off(request) => Submission.write_off(request)
    else => panic("the line isn't a scan or a write-off")
  })
}

pub fn parse_scan(line: Str) -> Upload {
  [:upload(upload)] = parse_submissions([line]) else panic("the line isn't a scan")
  upload
}

// Submits each scan or write-off in turn, and finishes all of the work that follows.
pub fn submit(edit state: State, lines: [Str], capacity: Capacity = roomy) -> List<Receipt> {
  state.advance(parse_submissions(lines), 1_000_000, capacity)
}
