import ./capacity { Capacity }
import ./protocol
import ./scan { Submission, Upload }
import ./state { Receipt, State }

pub const roomy = Capacity { scans: 1_000 }

pub fn parse_uploads(lines: [Str]) -> List<Upload> {
  lines.map(line => {
    :upload(upload) = protocol.parse(line) else panic("the line isn't a scan")
    upload
  })
}

pub fn parse_submissions(lines: [Str]) -> List<Submission> {
  lines.map(line => match protocol.parse(line) {
    :upload(upload) => Submission.upload(upload)
    :write_off(request) => Submission.write_off(request)
    else => panic("the line isn't a scan or a write-off")
  })
}

// Submits each line in turn, and finishes all of the work that follows.
pub fn upload(edit state: State, lines: [Str], capacity: Capacity = roomy) -> List<Receipt> {
  state.advance(parse_submissions(lines), 1_000_000, capacity)
}
