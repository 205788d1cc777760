import ./backlog { Capacity }
import ./protocol
import ./scan { Upload }
import ./state { Receipt, State }

pub const roomy = Capacity { scans: 1_000 }

pub fn parse_uploads(lines: [Str]) -> List<Upload> {
  lines.map(line => {
    :upload(upload) = protocol.parse(line) else panic("the line isn't a scan")
    upload
  })
}

// Uploads each line in turn, and finishes all of the work that follows.
pub fn upload(edit state: State, lines: [Str], capacity: Capacity = roomy) -> List<Receipt> {
  state.advance(parse_uploads(lines), 1_000_000, capacity)
}
