import ./protocol
import ./scan { Upload }
import ./state { Receipt, State }

pub fn parse_uploads(lines: [Str]) -> List<Upload> {
  lines.map(line => {
    :upload(upload) = protocol.parse(line) else panic("the line isn't a scan")
    upload
  })
}

// Uploads each line in turn, and finishes all of the work that follows.
pub fn upload(edit state: State, lines: [Str], max_held: Size = 1_000) -> List<Receipt> {
  state.advance(parse_uploads(lines), 1_000_000, max_held)
}
