import ./protocol

// Uploads each line in turn, and finishes all of the work that follows.
fn State.upload(edit self, lines: [Str]) -> List<Receipt> {
  var uploads = List<Upload>()
  for line in lines {
    :upload(upload) = protocol.parse(line) else panic("the line isn't a scan")
    uploads.push(upload)
  }

  @advance(uploads, 1_000_000)
}

fn State.order(self) -> Text { @feed.entries_after(0, 100).map(entry => entry.id).join(" ") }

test "a scan waits for every one of its predecessors" {
  var state = State {}
  _ = state.upload(["MOVE last p:1@b p:2@c", "MOVE b p:1@a", "MOVE a p:1@-"])
  expect state.order() == "a b"
  _ = state.upload(["MOVE c p:2@-"])
  expect state.order() == "a b c last"
  expect state.backlog.held.size() == 0
}

test "a scan that names one predecessor twice is delivered once" {
  var state = State {}
  _ = state.upload(["MOVE b p:1@a p:2@a", "MOVE a p:1@- p:2@-"])
  expect state.order() == "a b"
}

test "scans that name the same predecessor are all delivered" {
  var state = State {}
  _ = state.upload(["MOVE c p:1@a", "MOVE b p:1@a", "MOVE a p:1@-", "MOVE d p:1@a"])
  expect state.order() == "a b c d"
}

test "a repeat gets the scan's status, and another scan can't take its id" {
  var state = State {}
  expect state.upload(["MOVE b p:1@a", "MOVE b p:1@a", "MOVE b p:1@-"])
    == [:accepted(:held), :accepted(:held), :rejected(:conflict)]
  expect state.upload(["MOVE a p:1@-", "MOVE b p:1@a", "MOVE b p:1@a -- again"])
    == [:accepted(:delivered), :accepted(:delivered), :rejected(:conflict)]
  expect state.order() == "a b"
}
