import ./helpers { parse_uploads }

test "scans that an older release saved take their room too" {
  [first, second] = parse_uploads(["MOVE b p:1@a", "MOVE c p:22@a"])[..] else panic("there are two")
  var backlog = Backlog()
  for upload in [first, second] {
    backlog.held.put(upload.id, Held { scan: upload.scan, obstacle: :awaits(["a"]) })
  }

  expect backlog.used_bytes() == 800 + 808
  backlog.remove("b")
  expect backlog.bytes == 808
}
