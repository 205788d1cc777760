import ./helpers { parse_scan }

test "scans that an older release saved take their room too" {
  var backlog = Backlog()
  for upload in [parse_scan("MOVE b p:1@a"), parse_scan("MOVE c p:22@a")] {
    backlog.pending.put(upload.id, Pending { scan: upload.scan, obstacle: :awaits(["a"]) })
  }

  expect backlog.used_bytes() == 800 + 808
  backlog.remove("b")
  expect backlog.bytes == 808
}
