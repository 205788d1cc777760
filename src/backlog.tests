import ./helpers { parse_scan, submit }
import ./room { Capacity }
import ./state { State }

test "scans that an older release saved take their room too" {
  var backlog = Backlog()
  for upload in [parse_scan("MOVE b p:1@a"), parse_scan("MOVE c p:22@a")] {
    backlog.pending.put(upload.id, Pending { scan: upload.scan, obstacle: :awaits(["a"]) })
  }

  expect backlog.used_bytes() == 800 + 808
  if each(false, true) {
    backlog.save_total()
    expect backlog.bytes == 800 + 808
  }

  backlog.remove("b")
  expect backlog.bytes == 808
}

test "even a refused scan saves the backlog's total, so that it isn't added up again" {
  var state = State()
  expect submit(edit state, ["PACK b p:1@a c:1@-"], Capacity { scans: 0 }) == [:rejected(:full)]
  expect state.backlog.bytes == 0
}
