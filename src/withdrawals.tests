import ./helpers { parse_scan }

test "a scan's digest stays the same, or saved withdrawals would be forgotten" {
  expect digest(parse_scan("PACK a p:1@x c:bag@- -- dock 4").scan) == 0x48e5fd2e42211867
}

test "scans that share a digest are told apart" {
  uploads = ["MOVE a p:1@23", "MOVE a p:12@3", "MOVE a p:123@-"].map(line => parse_scan(line))
  expect uploads.all(upload => digest(upload.scan) == digest(uploads[0].scan))

  var withdrawals = Withdrawals()
  for upload in uploads[..2] { withdrawals.add(upload.id, upload.scan) }
  expect uploads.map(upload => withdrawals.has(upload)) == [true, true, false]
}
