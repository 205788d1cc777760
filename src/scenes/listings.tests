// MISSING, AWAITED and WAITING, which tell an operator what holds scans back.
import tasks
import server/scenarios
import ./client { exchange, send, send_for_lines, with_server }

with scenarios

test "clients that ask what's missing at once each get the list" {
  with_server(() => {
    exchange("york", [
      ("PACK y1 p:1@l1 c:bag@-", "OK held l1"),
      ("PACK y2 p:2@h1 c:bag@y1", "OK held h1 y1"),
    ])
    replies = simulate(only: [], () => tasks.map_index(3, i => send("desk-{i}", "MISSING 9")))
    for reply in replies { expect reply == "OK 2\nl1 2 missing\nh1 1 missing" }
    expect send("desk", "MISSING 1") == "OK 1\nl1 2 missing"
  })
}

test "more than a thousand missing scans are listed in pages" {
  with_server(() => {
    numbers = List.filled_by(1_500, n => 1_000 + n)
    _ = send_for_lines("depot", numbers.map(n => "MOVE s{n} p:{n}@m{n}"), numbers.size)

    ids = numbers.map(n => "m{n}")
    exchange("desk", [
      ("AWAITED 1000", "OK 1000\n{ids[..1_000].join("\n")}"),
      ("AWAITED 1000 m1999", "OK 500\n{ids[1_000..].join("\n")}"),
      ("AWAITED 1000 m2499", "OK 0"),
      ("AWAITED 1001", "ERR bad"),
    ])
  })
}

test "an awaited id is listed once, and only while it has no scan and isn't written off" {
  with_server(() => exchange("desk", [
    ("MOVE a p:1@x", "OK held x"),
    ("MOVE b p:2@a p:3@x", "OK held a x"),
    ("PACK c c:A@- c:A@-", "OK aside into_itself"),
    ("MOVE d p:4@c", "OK held c"),
    ("MOVE e p:5@f", "OK held f"),
    ("MOVE f p:5@e", "OK held e"),
    ("AWAITED 10", "OK 1\nx"),
    ("WITHDRAW c", "OK"),
    ("AWAITED 10", "OK 2\nc\nx"),
    ("WRITEOFF x", "OK lost"),
    ("AWAITED 10", "OK 1\nc"),
  ]))
}

test "the scans that directly await an id are listed in pages" {
  with_server(() => {
    [s2, s10, s1, t] = [
      "MOVE s2 p:2@x -- two",
      "MOVE s10 p:10@x p:11@x",
      "UNPACK s1 p:1@y c:b@x",
      "MOVE t p:2@s2",
    ]
    exchange("depot", [
      (s2, "OK held x"),
      (s10, "OK held x"),
      (s1, "OK held y x"),
      (t, "OK held s2"),
    ])
    exchange("desk", [
      ("WAITING x 2", "OK 2\n{s1}\n{s10}"),
      ("WAITING x 2 s10", "OK 1\n{s2}"),
      ("WAITING s2 10", "OK 1\n{t}"),
      ("WAITING t 10", "OK 0"),
      ("WAITING nobody 10", "OK 0"),
    ])
  })
}

test "a scan is listed with single spaces, and its note as it was sent" {
  with_server(() => {
    exchange("depot", [
      ("PACK  a   p:1@x  c:bag@- p:1@x  --  dock  4 -- Köln ", "OK held x"),
      ("MOVE b p:2@x -- ", "OK held x"),
    ])
    expect send("desk", "WAITING x 9").lines()
      == ["OK 2", "PACK a p:1@x c:bag@- p:1@x --  dock  4 -- Köln ", "MOVE b p:2@x"]
  })
}

test "ids are listed in the order of their bytes, and a page may begin after any id" {
  with_server(() => exchange("desk", [
    ("MOVE s p:1@a p:2@B p:3@_x p:4@10 p:5@9", "OK held a B _x 10 9"),
    ("AWAITED 10", "OK 5\n10\n9\nB\n_x\na"),
    ("AWAITED 2 A", "OK 2\nB\n_x"),
  ]))
}

test "a missing scan doesn't hold back the parcels that other held scans have yet to pack" {
  with_server(() => exchange("desk", [
    ("PACK a p:1@x c:bag@-", "OK held x"),
    ("PACK b p:2@- c:bag@a", "OK held a"),
    ("PACK c p:3@- c:bag@b", "OK held b"),
    ("PACK d c:bag@c c:truck@y", "OK held c y"),
    ("MOVE f p:9@z", "OK held z"),
    ("MISSING 10", "OK 3\nx 3 missing\nz 1 missing\ny 0 missing"),
  ]))
}
