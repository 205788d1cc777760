// WRITEOFF, the gaps that it leaves, and the scans that turn up late.
import tasks
import server/scenarios
import ./client { exchange, expect_feed, lose_power_and_restart, send, with_server }

with scenarios

test "a write-off releases the scans that await its id, and a late scan changes nothing else" {
  with_server(() => {
    exchange("before", [
      ("PACK a p:1@- c:bag@-", "OK delivered"),
      ("PACK b p:2@- c:bag@x", "OK held x"),
      ("MOVE m c:bag@b -- York", "OK held b"),
      ("WAITING x 10", "OK 1\nPACK b p:2@- c:bag@x"),
      ("WRITEOFF x -- scanner broke", "OK lost"),
      ("MISSING 10", "OK 0"),
      ("WAITING x 10", "OK 0"),
    ])
    lose_power_and_restart()
    found = "PACK x p:3@never c:bag@a -- found"
    exchange("after", [
      ("STATUS x", "OK lost"),
      ("WRITEOFF x -- again", "OK lost"),
      ("LATE 10", "OK 0"),
      (found, "OK late"),
      (found, "OK late"),
      ("MOVE x p:3@-", "ERR conflict"),
    ])
    lose_power_and_restart()
    exchange("last", [
      ("STATUS x", "OK late"),
      ("WRITEOFF x", "OK late"),
      ("WITHDRAW x", "ERR delivered"),
      ("MISSING 10", "OK 0"),
      ("LATE 10", "OK 1\n{found}"),
      ("LATE 10 x", "OK 0"),
      ("MOVE n c:bag@m", "OK delivered"),
      ("MOVE o p:3@x", "OK delivered"),
    ])
    expect_feed([
      "1 a PACK p:1 c:bag",
      "2 x LOST -- scanner broke",
      "3 b GAP c:bag x",
      "4 b PACK p:2 c:bag",
      "5 m MOVE c:bag -- York",
      "6 m CARRY p:1 c:bag -- York",
      "7 m CARRY p:2 c:bag -- York",
      "8 n MOVE c:bag",
      "9 n CARRY p:1 c:bag",
      "10 n CARRY p:2 c:bag",
      "11 o GAP p:3 x",
      "12 o MOVE p:3",
    ])
  })
}

test "a delivered scan has a gap for each item and lost id that it names, in that order" {
  with_server(() => {
    exchange("desk", [
      ("MOVE s p:1@x p:2@y p:1@x c:t@x -- hub", "OK held x y"),
      ("WRITEOFF y", "OK lost"),
      ("STATUS s", "OK held x"),
      ("WRITEOFF x", "OK lost"),
      ("PACK u c:t@x c:t@s", "OK aside into_itself"),
      ("PACK v p:9@- c:t@s", "OK delivered"),
      ("MOVE w c:t@y", "OK delivered"),
    ])
    expect_feed([
      "1 y LOST",
      "2 x LOST",
      "3 s GAP p:1 x -- hub",
      "4 s GAP p:2 y -- hub",
      "5 s GAP c:t x -- hub",
      "6 s MOVE p:1 -- hub",
      "7 v PACK p:9 c:t",
      "8 w GAP c:t y",
      "9 w MOVE c:t",
      "10 w CARRY p:9 c:t",
    ])
  })
}

test "an item that names two lost ids has a gap for each" {
  with_server(() => {
    exchange("desk", [
      ("MOVE s p:1@y p:1@x p:1@y", "OK held y x"),
      ("WRITEOFF x", "OK lost"),
      ("WRITEOFF y", "OK lost"),
    ])
    expect_feed(["1 x LOST", "2 y LOST", "3 s GAP p:1 y", "4 s GAP p:1 x", "5 s MOVE p:1"])
  })
}

test "only an awaited id that has no scan can be written off" {
  with_server(() => {
    exchange("depot", [
      ("MOVE d p:1@-", "OK delivered"),
      ("MOVE h p:2@x", "OK held x"),
      ("PACK j c:A@- c:A@-", "OK aside into_itself"),
      ("MOVE k c:A@j", "OK held j"),
    ])
    exchange("desk", [
      ("WRITEOFF d", "ERR delivered"),
      ("WRITEOFF h", "ERR conflict"),
      ("WRITEOFF j", "ERR conflict"),
      ("WRITEOFF nobody", "ERR absent"),
      ("WITHDRAW h", "OK"),
      ("WRITEOFF x", "ERR absent"),
      ("WITHDRAW j", "OK"),
      ("WRITEOFF j", "OK lost"),
      ("WITHDRAW j 2", "ERR delivered"),
      ("PACK j c:A@- c:A@-", "ERR withdrawn"),
      ("PACK j c:A@- c:A@- -- again", "OK late"),
      ("PACK j c:A@- c:A@-", "ERR withdrawn"),
      ("ASIDE 10", "OK 0"),
    ])
    expect_feed(["1 d MOVE p:1", "2 j LOST", "3 k GAP c:A j", "4 k MOVE c:A"])
  })
}

test "late scans are listed in pages, and one can be sent again under a new id" {
  with_server(() => {
    exchange("desk", [
      ("MOVE s p:1@x2 p:1@x10 p:1@x1 p:1@x3", "OK held x2 x10 x1 x3"),
      ("WRITEOFF x1", "OK lost"),
      ("WRITEOFF x2", "OK lost"),
      ("WRITEOFF x3", "OK lost"),
      ("WRITEOFF x10", "OK lost"),
    ])
    [x2, x10, x1] = ["MOVE x2 p:1@-", "UNPACK x10 p:1@x2 c:bag@- -- dock  4", "MOVE x1 p:1@x1"]
    exchange("desk", [
      ("{x2}\n{x10}\n{x1}", "OK late\nOK late\nOK late"),
      ("LATE 2", "OK 2\n{x1}\n{x10}"),
      ("LATE 2 x10", "OK 1\n{x2}"),
      (x10.replace("x10", "again"), "OK delivered"),
    ])
  })
}

test "of a write-off and its scan that race, one takes the id, and the scan is kept" {
  with_server(() => {
    expect send("york", "MOVE b p:1@x") == "OK held x"
    requests = ["WRITEOFF x", "MOVE x p:1@-", "WRITEOFF x"]
    replies = simulate(only: [], () => tasks.map_index(3, i => send("client-{i}", requests[i])))
    if replies[1] == "OK delivered" {
      expect replies[0] == "ERR delivered" and replies[2] == "ERR delivered"
      expect_feed(["1 x MOVE p:1", "2 b MOVE p:1"])
    } else {
      expect replies.sorted() is ["OK late", "OK late" | "OK lost", "OK lost"]
      expect send("desk", "LATE 9") == "OK 1\nMOVE x p:1@-"
      expect_feed(["1 x LOST", "2 b GAP p:1 x", "3 b MOVE p:1"])
    }
  })
}

test "a loop of scans is broken by withdrawing one, and then writing off its id" {
  with_server(() => {
    exchange("desk", [
      ("MOVE e p:5@f", "OK held f"),
      ("MOVE f p:5@e", "OK held e"),
      ("MISSING 10", "OK 1\ne 1 circular"),
      ("WRITEOFF e", "ERR conflict"),
      ("WITHDRAW e", "OK"),
      ("MISSING 10", "OK 1\ne 1 missing"),
      ("WRITEOFF e", "OK lost"),
    ])
    expect_feed(["1 e LOST", "2 f GAP p:5 e", "3 f MOVE p:5"])
  })
}
