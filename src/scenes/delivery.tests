// Scans wait for their predecessors, and then reach the feed or are set aside.
import tasks
import server/scenarios
import ./client { deliver, exchange, expect_feed, send, with_server }

with scenarios

test "a late scan releases the scans that waited for it" {
  with_server(() => {
    exchange("york", [("MOVE s3 p:1@s2", "OK held s2"), ("MOVE s2 p:1@s1", "OK held s1")])
    expect send("leeds", "MOVE s1 p:1@-") == "OK delivered"
    expect send("york", "MOVE s3 p:1@s2") == "OK delivered"
    expect send("web", "READ web 9") == "OK 3\n1 s1 MOVE p:1\n2 s2 MOVE p:1\n3 s3 MOVE p:1"
  })
}

test "a bag that seems to arrive before it's packed arrives with its parcels" {
  with_server(() => {
    expect send("york", "MOVE y1 c:bag@l2 -- arrived in York") == "OK held l2"
    expect send("web", "READ web 9") == "OK 0"
    expect send("desk", "MISSING 9") == "OK 1\nl2 0 missing"
    deliver("leeds", ["PACK l1 p:1@- c:bag@-", "PACK l2 p:2@- c:bag@l1"])
    expect send("web", "READ web 9").lines() == [
      "OK 5",
      "1 l1 PACK p:1 c:bag",
      "2 l2 PACK p:2 c:bag",
      "3 y1 MOVE c:bag -- arrived in York",
      "4 y1 CARRY p:1 c:bag -- arrived in York",
      "5 y1 CARRY p:2 c:bag -- arrived in York",
    ]

    expect send("york", "UNPACK y2 p:1@y1 c:bag@y1") == "OK delivered"
    exchange("web", [("ACK web 5", "OK 5"), ("READ web 9", "OK 1\n6 y2 UNPACK p:1 c:bag")])
  })
}

test "of two depots that pack containers into each other at once, one is set aside" {
  with_server(() => {
    scans = ["PACK a c:red@- c:blue@-", "PACK b c:blue@- c:red@-"]
    replies = simulate(only: [], () => tasks.map_index(2, i => send("depot-{i}", scans[i])))
    expect replies.sorted() == ["OK aside into_own_contents", "OK delivered"]

    winner = if replies[0] == "OK delivered" {
      "a PACK c:red c:blue"
    } else {
      "b PACK c:blue c:red"
    }

    expect send("web", "READ web 9") == "OK 1\n1 {winner}"
  })
}

// ## What README.md warns depots about

test "a parcel that's handed over with no UNPACK is still carried by its bag" {
  with_server(() => {
    deliver("depot", ["PACK a p:1@- c:bag@-", "MOVE d p:1@a -- handed over", "MOVE m c:bag@a"])
    expect_feed([
      "1 a PACK p:1 c:bag",
      "2 d MOVE p:1 -- handed over",
      "3 m MOVE c:bag",
      "4 m CARRY p:1 c:bag",
    ])
  })
}

test "an UNPACK that's uploaded late takes a parcel out of its next bag" {
  with_server(() => {
    deliver("depot", [
      "PACK a p:1@- c:A@-",
      "PACK b p:1@a c:B@-",
      "UNPACK u p:1@a c:A@a",
      "MOVE m c:B@b",
    ])
    expect_feed(["1 a PACK p:1 c:A", "2 b PACK p:1 c:B", "3 u UNPACK p:1 c:A", "4 m MOVE c:B"])
  })
}

test "an unpacked parcel misses a late movement of its bag's truck" {
  with_server(() => {
    deliver("depot", [
      "PACK a p:1@- c:bag@-",
      "PACK b c:bag@a c:truck@-",
      "UNPACK u p:1@a c:bag@b",
      "MOVE m c:truck@b",
    ])
    expect_feed([
      "1 a PACK p:1 c:bag",
      "2 b PACK c:bag c:truck",
      "3 u UNPACK p:1 c:bag",
      "4 m MOVE c:truck",
    ])
  })
}

test "an UNPACK that names the truck's late movement waits for it to carry the parcel" {
  with_server(() => {
    exchange("depot", [
      ("PACK a p:1@- c:bag@-", "OK delivered"),
      ("PACK b c:bag@a c:truck@-", "OK delivered"),
      ("UNPACK u p:1@m c:bag@b", "OK held m"),
      ("MOVE m c:truck@b", "OK delivered"),
    ])
    expect_feed([
      "1 a PACK p:1 c:bag",
      "2 b PACK c:bag c:truck",
      "3 m MOVE c:truck",
      "4 m CARRY p:1 c:truck",
      "5 u UNPACK p:1 c:bag",
    ])
  })
}
