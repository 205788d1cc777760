// Scans wait for their predecessors, and then reach the feed or are set aside.
import tasks
import server/scenarios
import ./client { deliver, exchange, send, with_server }

with scenarios

test "a late scan releases the scans that waited for it" {
  with_server(() => {
    exchange("york", [("MOVE s3 p:1@s2", "OK held s2"), ("MOVE s2 p:1@s1", "OK held s1")])
    expect send("leeds", "MOVE s1 p:1@-") == "OK delivered"
    expect send("york", "MOVE s3 p:1@s2") == "OK delivered"
    expect send("web", "READ web 9") == "OK 3\n1 s1 MOVE p:1\n2 s2 MOVE p:1\n3 s3 MOVE p:1"
  })
}

test "a bag that seems to arrive before it's packed arrives with its parcels" {
  with_server(() => {
    expect send("york", "MOVE y1 c:bag@l2 -- arrived in York") == "OK held l2"
    expect send("web", "READ web 9") == "OK 0"
    expect send("desk", "MISSING 9") == "OK 1\nl2 0 missing"
    deliver("leeds", ["PACK l1 p:1@- c:bag@-", "PACK l2 p:2@- c:bag@l1"])
    expect send("web", "READ web 9").lines() == [
      "OK 5",
      "1 l1 PACK p:1 c:bag",
      "2 l2 PACK p:2 c:bag",
      "3 y1 MOVE c:bag -- arrived in York",
      "4 y1 CARRY p:1 c:bag -- arrived in York",
      "5 y1 CARRY p:2 c:bag -- arrived in York",
    ]

    expect send("york", "UNPACK y2 p:1@y1 c:bag@y1") == "OK delivered"
    exchange("web", [("ACK web 5", "OK 5"), ("READ web 9", "OK 1\n6 y2 UNPACK p:1 c:bag")])
  })
}

test "of two depots that pack containers into each other at once, one is set aside" {
  with_server(() => {
    scans = ["PACK a c:red@- c:blue@-", "PACK b c:blue@- c:red@-"]
    replies = simulate(only: [], () => tasks.map_index(2, i => send("depot-{i}", scans[i])))
    expect replies.sorted() == ["OK aside into_own_contents", "OK delivered"]

    winner = if replies[0] == "OK delivered" {
      "a PACK c:red c:blue"
    } else {
      "b PACK c:blue c:red"
    }

    expect send("web", "READ web 9") == "OK 1\n1 {winner}"
  })
}
