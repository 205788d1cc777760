// LIFT, which leaves its item in whatever holds the container that it came out of.
import tasks
import server/scenarios
import ./client { deliver, exchange, expect_feed, lose_power_and_restart, send, with_server }

with scenarios

test "a parcel that's lifted out of its bag stays on the truck, even after a restart" {
  with_server(() => {
    deliver("before", [
      "PACK a p:1@- c:bag@-",
      "PACK b p:2@- c:bag@a",
      "PACK c c:bag@b c:truck@-",
      "LIFT d p:1@a c:bag@c -- bag split",
      "UNPACK e c:bag@d c:truck@c",
      "MOVE f c:truck@e",
      "MOVE g c:bag@e",
    ])
    expect_feed([
      "1 a PACK p:1 c:bag",
      "2 b PACK p:2 c:bag",
      "3 c PACK c:bag c:truck",
      "4 d LIFT p:1 c:bag -- bag split",
      "5 e UNPACK c:bag c:truck",
      "6 f MOVE c:truck",
      "7 f CARRY p:1 c:truck",
      "8 g MOVE c:bag",
      "9 g CARRY p:2 c:bag",
    ])
    lose_power_and_restart()
    exchange("after", [
      ("LIFT d p:1@a c:bag@c -- bag split", "OK delivered"),
      ("UNPACK d p:1@a c:bag@c -- bag split", "ERR conflict"),
      ("LIFT z p:1@-", "ERR bad"),
      ("LIFT z p:1@- p:2@-", "ERR bad"),
      ("MOVE h c:truck@f", "OK delivered"),
      ("ACK web 9", "OK 9"),
      ("READ web 9", "OK 2\n10 h MOVE c:truck\n11 h CARRY p:1 c:truck"),
    ])
  })
}

test "a parcel that's lifted out of a bag that nothing holds is in no container" {
  with_server(() => {
    deliver("depot", [
      "PACK a p:1@- c:bag@-",
      "LIFT b p:1@a c:bag@a",
      "PACK c c:bag@b c:truck@-",
      "MOVE d c:truck@c",
    ])
    expect_feed([
      "1 a PACK p:1 c:bag",
      "2 b LIFT p:1 c:bag",
      "3 c PACK c:bag c:truck",
      "4 d MOVE c:truck",
    ])
  })
}

test "a container that's lifted goes out by one level, and keeps its contents" {
  with_server(() => {
    deliver("depot", [
      "PACK a p:1@- c:bag@-",
      "PACK b c:bag@a c:cage@-",
      "PACK c c:cage@b c:truck@-",
      "PACK d c:truck@c c:ship@-",
      "LIFT e c:bag@b c:cage@c",
      "MOVE f c:cage@e",
      "MOVE g c:truck@d",
      "MOVE h c:bag@e",
    ])
    expect_feed([
      "1 a PACK p:1 c:bag",
      "2 b PACK c:bag c:cage",
      "3 c PACK c:cage c:truck",
      "4 d PACK c:truck c:ship",
      "5 e LIFT c:bag c:cage",
      "6 f MOVE c:cage",
      "7 g MOVE c:truck",
      "8 g CARRY p:1 c:truck",
      "9 h MOVE c:bag",
      "10 h CARRY p:1 c:bag",
    ])
  })
}

test "a lift goes by what holds the bag at its place in the feed, and not when it's uploaded" {
  with_server(() => {
    deliver("before", ["PACK a p:1@- c:bag@-", "PACK b c:bag@a c:van@-"])
    exchange("before", [
      ("LIFT d p:1@a c:bag@c", "OK held c"),
      ("WAITING c 10", "OK 1\nLIFT d p:1@a c:bag@c"),
      ("MISSING 10", "OK 1\nc 1 missing"),
    ])
    lose_power_and_restart()
    deliver("after", [
      "PACK c c:bag@b c:truck@-",
      "MOVE e c:van@b",
      "UNPACK f c:bag@d c:truck@c",
      "MOVE g c:truck@f",
    ])
    expect_feed([
      "1 a PACK p:1 c:bag",
      "2 b PACK c:bag c:van",
      "3 c PACK c:bag c:truck",
      "4 d LIFT p:1 c:bag",
      "5 e MOVE c:van",
      "6 f UNPACK c:bag c:truck",
      "7 g MOVE c:truck",
      "8 g CARRY p:1 c:truck",
    ])
  })
}

test "a lift is believed, wherever its item was recorded before" {
  with_server(() => {
    deliver("depot", [
      "PACK a p:1@- c:other@-",
      "PACK b c:bag@- c:truck@-",
      "LIFT c p:1@a c:bag@b",
      "LIFT d p:2@- c:bag@c",
      "MOVE e c:other@a",
      "MOVE f c:truck@b",
    ])
    expect_feed([
      "1 a PACK p:1 c:other",
      "2 b PACK c:bag c:truck",
      "3 c LIFT p:1 c:bag",
      "4 d LIFT p:2 c:bag",
      "5 e MOVE c:other",
      "6 f MOVE c:truck",
      "7 f CARRY p:1 c:truck",
      "8 f CARRY p:2 c:truck",
    ])
  })
}

test "a lift has its gaps, and a late one lifts nothing" {
  with_server(() => {
    exchange("desk", [
      ("PACK a c:bag@- c:truck@-", "OK delivered"),
      ("LIFT b p:1@x c:bag@a", "OK held x"),
      ("WRITEOFF x", "OK lost"),
      ("LIFT x p:2@- c:bag@a", "OK late"),
      ("LATE 10", "OK 1\nLIFT x p:2@- c:bag@a"),
      ("MOVE m c:truck@a", "OK delivered"),
    ])
    expect_feed([
      "1 a PACK c:bag c:truck",
      "2 x LOST",
      "3 b GAP p:1 x",
      "4 b LIFT p:1 c:bag",
      "5 m MOVE c:truck",
      "6 m CARRY p:1 c:truck",
    ])
  })
}

test "a lift that would put a container inside itself is set aside, until it's corrected" {
  with_server(() => {
    exchange("desk", [
      ("PACK a p:1@- c:bag@-", "OK delivered"),
      ("LIFT y c:truck@c c:bag@b -- swapped", "OK held c b"),
      ("PACK b c:bag@a c:cage@-", "OK delivered"),
      ("PACK c c:cage@b c:truck@-", "OK delivered"),
      ("LIFT x c:cage@c c:bag@b", "OK aside into_itself"),
      ("MOVE m c:truck@x", "OK held x"),
      ("MISSING 10", "OK 2\nx 1 aside\ny 1 aside"),
      ("ASIDE 1", "OK 1\nx into_itself LIFT c:cage c:bag"),
      ("ASIDE 1 x", "OK 1\ny into_own_contents LIFT c:truck c:bag -- swapped"),
      ("WITHDRAW x", "OK"),
      ("LIFT x c:cage@c c:bag@b", "ERR withdrawn"),
      ("UNPACK x c:cage@c c:bag@b", "OK delivered"),
    ])
    expect_feed([
      "1 a PACK p:1 c:bag",
      "2 b PACK c:bag c:cage",
      "3 c PACK c:cage c:truck",
      "4 x UNPACK c:cage c:bag",
      "5 m MOVE c:truck",
    ])
  })
}

test "a container that's lifted out of itself stays where it was" {
  with_server(() => {
    deliver("depot", [
      "PACK a p:1@- c:bag@-",
      "PACK b c:bag@a c:truck@-",
      "LIFT c c:bag@b c:bag@b",
      "MOVE d c:truck@b",
    ])
    expect_feed([
      "1 a PACK p:1 c:bag",
      "2 b PACK c:bag c:truck",
      "3 c LIFT c:bag c:bag",
      "4 d MOVE c:truck",
      "5 d CARRY p:1 c:truck",
    ])
  })
}

test "a lift that races with its bag's change of vehicle goes by their order in the feed" {
  with_server(() => {
    deliver("depot", ["PACK a c:bag@- c:van@-"])
    scans = ["LIFT b p:1@- c:bag@a", "PACK c c:bag@a c:truck@-"]
    replies = simulate(only: [], () => tasks.map_index(2, i => send("client-{i}", scans[i])))
    expect replies == ["OK delivered", "OK delivered"]
    deliver("depot", ["MOVE v c:van@a", "MOVE t c:truck@c"])

    events = send("web", "READ web 9").lines()[1..].map(line => Text(line))
    order = events[1..3].join("\n")
    movements = events[3..].join("\n")
    if order == "2 b LIFT p:1 c:bag\n3 c PACK c:bag c:truck" {
      expect movements == "4 v MOVE c:van\n5 v CARRY p:1 c:van\n6 t MOVE c:truck"
    } else {
      expect order == "2 c PACK c:bag c:truck\n3 b LIFT p:1 c:bag"
      expect movements == "4 v MOVE c:van\n5 t MOVE c:truck\n6 t CARRY p:1 c:truck"
    }
  })
}
