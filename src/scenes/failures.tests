// What's confirmed is kept, through crashes, power failures and a full disk.
import server/scenarios { power_loss, set_disk_fault, start, wait }
import ./client {
  deliver, exchange, expect_feed, lose_power_and_restart, send, send_for_lines, with_server,
}

with scenarios

test "a confirmed scan survives a power failure, and keeps its id" {
  with_server(() => {
    expect send("before", "MOVE s2 p:1@s1") == "OK held s1"
    lose_power_and_restart()
    exchange("after", [("MOVE s2 p:2@s1", "ERR conflict"), ("MOVE s2 p:1@s1", "OK held s1")])
  })
}

test "a scan that can't be saved isn't confirmed or delivered" {
  with_server(() => {
    expect send("depot", "MOVE s1 p:1@-") == "OK delivered"
    set_disk_fault(:full)
    expect send("depot", "MOVE s2 p:1@s1") == "ERR down"
    expect send("web", "READ web 9") == "OK 1\n1 s1 MOVE p:1"

    set_disk_fault(:ok)
    expect send("depot again", "MOVE s2 p:1@s1") == "OK delivered"
  })
}

type Interruption = power_fails | disk_fills | parcel_is_unpacked

test "a movement that takes three writes is finished, whatever interrupts it" {
  set_time_limit(120s)
  with_server(() => {
    count = 4_100
    parcels = List.filled_by(count, n => "p:{n.zero_pad(4)}")
    for batch in parcels.chunks(1_000) {
      packs = batch.map(parcel => "PACK in-{parcel[2..]} {parcel}@- c:van@-")
      expect send_for_lines("depot", packs, batch.size) == List.filled(batch.size, "OK delivered")
    }

    expect send("depot", "ACK web {count}") == "OK {count}"
    expect send("depot", "MOVE next p:0000@go") == "OK held go"

    // The reply comes after the first write, while the second is still on its way.
    set_disk_fault(:slow(1s))
    expect send("depot", "MOVE go c:van@in-4099") == "OK delivered"
    expect send("depot", "STATUS next") == "OK held go"
    match each(Interruption.all) {
      :power_fails => {
        power_loss()
        set_disk_fault(:ok)
        start([])
      }
      :disk_fills => {
        set_disk_fault(:full)
        wait(5s)
        expect send("depot", "STATUS next") == "OK held go"
      }
      :parcel_is_unpacked => expect send("depot", "UNPACK out p:4099@go c:van@go") == "OK delivered"
    }

    set_disk_fault(:ok)
    wait(10s)
    expect send("web", "ACK web {count + 1}") == "OK {count + 1}"
    var position = count + 1
    for batch in parcels.chunks(1_000) {
      expected = List.filled_by(batch.size, i => "{position + 1 + i} go CARRY {batch[i]} c:van")
      expect send_for_lines("web", ["READ web {batch.size}"], batch.size + 1)[1..] == expected
      position += batch.size
      expect send("web", "ACK web {position}") == "OK {position}"
    }

    expect send("web", "READ web 1") == "OK 1\n{position + 1} next MOVE p:0000"
  })
}

// ## Each fault in turn
//
// These tests run many times, each with a different fault inside `simulate`: a crash, a power loss,
// a full disk or a failed sync, at each write and sync in turn.

test "whatever fails, a confirmed scan is kept, and a retry doesn't repeat its events" {
  with_server(() => {
    expect send("york", "MOVE y1 c:bag@l1") == "OK held l1"
    reply = simulate(() => send("leeds", "PACK l1 p:1@- c:bag@-"))

    whole = "OK 3\n1 l1 PACK p:1 c:bag\n2 y1 MOVE c:bag\n3 y1 CARRY p:1 c:bag"
    feed = send("web", "READ web 9")
    expect feed == whole or (feed == "OK 0" and reply != "OK delivered")

    expect send("leeds again", "PACK l1 p:1@- c:bag@-") == "OK delivered"
    expect send("web", "READ web 9") == whole
  })
}

test "whatever fails, an acknowledgment is kept if it was confirmed, and skips no other event" {
  with_server(() => {
    deliver("depot", ["MOVE s1 p:1@-", "MOVE s2 p:2@-"])
    reply = simulate(() => send("web", "ACK web 1"))

    whole = "OK 2\n1 s1 MOVE p:1\n2 s2 MOVE p:2"
    unread = send("web again", "READ web 9")
    expect unread == "OK 1\n2 s2 MOVE p:2" or (unread == whole and reply != "OK 1")
    expect send("mail", "READ mail 9") == whole
  })
}

test "whatever fails, a scan is either still held or withdrawn for good" {
  with_server(() => {
    expect send("york", "MOVE a p:1@x") == "OK held x"
    reply = simulate(() => send("desk", "WITHDRAW a"))

    after = (send("york again", "STATUS a"), send("york again", "MOVE a p:1@x"))
    expect after is ("ERR absent", "ERR withdrawn")
      or (after is ("OK held x", "OK held x") and reply != "OK")
  })
}

test "whatever fails, a confirmed write-off is kept, and a retry doesn't repeat its events" {
  with_server(() => {
    expect send("york", "MOVE b p:1@x") == "OK held x"
    reply = simulate(() => send("desk", "WRITEOFF x"))

    whole = "OK 3\n1 x LOST\n2 b GAP p:1 x\n3 b MOVE p:1"
    feed = send("web", "READ web 9")
    expect feed == whole or (feed == "OK 0" and reply != "OK lost")

    expect send("desk again", "WRITEOFF x") == "OK lost"
    expect send("web", "READ web 9") == whole
  })
}

test "whatever fails, a confirmed late scan is kept" {
  with_server(() => {
    exchange("york", [("MOVE b p:1@x", "OK held x"), ("WRITEOFF x", "OK lost")])
    reply = simulate(() => send("leeds", "MOVE x p:1@-"))

    after = (send("desk", "STATUS x"), send("desk", "LATE 9"))
    expect after is ("OK late", "OK 1\nMOVE x p:1@-")
      or (after is ("OK lost", "OK 0") and reply != "OK late")
    expect_feed(["1 x LOST", "2 b GAP p:1 x", "3 b MOVE p:1"])
  })
}

test "whatever fails, a confirmed lift is kept, and a retry doesn't lift its parcel again" {
  with_server(() => {
    deliver("york", ["PACK a p:1@- c:bag@-", "PACK b c:bag@a c:truck@-"])
    expect send("york", "UNPACK d c:bag@c c:truck@b") == "OK held c"
    reply = simulate(() => send("leeds", "LIFT c p:1@a c:bag@b"))

    after = send("desk", "STATUS c")
    expect after == "OK delivered" or (after == "ERR absent" and reply != "OK delivered")

    deliver("leeds again", ["LIFT c p:1@a c:bag@b", "MOVE e c:truck@d"])
    expect_feed([
      "1 a PACK p:1 c:bag",
      "2 b PACK c:bag c:truck",
      "3 c LIFT p:1 c:bag",
      "4 d UNPACK c:bag c:truck",
      "5 e MOVE c:truck",
      "6 e CARRY p:1 c:truck",
    ])
  })
}
