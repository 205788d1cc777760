// These tests run the real main on a simulated network, disk and clock.
import tasks
import server/scenarios {
  checkpoint, power_loss, send_sigterm, set_disk_fault, start, wait, write_bytes,
}
import ./scenes/client {
  deliver, exchange, expect_feed, lose_power_and_restart, send, send_for_lines, with_server,
}

with scenarios

test "a confirmed scan survives a power failure, and keeps its id" {
  with_server(() => {
    expect send("before", "MOVE s2 p:1@s1") == "OK held s1"
    lose_power_and_restart()
    exchange("after", [("MOVE s2 p:2@s1", "ERR conflict"), ("MOVE s2 p:1@s1", "OK held s1")])
  })
}

test "a line that isn't a command closes the connection, and a bad argument doesn't" {
  with_server(() => {
    reply = write_bytes("stranger", "MOVE s2\nHELLO\nMOVE s2 p:1@s1\n", 1s)
    expect reply.bytes() == "ERR bad\nERR unknown\n"
    expect reply.is_closed()
    exchange("depot", [("MOVE s2 p:2@s1", "OK held s1"), ("MOVE {"s".repeat(5_000)}", "ERR long")])
  })
}

test "a late scan releases the scans that waited for it" {
  with_server(() => {
    exchange("york", [("MOVE s3 p:1@s2", "OK held s2"), ("MOVE s2 p:1@s1", "OK held s1")])
    expect send("leeds", "MOVE s1 p:1@-") == "OK delivered"
    expect send("york", "MOVE s3 p:1@s2") == "OK delivered"
    expect send("web", "READ web 9") == "OK 3\n1 s1 MOVE p:1\n2 s2 MOVE p:1\n3 s3 MOVE p:1"
  })
}

test "each consumer is offered an event until it acknowledges it" {
  with_server(() => {
    deliver("depot", ["MOVE s1 p:1@- -- Leeds", "MOVE s2 p:2@-"])
    for _ in 0..2 {
      expect send("web", "READ web 1") == "OK 1\n1 s1 MOVE p:1 -- Leeds"
    }

    exchange("web", [("ACK web 1", "OK 1"), ("ACK web 0", "OK 1"), ("ACK web 3", "ERR ahead")])

    lose_power_and_restart()
    expect send("web again", "READ web 9") == "OK 1\n2 s2 MOVE p:2"
    expect send("mail", "READ mail 1") == "OK 1\n1 s1 MOVE p:1 -- Leeds"
  })
}

type Reader = web | mail
type Few = Int where 0 <= it <= 6
type Step = upload | read_feed(Reader, Few) | acknowledge(Reader, Few) | lose_power
type Steps = List<Step> where it.size <= 20

test "consumers agree with a plain list of events, through power failures" (steps: Steps) {
  with_server(() => {
    var events = List<Text>(), positions = [0, 0]
    for n, step in [Step.upload, :upload] + steps + [:read_feed(:web, 6), :read_feed(:mail, 6)] {
      connection = "client-{n}"
      match step {
        :upload => {
          expect send(connection, "MOVE s{n} p:{n}@-") == "OK delivered"
          events.push("{events.size + 1} s{n} MOVE p:{n}")
        }
        :read_feed(reader, more) => {
          page = events[positions[Int(reader)]..].first_items(1 + more)
          expect send(connection, "READ {reader.name} {1 + more}")
            == (["OK {page.size}"] + page).join("\n")
        }
        :acknowledge(reader, position) => {
          reply = send(connection, "ACK {reader.name} {position}")
          if position > events.size {
            expect reply == "ERR ahead"
          } else {
            positions[Int(reader)] = max(positions[Int(reader)], position)
            expect reply == "OK {positions[Int(reader)]}"
          }
        }
        :lose_power => lose_power_and_restart()
      }
    }
  })
}

// Reads and acknowledges one event at a time.
fn consume(consumer: Str, count: Int) -> List<Text> {
  List.filled_by(count, done => {
    ["OK 1", event] =
      send(consumer, "READ {consumer} 1 5").lines()[..] else panic("an event is due")
    expect send(consumer, "ACK {consumer} {done + 1}") == "OK {done + 1}"
    Text(event)
  })
}

test "consumers that read while depots upload each get every event once, in order" {
  with_server(() => {
    scans = ["MOVE c c:bag@b", "PACK b p:2@- c:bag@a", "PACK a p:1@- c:bag@-"]
    (feeds, _) = simulate(
      only: [],
      () => tasks.all(
        () => tasks.map(["web", "mail"], consumer => consume(consumer, 5)),
        () => tasks.map_index(3, i => send("depot-{i}", scans[i])),
      ),
    )

    for feed in feeds {
      expect feed == [
        "1 a PACK p:1 c:bag",
        "2 b PACK p:2 c:bag",
        "3 c MOVE c:bag",
        "4 c CARRY p:1 c:bag",
        "5 c CARRY p:2 c:bag",
      ]
    }
  })
}

test "a read waits for the next event, but no longer than it asked to" {
  with_server(() => {
    since = checkpoint()
    expect send("web", "READ web 9 3") == "OK 0"
    expect 3_000 <= checkpoint().at - since.at < 3_500

    (reply, _) = tasks.all(
      () => send("web", "READ web 9 60"),
      () => {
        wait(2.5s)
        send("depot", "MOVE s1 p:1@-")
      },
    )
    expect reply == "OK 1\n1 s1 MOVE p:1"
  })
}

test "a shutdown answers a read that's waiting" {
  with_server(() => {
    since = checkpoint()
    (reply, _) = tasks.all(
      () => send("web", "READ web 9 60"),
      () => {
        wait(500ms)
        send_sigterm()
      },
    )
    expect reply == "OK 0"
    expect since.exit_codes() == [0]
  })
}

test "acknowledgments that race leave the consumer at the furthest" {
  with_server(() => {
    deliver("depot", ["MOVE s1 p:1@-", "MOVE s2 p:2@-", "MOVE s3 p:3@-"])
    _ = simulate(only: [], () => tasks.map([2, 1], at => send("web-{at}", "ACK web {at}")))
    expect send("web", "READ web 9") == "OK 1\n3 s3 MOVE p:3"
  })
}

test "of two depots that pack containers into each other at once, one is set aside" {
  with_server(() => {
    scans = ["PACK a c:red@- c:blue@-", "PACK b c:blue@- c:red@-"]
    replies = simulate(only: [], () => tasks.map_index(2, i => send("depot-{i}", scans[i])))
    expect replies.sorted() == ["OK aside into_own_contents", "OK delivered"]

    winner = if replies[0] == "OK delivered" {
      "a PACK c:red c:blue"
    } else {
      "b PACK c:blue c:red"
    }

    expect send("web", "READ web 9") == "OK 1\n1 {winner}"
  })
}

test "a bag that seems to arrive before it's packed arrives with its parcels" {
  with_server(() => {
    expect send("york", "MOVE y1 c:bag@l2 -- arrived in York") == "OK held l2"
    expect send("web", "READ web 9") == "OK 0"
    expect send("desk", "MISSING 9") == "OK 1\nl2 0 missing"
    deliver("leeds", ["PACK l1 p:1@- c:bag@-", "PACK l2 p:2@- c:bag@l1"])
    expect send("web", "READ web 9").lines() == [
      "OK 5",
      "1 l1 PACK p:1 c:bag",
      "2 l2 PACK p:2 c:bag",
      "3 y1 MOVE c:bag -- arrived in York",
      "4 y1 CARRY p:1 c:bag -- arrived in York",
      "5 y1 CARRY p:2 c:bag -- arrived in York",
    ]

    expect send("york", "UNPACK y2 p:1@y1 c:bag@y1") == "OK delivered"
    exchange("web", [("ACK web 5", "OK 5"), ("READ web 9", "OK 1\n6 y2 UNPACK p:1 c:bag")])
  })
}

test "a correction takes the place of a scan that was set aside" {
  with_server(() => {
    exchange("york", [
      ("MOVE y1 c:cage@l2", "OK held l2"),
      ("PACK l2 c:cage@l1 c:bag@l1 -- dock 4", "OK held l1"),
    ])
    exchange("leeds", [
      ("PACK l1 c:bag@- c:cage@-", "OK delivered"),
      ("PACK l3 c:van@- c:van@-", "OK aside into_itself"),
    ])
    exchange("desk", [
      ("STATUS l1", "OK delivered"),
      ("STATUS l2", "OK aside into_own_contents"),
      ("STATUS y1", "OK held l2"),
      ("STATUS y2", "ERR absent"),
      ("ASIDE 1", "OK 1\nl2 into_own_contents PACK c:cage c:bag -- dock 4"),
      ("ASIDE 9 l2", "OK 1\nl3 into_itself PACK c:van c:van"),
    ])

    correction = "PACK l2 c:cage@l1 c:van@-"
    exchange("desk", [
      (correction, "ERR conflict"),
      ("WITHDRAW l2", "OK"),
      (correction, "OK delivered"),
      ("STATUS y1", "OK delivered"),
      ("WITHDRAW l2", "ERR delivered"),
      ("WITHDRAW y2", "ERR absent"),
    ])
  })
}

test "a depot's retry doesn't bring back a withdrawn scan, even after a restart" {
  with_server(() => {
    wrong = "PACK a p:1@x c:wrong@-"
    exchange("before", [(wrong, "OK held x"), ("WITHDRAW a", "OK")])
    lose_power_and_restart()
    exchange("after", [
      (wrong, "ERR withdrawn"),
      ("STATUS a", "ERR absent"),
      ("WITHDRAW a", "ERR absent"),
      ("MISSING 10", "OK 0"),
      ("PACK a p:1@x c:right@-", "OK held x"),
      (wrong, "ERR withdrawn"),
      ("MOVE x p:1@-", "OK delivered"),
      (wrong, "ERR withdrawn"),
      ("PACK a p:1@x c:third@-", "ERR conflict"),
    ])
    expect send("web", "READ web 9") == "OK 2\n1 x MOVE p:1\n2 a PACK p:1 c:right"
  })
}

test "a repeated withdrawal leaves the correction held" {
  with_server(() => {
    exchange("desk", [
      ("MOVE a p:1@x", "OK held x"),
      ("WITHDRAW a", "OK"),
      ("MOVE a p:1@y", "OK held y"),
      ("WITHDRAW a", "ERR version 2"),
      ("STATUS a", "OK held y"),
    ])
  })
}

test "a withdrawal has to name the scan's version, even after a restart" {
  with_server(() => {
    exchange("before", [
      ("MOVE a p:1@x", "OK held x"),
      ("WITHDRAW a 2", "ERR version 1"),
      ("WITHDRAW a 0", "ERR bad"),
      ("WITHDRAW a", "OK"),
      ("MOVE a p:1@y", "OK held y"),
      ("MOVE a p:1@y", "OK held y"),
      ("WITHDRAW a", "ERR version 2"),
      ("STATUS a", "OK held y"),
      ("WITHDRAW a 2", "OK"),
      ("MOVE a p:1@x", "ERR withdrawn"),
      ("MOVE a p:1@y", "ERR withdrawn"),
      ("MOVE a p:1@z", "OK held z"),
    ])
    lose_power_and_restart()
    exchange("after", [
      ("WITHDRAW a 2", "ERR version 3"),
      ("WITHDRAW a {"9".repeat(30)}", "ERR version 3"),
    ])
  })
}

test "a scan that's set aside is judged again only if it's withdrawn and sent with another note" {
  with_server(() => {
    early = "PACK j c:B@- c:A@-"
    exchange("depot", [
      ("PACK i c:A@- c:B@-", "OK delivered"),
      (early, "OK aside into_own_contents"),
      ("UNPACK k c:A@i c:B@i", "OK delivered"),
    ])
    exchange("desk", [
      ("STATUS j", "OK aside into_own_contents"),
      ("WITHDRAW j", "OK"),
      (early, "ERR withdrawn"),
      ("{early} -- checked", "OK delivered"),
      ("WITHDRAW j", "ERR delivered"),
    ])
  })
}

// Scans that compete for one id, with the reply to each while it's the only one that was sent.
table Rival | line: Str                    | reply: Str {
  plain     | "MOVE a p:1@x p:2@-"         | "OK held x"
  noted     | "MOVE a p:1@x p:2@- -- late" | "OK held x"
  swapped   | "MOVE a p:2@- p:1@x"         | "OK held x"
  looped    | "PACK a c:1@- c:1@-"         | "OK aside into_itself"
}

type Version = Int where 1 <= it <= 3
type Correction = upload(Rival) | withdraw(Version?) | release | lose_power
type Corrections = List<Correction> where it.size <= 16

// All that has happened under that id.
type History { withdrawn: List<Rival> = [], present: Rival? = none, has_x: Bool = false }

fn History.status(self) -> Text {
  rival = @present else return "ERR absent"
  if @has_x and rival is not :looped { "OK delivered" } else { rival.reply }
}

fn History.upload(edit self, rival: Rival) -> Text {
  if @withdrawn.has(rival) { return "ERR withdrawn" }
  if @present is some(other) and other != rival { return "ERR conflict" }
  @present = rival
  @status()
}

fn History.withdraw(edit self, version: Version) -> Text {
  rival = @present else return "ERR absent"
  if @status() == "OK delivered" { return "ERR delivered" }
  if version != @withdrawn.size + 1 { return "ERR version {@withdrawn.size + 1}" }
  @withdrawn.push(rival)
  @present = none
  "OK"
}

test "uploads and withdrawals agree with a plain history, however they're repeated" (
  steps: Corrections,
) {
  with_server(() => {
    var history = History {}
    first: List<Correction> = [:upload(:plain), :withdraw(none)]
    retries = Rival.all.map(rival => Correction.upload(rival)) + first
    for n, step in first + steps + retries {
      client = "client-{n}"
      match step {
        :upload(rival) => expect send(client, rival.line) == history.upload(rival)
        :withdraw(none) => expect send(client, "WITHDRAW a") == history.withdraw(1)
        :withdraw(some(version)) =>
          expect send(client, "WITHDRAW a {version}") == history.withdraw(version)
        :release => {
          expect send(client, "MOVE x p:1@-") == "OK delivered"
          history.has_x = true
        }
        :lose_power => lose_power_and_restart()
      }

      expect send(client, "STATUS a") == history.status()
    }
  })
}

test "of operators who withdraw one scan while its correction arrives, just one succeeds" {
  with_server(() => {
    expect send("york", "MOVE a p:1@x") == "OK held x"
    requests: List<Text> = ["WITHDRAW a", "MOVE a p:1@y"]
    replies =
      simulate(only: [], () => tasks.map_index(3, i => send_for_lines("desk-{i}", requests, 2)))
    expect replies.count(lines => lines[0] == "OK") == 1
    expect send("york", "STATUS a") == "OK held y"
  })
}

test "a withdrawal that races with the scan's release either wins or is rejected" {
  with_server(() => {
    expect send("york", "MOVE s2 p:1@s1") == "OK held s1"
    requests = ["WITHDRAW s2", "MOVE s1 p:1@-"]
    replies = simulate(only: [], () => tasks.map_index(2, i => send("client-{i}", requests[i])))
    expect (replies[0], send("desk", "STATUS s2")) is ("OK", "ERR absent")
      | ("ERR delivered", "OK delivered")
  })
}

test "clients that ask what's missing at once each get the list" {
  with_server(() => {
    exchange("york", [
      ("PACK y1 p:1@l1 c:bag@-", "OK held l1"),
      ("PACK y2 p:2@h1 c:bag@y1", "OK held h1 y1"),
    ])
    replies = simulate(only: [], () => tasks.map_index(3, i => send("desk-{i}", "MISSING 9")))
    for reply in replies { expect reply == "OK 2\nl1 2 missing\nh1 1 missing" }
    expect send("desk", "MISSING 1") == "OK 1\nl1 2 missing"
  })
}

test "the scans that directly await an id are listed in pages" {
  with_server(() => {
    [s2, s10, s1, t] = [
      "MOVE s2 p:2@x -- two",
      "MOVE s10 p:10@x p:11@x",
      "UNPACK s1 p:1@y c:b@x",
      "MOVE t p:2@s2",
    ]
    exchange("depot", [
      (s2, "OK held x"),
      (s10, "OK held x"),
      (s1, "OK held y x"),
      (t, "OK held s2"),
    ])
    exchange("desk", [
      ("WAITING x 2", "OK 2\n{s1}\n{s10}"),
      ("WAITING x 2 s10", "OK 1\n{s2}"),
      ("WAITING s2 10", "OK 1\n{t}"),
      ("WAITING t 10", "OK 0"),
      ("WAITING nobody 10", "OK 0"),
    ])
  })
}

test "a scan is listed with single spaces, and its note as it was sent" {
  with_server(() => {
    exchange("depot", [
      ("PACK  a   p:1@x  c:bag@- p:1@x  --  dock  4 -- Köln ", "OK held x"),
      ("MOVE b p:2@x -- ", "OK held x"),
    ])
    expect send("desk", "WAITING x 9").lines()
      == ["OK 2", "PACK a p:1@x c:bag@- p:1@x --  dock  4 -- Köln ", "MOVE b p:2@x"]
  })
}

test "requests that are sent together are answered in order, whatever is among them" {
  with_server(() => {
    // A line may end in CR LF.
    exchange("depot", [
      ("MOVE a p:1@-\r", "OK delivered"),
      ("MOVE c p:1@b -- Hull\r", "OK held b"),
      ("MOVE a p:2@-\r", "ERR conflict"),
      ("MOVE\r", "ERR bad"),
      ("STATUS c\r", "OK held b"),
      ("MOVE b p:1@a\r", "OK delivered"),
      ("READ web 9", "OK 3\n1 a MOVE p:1\n2 b MOVE p:1\n3 c MOVE p:1 -- Hull"),
    ])
  })
}

// Spaces pad a valid scan to this many bytes.
fn padded_scan(id: Str, size: Int) -> Text { "MOVE {id}".pad_end(size - 6) + " p:1@-" }

test "a line may reach the limit, and one byte more isn't taken even as part of a batch" {
  with_server(() => {
    lines = [padded_scan("a", 4_096), padded_scan("b", 4_097)]
    expect send("depot", lines.join("\n")) == "OK delivered\nERR long"
    expect send("desk", "STATUS b") == "ERR absent"
  })
}

test "a scan isn't taken until its whole line has arrived" {
  with_server(() => {
    expect write_bytes("depot", "MOVE a p:1@-\nMOVE c p:1@a", 1s).bytes() == "OK delivered\n"
    expect send("depot", "b") == "OK held ab"
  })
}

// ## Write-offs

test "a write-off releases the scans that await its id, and a late scan changes nothing else" {
  with_server(() => {
    exchange("before", [
      ("PACK a p:1@- c:bag@-", "OK delivered"),
      ("PACK b p:2@- c:bag@x", "OK held x"),
      ("MOVE m c:bag@b -- York", "OK held b"),
      ("WAITING x 10", "OK 1\nPACK b p:2@- c:bag@x"),
      ("WRITEOFF x -- scanner broke", "OK lost"),
      ("MISSING 10", "OK 0"),
      ("WAITING x 10", "OK 0"),
    ])
    lose_power_and_restart()
    found = "PACK x p:3@never c:bag@a -- found"
    exchange("after", [
      ("STATUS x", "OK lost"),
      ("WRITEOFF x -- again", "OK lost"),
      ("LATE 10", "OK 0"),
      (found, "OK late"),
      (found, "OK late"),
      ("MOVE x p:3@-", "ERR conflict"),
    ])
    lose_power_and_restart()
    exchange("last", [
      ("STATUS x", "OK late"),
      ("WRITEOFF x", "OK late"),
      ("WITHDRAW x", "ERR delivered"),
      ("MISSING 10", "OK 0"),
      ("LATE 10", "OK 1\n{found}"),
      ("LATE 10 x", "OK 0"),
      ("MOVE n c:bag@m", "OK delivered"),
      ("MOVE o p:3@x", "OK delivered"),
    ])
    expect_feed([
      "1 a PACK p:1 c:bag",
      "2 x LOST -- scanner broke",
      "3 b GAP c:bag x",
      "4 b PACK p:2 c:bag",
      "5 m MOVE c:bag -- York",
      "6 m CARRY p:1 c:bag -- York",
      "7 m CARRY p:2 c:bag -- York",
      "8 n MOVE c:bag",
      "9 n CARRY p:1 c:bag",
      "10 n CARRY p:2 c:bag",
      "11 o GAP p:3 x",
      "12 o MOVE p:3",
    ])
  })
}

test "a delivered scan has a gap for each item and lost id that it names, in that order" {
  with_server(() => {
    exchange("desk", [
      ("MOVE s p:1@x p:2@y p:1@x c:t@x -- hub", "OK held x y"),
      ("WRITEOFF y", "OK lost"),
      ("STATUS s", "OK held x"),
      ("WRITEOFF x", "OK lost"),
      ("PACK u c:t@x c:t@s", "OK aside into_itself"),
      ("PACK v p:9@- c:t@s", "OK delivered"),
      ("MOVE w c:t@y", "OK delivered"),
    ])
    expect_feed([
      "1 y LOST",
      "2 x LOST",
      "3 s GAP p:1 x -- hub",
      "4 s GAP p:2 y -- hub",
      "5 s GAP c:t x -- hub",
      "6 s MOVE p:1 -- hub",
      "7 v PACK p:9 c:t",
      "8 w GAP c:t y",
      "9 w MOVE c:t",
      "10 w CARRY p:9 c:t",
    ])
  })
}

test "an item that names two lost ids has a gap for each" {
  with_server(() => {
    exchange("desk", [
      ("MOVE s p:1@y p:1@x p:1@y", "OK held y x"),
      ("WRITEOFF x", "OK lost"),
      ("WRITEOFF y", "OK lost"),
    ])
    expect_feed(["1 x LOST", "2 y LOST", "3 s GAP p:1 y", "4 s GAP p:1 x", "5 s MOVE p:1"])
  })
}

test "only an awaited id that has no scan can be written off" {
  with_server(() => {
    exchange("depot", [
      ("MOVE d p:1@-", "OK delivered"),
      ("MOVE h p:2@x", "OK held x"),
      ("PACK j c:A@- c:A@-", "OK aside into_itself"),
      ("MOVE k c:A@j", "OK held j"),
    ])
    exchange("desk", [
      ("WRITEOFF d", "ERR delivered"),
      ("WRITEOFF h", "ERR conflict"),
      ("WRITEOFF j", "ERR conflict"),
      ("WRITEOFF nobody", "ERR absent"),
      ("WITHDRAW h", "OK"),
      ("WRITEOFF x", "ERR absent"),
      ("WITHDRAW j", "OK"),
      ("WRITEOFF j", "OK lost"),
      ("WITHDRAW j 2", "ERR delivered"),
      ("PACK j c:A@- c:A@-", "ERR withdrawn"),
      ("PACK j c:A@- c:A@- -- again", "OK late"),
      ("PACK j c:A@- c:A@-", "ERR withdrawn"),
      ("ASIDE 10", "OK 0"),
    ])
    expect_feed(["1 d MOVE p:1", "2 j LOST", "3 k GAP c:A j", "4 k MOVE c:A"])
  })
}

test "late scans are listed in pages, and one can be sent again under a new id" {
  with_server(() => {
    exchange("desk", [
      ("MOVE s p:1@x2 p:1@x10 p:1@x1 p:1@x3", "OK held x2 x10 x1 x3"),
      ("WRITEOFF x1", "OK lost"),
      ("WRITEOFF x2", "OK lost"),
      ("WRITEOFF x3", "OK lost"),
      ("WRITEOFF x10", "OK lost"),
    ])
    [x2, x10, x1] = ["MOVE x2 p:1@-", "UNPACK x10 p:1@x2 c:bag@- -- dock  4", "MOVE x1 p:1@x1"]
    exchange("desk", [
      ("{x2}\n{x10}\n{x1}", "OK late\nOK late\nOK late"),
      ("LATE 2", "OK 2\n{x1}\n{x10}"),
      ("LATE 2 x10", "OK 1\n{x2}"),
      (x10.replace("x10", "again"), "OK delivered"),
    ])
  })
}

test "of a write-off and its scan that race, one takes the id, and the scan is kept" {
  with_server(() => {
    expect send("york", "MOVE b p:1@x") == "OK held x"
    requests = ["WRITEOFF x", "MOVE x p:1@-", "WRITEOFF x"]
    replies = simulate(only: [], () => tasks.map_index(3, i => send("client-{i}", requests[i])))
    if replies[1] == "OK delivered" {
      expect replies[0] == "ERR delivered" and replies[2] == "ERR delivered"
      expect_feed(["1 x MOVE p:1", "2 b MOVE p:1"])
    } else {
      expect replies.sorted() is ["OK late", "OK late" | "OK lost", "OK lost"]
      expect send("desk", "LATE 9") == "OK 1\nMOVE x p:1@-"
      expect_feed(["1 x LOST", "2 b GAP p:1 x", "3 b MOVE p:1"])
    }
  })
}

// ## Lifts

test "a parcel that's lifted out of its bag stays on the truck, even after a restart" {
  with_server(() => {
    deliver("before", [
      "PACK a p:1@- c:bag@-",
      "PACK b p:2@- c:bag@a",
      "PACK c c:bag@b c:truck@-",
      "LIFT d p:1@a c:bag@c -- bag split",
      "UNPACK e c:bag@d c:truck@c",
      "MOVE f c:truck@e",
      "MOVE g c:bag@e",
    ])
    expect_feed([
      "1 a PACK p:1 c:bag",
      "2 b PACK p:2 c:bag",
      "3 c PACK c:bag c:truck",
      "4 d LIFT p:1 c:bag -- bag split",
      "5 e UNPACK c:bag c:truck",
      "6 f MOVE c:truck",
      "7 f CARRY p:1 c:truck",
      "8 g MOVE c:bag",
      "9 g CARRY p:2 c:bag",
    ])
    lose_power_and_restart()
    exchange("after", [
      ("LIFT d p:1@a c:bag@c -- bag split", "OK delivered"),
      ("UNPACK d p:1@a c:bag@c -- bag split", "ERR conflict"),
      ("LIFT z p:1@-", "ERR bad"),
      ("LIFT z p:1@- p:2@-", "ERR bad"),
      ("MOVE h c:truck@f", "OK delivered"),
      ("ACK web 9", "OK 9"),
      ("READ web 9", "OK 2\n10 h MOVE c:truck\n11 h CARRY p:1 c:truck"),
    ])
  })
}

test "a parcel that's lifted out of a bag that nothing holds is in no container" {
  with_server(() => {
    deliver("depot", [
      "PACK a p:1@- c:bag@-",
      "LIFT b p:1@a c:bag@a",
      "PACK c c:bag@b c:truck@-",
      "MOVE d c:truck@c",
    ])
    expect_feed([
      "1 a PACK p:1 c:bag",
      "2 b LIFT p:1 c:bag",
      "3 c PACK c:bag c:truck",
      "4 d MOVE c:truck",
    ])
  })
}

test "a container that's lifted goes out by one level, and keeps its contents" {
  with_server(() => {
    deliver("depot", [
      "PACK a p:1@- c:bag@-",
      "PACK b c:bag@a c:cage@-",
      "PACK c c:cage@b c:truck@-",
      "PACK d c:truck@c c:ship@-",
      "LIFT e c:bag@b c:cage@c",
      "MOVE f c:cage@e",
      "MOVE g c:truck@d",
      "MOVE h c:bag@e",
    ])
    expect_feed([
      "1 a PACK p:1 c:bag",
      "2 b PACK c:bag c:cage",
      "3 c PACK c:cage c:truck",
      "4 d PACK c:truck c:ship",
      "5 e LIFT c:bag c:cage",
      "6 f MOVE c:cage",
      "7 g MOVE c:truck",
      "8 g CARRY p:1 c:truck",
      "9 h MOVE c:bag",
      "10 h CARRY p:1 c:bag",
    ])
  })
}

test "a lift goes by what holds the bag at its place in the feed, and not when it's uploaded" {
  with_server(() => {
    deliver("before", ["PACK a p:1@- c:bag@-", "PACK b c:bag@a c:van@-"])
    exchange("before", [
      ("LIFT d p:1@a c:bag@c", "OK held c"),
      ("WAITING c 10", "OK 1\nLIFT d p:1@a c:bag@c"),
      ("MISSING 10", "OK 1\nc 1 missing"),
    ])
    lose_power_and_restart()
    deliver("after", [
      "PACK c c:bag@b c:truck@-",
      "MOVE e c:van@b",
      "UNPACK f c:bag@d c:truck@c",
      "MOVE g c:truck@f",
    ])
    expect_feed([
      "1 a PACK p:1 c:bag",
      "2 b PACK c:bag c:van",
      "3 c PACK c:bag c:truck",
      "4 d LIFT p:1 c:bag",
      "5 e MOVE c:van",
      "6 f UNPACK c:bag c:truck",
      "7 g MOVE c:truck",
      "8 g CARRY p:1 c:truck",
    ])
  })
}

test "a lift is believed, wherever its item was recorded before" {
  with_server(() => {
    deliver("depot", [
      "PACK a p:1@- c:other@-",
      "PACK b c:bag@- c:truck@-",
      "LIFT c p:1@a c:bag@b",
      "LIFT d p:2@- c:bag@c",
      "MOVE e c:other@a",
      "MOVE f c:truck@b",
    ])
    expect_feed([
      "1 a PACK p:1 c:other",
      "2 b PACK c:bag c:truck",
      "3 c LIFT p:1 c:bag",
      "4 d LIFT p:2 c:bag",
      "5 e MOVE c:other",
      "6 f MOVE c:truck",
      "7 f CARRY p:1 c:truck",
      "8 f CARRY p:2 c:truck",
    ])
  })
}

test "a lift has its gaps, and a late one lifts nothing" {
  with_server(() => {
    exchange("desk", [
      ("PACK a c:bag@- c:truck@-", "OK delivered"),
      ("LIFT b p:1@x c:bag@a", "OK held x"),
      ("WRITEOFF x", "OK lost"),
      ("LIFT x p:2@- c:bag@a", "OK late"),
      ("LATE 10", "OK 1\nLIFT x p:2@- c:bag@a"),
      ("MOVE m c:truck@a", "OK delivered"),
    ])
    expect_feed([
      "1 a PACK c:bag c:truck",
      "2 x LOST",
      "3 b GAP p:1 x",
      "4 b LIFT p:1 c:bag",
      "5 m MOVE c:truck",
      "6 m CARRY p:1 c:truck",
    ])
  })
}

test "a lift that would put a container inside itself is set aside, until it's corrected" {
  with_server(() => {
    exchange("desk", [
      ("PACK a p:1@- c:bag@-", "OK delivered"),
      ("LIFT y c:truck@c c:bag@b -- swapped", "OK held c b"),
      ("PACK b c:bag@a c:cage@-", "OK delivered"),
      ("PACK c c:cage@b c:truck@-", "OK delivered"),
      ("LIFT x c:cage@c c:bag@b", "OK aside into_itself"),
      ("MOVE m c:truck@x", "OK held x"),
      ("MISSING 10", "OK 2\nx 1 aside\ny 1 aside"),
      ("ASIDE 1", "OK 1\nx into_itself LIFT c:cage c:bag"),
      ("ASIDE 1 x", "OK 1\ny into_own_contents LIFT c:truck c:bag -- swapped"),
      ("WITHDRAW x", "OK"),
      ("LIFT x c:cage@c c:bag@b", "ERR withdrawn"),
      ("UNPACK x c:cage@c c:bag@b", "OK delivered"),
    ])
    expect_feed([
      "1 a PACK p:1 c:bag",
      "2 b PACK c:bag c:cage",
      "3 c PACK c:cage c:truck",
      "4 x UNPACK c:cage c:bag",
      "5 m MOVE c:truck",
    ])
  })
}

test "a container that's lifted out of itself stays where it was" {
  with_server(() => {
    deliver("depot", [
      "PACK a p:1@- c:bag@-",
      "PACK b c:bag@a c:truck@-",
      "LIFT c c:bag@b c:bag@b",
      "MOVE d c:truck@b",
    ])
    expect_feed([
      "1 a PACK p:1 c:bag",
      "2 b PACK c:bag c:truck",
      "3 c LIFT c:bag c:bag",
      "4 d MOVE c:truck",
      "5 d CARRY p:1 c:truck",
    ])
  })
}

test "a lift that races with its bag's change of vehicle goes by their order in the feed" {
  with_server(() => {
    deliver("depot", ["PACK a c:bag@- c:van@-"])
    scans = ["LIFT b p:1@- c:bag@a", "PACK c c:bag@a c:truck@-"]
    replies = simulate(only: [], () => tasks.map_index(2, i => send("client-{i}", scans[i])))
    expect replies == ["OK delivered", "OK delivered"]
    deliver("depot", ["MOVE v c:van@a", "MOVE t c:truck@c"])

    events = send("web", "READ web 9").lines()[1..].map(line => Text(line))
    order = events[1..3].join("\n")
    movements = events[3..].join("\n")
    if order == "2 b LIFT p:1 c:bag\n3 c PACK c:bag c:truck" {
      expect movements == "4 v MOVE c:van\n5 v CARRY p:1 c:van\n6 t MOVE c:truck"
    } else {
      expect order == "2 c PACK c:bag c:truck\n3 b LIFT p:1 c:bag"
      expect movements == "4 v MOVE c:van\n5 t MOVE c:truck\n6 t CARRY p:1 c:truck"
    }
  })
}

// ## Awaited scans

test "more than a thousand missing scans are listed in pages" {
  with_server(() => {
    numbers = List.filled_by(1_500, n => 1_000 + n)
    _ = send_for_lines("depot", numbers.map(n => "MOVE s{n} p:{n}@m{n}"), numbers.size)

    ids = numbers.map(n => "m{n}")
    exchange("desk", [
      ("AWAITED 1000", "OK 1000\n{ids[..1_000].join("\n")}"),
      ("AWAITED 1000 m1999", "OK 500\n{ids[1_000..].join("\n")}"),
      ("AWAITED 1000 m2499", "OK 0"),
      ("AWAITED 1001", "ERR bad"),
    ])
  })
}

test "an awaited id is listed once, and only while it has no scan and isn't written off" {
  with_server(() => exchange("desk", [
    ("MOVE a p:1@x", "OK held x"),
    ("MOVE b p:2@a p:3@x", "OK held a x"),
    ("PACK c c:A@- c:A@-", "OK aside into_itself"),
    ("MOVE d p:4@c", "OK held c"),
    ("MOVE e p:5@f", "OK held f"),
    ("MOVE f p:5@e", "OK held e"),
    ("AWAITED 10", "OK 1\nx"),
    ("WITHDRAW c", "OK"),
    ("AWAITED 10", "OK 2\nc\nx"),
    ("WRITEOFF x", "OK lost"),
    ("AWAITED 10", "OK 1\nc"),
  ]))
}

// ## Failures

// This runs many times, each with a different fault inside `simulate`: a crash, a power loss, a
// full disk or a failed sync, at each write and sync in turn.
test "whatever fails, a confirmed scan is kept, and a retry doesn't repeat its events" {
  with_server(() => {
    expect send("york", "MOVE y1 c:bag@l1") == "OK held l1"
    reply = simulate(() => send("leeds", "PACK l1 p:1@- c:bag@-"))

    whole = "OK 3\n1 l1 PACK p:1 c:bag\n2 y1 MOVE c:bag\n3 y1 CARRY p:1 c:bag"
    feed = send("web", "READ web 9")
    expect feed == whole or (feed == "OK 0" and reply != "OK delivered")

    expect send("leeds again", "PACK l1 p:1@- c:bag@-") == "OK delivered"
    expect send("web", "READ web 9") == whole
  })
}

test "whatever fails, an acknowledgment is kept if it was confirmed, and skips no other event" {
  with_server(() => {
    deliver("depot", ["MOVE s1 p:1@-", "MOVE s2 p:2@-"])
    reply = simulate(() => send("web", "ACK web 1"))

    whole = "OK 2\n1 s1 MOVE p:1\n2 s2 MOVE p:2"
    unread = send("web again", "READ web 9")
    expect unread == "OK 1\n2 s2 MOVE p:2" or (unread == whole and reply != "OK 1")
    expect send("mail", "READ mail 9") == whole
  })
}

test "whatever fails, a scan is either still held or withdrawn for good" {
  with_server(() => {
    expect send("york", "MOVE a p:1@x") == "OK held x"
    reply = simulate(() => send("desk", "WITHDRAW a"))

    after = (send("york again", "STATUS a"), send("york again", "MOVE a p:1@x"))
    expect after is ("ERR absent", "ERR withdrawn")
      or (after is ("OK held x", "OK held x") and reply != "OK")
  })
}

test "whatever fails, a confirmed write-off is kept, and a retry doesn't repeat its events" {
  with_server(() => {
    expect send("york", "MOVE b p:1@x") == "OK held x"
    reply = simulate(() => send("desk", "WRITEOFF x"))

    whole = "OK 3\n1 x LOST\n2 b GAP p:1 x\n3 b MOVE p:1"
    feed = send("web", "READ web 9")
    expect feed == whole or (feed == "OK 0" and reply != "OK lost")

    expect send("desk again", "WRITEOFF x") == "OK lost"
    expect send("web", "READ web 9") == whole
  })
}

test "whatever fails, a confirmed late scan is kept" {
  with_server(() => {
    exchange("york", [("MOVE b p:1@x", "OK held x"), ("WRITEOFF x", "OK lost")])
    reply = simulate(() => send("leeds", "MOVE x p:1@-"))

    after = (send("desk", "STATUS x"), send("desk", "LATE 9"))
    expect after is ("OK late", "OK 1\nMOVE x p:1@-")
      or (after is ("OK lost", "OK 0") and reply != "OK late")
    expect_feed(["1 x LOST", "2 b GAP p:1 x", "3 b MOVE p:1"])
  })
}

test "whatever fails, a confirmed lift is kept, and a retry doesn't lift its parcel again" {
  with_server(() => {
    deliver("york", ["PACK a p:1@- c:bag@-", "PACK b c:bag@a c:truck@-"])
    expect send("york", "UNPACK d c:bag@c c:truck@b") == "OK held c"
    reply = simulate(() => send("leeds", "LIFT c p:1@a c:bag@b"))

    after = send("desk", "STATUS c")
    expect after == "OK delivered" or (after == "ERR absent" and reply != "OK delivered")

    deliver("leeds again", ["LIFT c p:1@a c:bag@b", "MOVE e c:truck@d"])
    expect_feed([
      "1 a PACK p:1 c:bag",
      "2 b PACK c:bag c:truck",
      "3 c LIFT p:1 c:bag",
      "4 d UNPACK c:bag c:truck",
      "5 e MOVE c:truck",
      "6 e CARRY p:1 c:truck",
    ])
  })
}

test "a scan that can't be saved isn't confirmed or delivered" {
  with_server(() => {
    expect send("depot", "MOVE s1 p:1@-") == "OK delivered"
    set_disk_fault(:full)
    expect send("depot", "MOVE s2 p:1@s1") == "ERR down"
    expect send("web", "READ web 9") == "OK 1\n1 s1 MOVE p:1"

    set_disk_fault(:ok)
    expect send("depot again", "MOVE s2 p:1@s1") == "OK delivered"
  })
}

test "a batch that takes several writes gets each scan's own reply" {
  with_server(() => {
    packs = List.filled_by(300, n => "PACK in-{n} p:{n}@- c:van@-")
    _ = send_for_lines("depot", packs, packs.size)

    // Each movement takes 300 steps, so only a few fit in one write.
    rounds = List.filled_by(15, n => n)
    requests = rounds.flat_map(n => ["MOVE go-{n} c:van@-", "MOVE late-{n} p:{n}@gap-{n}"])
    expect send_for_lines("depot", requests, requests.size)
      == rounds.flat_map(n => ["OK delivered", "OK held gap-{n}"])

    end = 300 + 15 * 301
    exchange("web", [("ACK web {end + 1}", "ERR ahead"), ("ACK web {end}", "OK {end}")])
  })
}

type Interruption = power_fails | disk_fills | parcel_is_unpacked

test "a movement that takes three writes is finished, whatever interrupts it" {
  set_time_limit(120s)
  with_server(() => {
    count = 4_100
    parcels = List.filled_by(count, n => "p:{n.zero_pad(4)}")
    for batch in parcels.chunks(1_000) {
      packs = batch.map(parcel => "PACK in-{parcel[2..]} {parcel}@- c:van@-")
      expect send_for_lines("depot", packs, batch.size) == List.filled(batch.size, "OK delivered")
    }

    expect send("depot", "ACK web {count}") == "OK {count}"
    expect send("depot", "MOVE next p:0000@go") == "OK held go"

    // The reply comes after the first write, while the second is still on its way.
    set_disk_fault(:slow(1s))
    expect send("depot", "MOVE go c:van@in-4099") == "OK delivered"
    expect send("depot", "STATUS next") == "OK held go"
    match each(Interruption.all) {
      :power_fails => {
        power_loss()
        set_disk_fault(:ok)
        start([])
      }
      :disk_fills => {
        set_disk_fault(:full)
        wait(5s)
        expect send("depot", "STATUS next") == "OK held go"
      }
      :parcel_is_unpacked => expect send("depot", "UNPACK out p:4099@go c:van@go") == "OK delivered"
    }

    set_disk_fault(:ok)
    wait(10s)
    expect send("web", "ACK web {count + 1}") == "OK {count + 1}"
    var position = count + 1
    for batch in parcels.chunks(1_000) {
      expected = List.filled_by(batch.size, i => "{position + 1 + i} go CARRY {batch[i]} c:van")
      expect send_for_lines("web", ["READ web {batch.size}"], batch.size + 1)[1..] == expected
      position += batch.size
      expect send("web", "ACK web {position}") == "OK {position}"
    }

    expect send("web", "READ web 1") == "OK 1\n{position + 1} next MOVE p:0000"
  })
}
