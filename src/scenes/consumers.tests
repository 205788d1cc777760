// READ and ACK.
import tasks
import server/scenarios { checkpoint, send_sigterm, wait }
import ./client { deliver, exchange, lose_power_and_restart, send, with_server }

with scenarios

test "each consumer is offered an event until it acknowledges it" {
  with_server(() => {
    deliver("depot", ["MOVE s1 p:1@- -- Leeds", "MOVE s2 p:2@-"])
    for _ in 0..2 {
      expect send("web", "READ web 1") == "OK 1\n1 s1 MOVE p:1 -- Leeds"
    }

    exchange("web", [("ACK web 1", "OK 1"), ("ACK web 0", "OK 1"), ("ACK web 3", "ERR ahead")])

    lose_power_and_restart()
    expect send("web again", "READ web 9") == "OK 1\n2 s2 MOVE p:2"
    expect send("mail", "READ mail 1") == "OK 1\n1 s1 MOVE p:1 -- Leeds"
  })
}

test "a read waits for the next event, but no longer than it asked to" {
  with_server(() => {
    since = checkpoint()
    expect send("web", "READ web 9 3") == "OK 0"
    expect 3_000 <= checkpoint().at - since.at < 3_500

    (reply, _) = tasks.all(
      () => send("web", "READ web 9 60"),
      () => {
        wait(2.5s)
        send("depot", "MOVE s1 p:1@-")
      },
    )
    expect reply == "OK 1\n1 s1 MOVE p:1"
  })
}

test "a shutdown answers a read that's waiting" {
  with_server(() => {
    since = checkpoint()
    (reply, _) = tasks.all(
      () => send("web", "READ web 9 60"),
      () => {
        wait(500ms)
        send_sigterm()
      },
    )
    expect reply == "OK 0"
    expect since.exit_codes() == [0]
  })
}

// ## Races

// Reads and acknowledges one event at a time.
fn consume(consumer: Str, count: Int) -> List<Text> {
  List.filled_by(count, done => {
    ["OK 1", event] =
      send(consumer, "READ {consumer} 1 5").lines()[..] else panic("an event is due")
    expect send(consumer, "ACK {consumer} {done + 1}") == "OK {done + 1}"
    Text(event)
  })
}

test "consumers that read while depots upload each get every event once, in order" {
  with_server(() => {
    scans = ["MOVE c c:bag@b", "PACK b p:2@- c:bag@a", "PACK a p:1@- c:bag@-"]
    (feeds, _) = simulate(
      only: [],
      () => tasks.all(
        () => tasks.map(["web", "mail"], consumer => consume(consumer, 5)),
        () => tasks.map_index(3, i => send("depot-{i}", scans[i])),
      ),
    )

    for feed in feeds {
      expect feed == [
        "1 a PACK p:1 c:bag",
        "2 b PACK p:2 c:bag",
        "3 c MOVE c:bag",
        "4 c CARRY p:1 c:bag",
        "5 c CARRY p:2 c:bag",
      ]
    }
  })
}

test "acknowledgments that race leave the consumer at the furthest" {
  with_server(() => {
    deliver("depot", ["MOVE s1 p:1@-", "MOVE s2 p:2@-", "MOVE s3 p:3@-"])
    _ = simulate(only: [], () => tasks.map([2, 1], at => send("web-{at}", "ACK web {at}")))
    expect send("web", "READ web 9") == "OK 1\n3 s3 MOVE p:3"
  })
}

// ## Against a plain model

type Reader = web | mail
type Few = Int where 0 <= it <= 6
type Step = upload | read_feed(Reader, Few) | acknowledge(Reader, Few) | lose_power
type Steps = List<Step> where it.size <= 20

test "consumers agree with a plain list of events, through power failures" (steps: Steps) {
  with_server(() => {
    var events = List<Text>(), positions = [0, 0]
    for n, step in [Step.upload, :upload] + steps + [:read_feed(:web, 6), :read_feed(:mail, 6)] {
      connection = "client-{n}"
      match step {
        :upload => {
          expect send(connection, "MOVE s{n} p:{n}@-") == "OK delivered"
          events.push("{events.size + 1} s{n} MOVE p:{n}")
        }
        :read_feed(reader, more) => {
          page = events[positions[Int(reader)]..].first_items(1 + more)
          expect send(connection, "READ {reader.name} {1 + more}")
            == (["OK {page.size}"] + page).join("\n")
        }
        :acknowledge(reader, position) => {
          reply = send(connection, "ACK {reader.name} {position}")
          if position > events.size {
            expect reply == "ERR ahead"
          } else {
            positions[Int(reader)] = max(positions[Int(reader)], position)
            expect reply == "OK {positions[Int(reader)]}"
          }
        }
        :lose_power => lose_power_and_restart()
      }
    }
  })
}
