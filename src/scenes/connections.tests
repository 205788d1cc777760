// How a connection's lines are read, batched and answered, and when it's closed.
import server/scenarios { write_bytes }
import ./client { exchange, send, send_for_lines, with_server }

with scenarios

test "requests that are sent together are answered in order, whatever is among them" {
  with_server(() => {
    // A line may end in CR LF.
    exchange("depot", [
      ("MOVE a p:1@-\r", "OK delivered"),
      ("MOVE c p:1@b -- Hull\r", "OK held b"),
      ("MOVE a p:2@-\r", "ERR conflict"),
      ("MOVE\r", "ERR bad"),
      ("STATUS c\r", "OK held b"),
      ("MOVE b p:1@a\r", "OK delivered"),
      ("READ web 9", "OK 3\n1 a MOVE p:1\n2 b MOVE p:1\n3 c MOVE p:1 -- Hull"),
    ])
  })
}

test "a batch that takes several writes gets each scan's own reply" {
  with_server(() => {
    packs = List.filled_by(300, n => "PACK in-{n} p:{n}@- c:van@-")
    _ = send_for_lines("depot", packs, packs.size)

    // Each movement takes 300 steps, so only a few fit in one write.
    rounds = List.filled_by(15, n => n)
    requests = rounds.flat_map(n => ["MOVE go-{n} c:van@-", "MOVE late-{n} p:{n}@gap-{n}"])
    expect send_for_lines("depot", requests, requests.size)
      == rounds.flat_map(n => ["OK delivered", "OK held gap-{n}"])

    end = 300 + 15 * 301
    exchange("web", [("ACK web {end + 1}", "ERR ahead"), ("ACK web {end}", "OK {end}")])
  })
}

test "a scan isn't taken until its whole line has arrived" {
  with_server(() => {
    expect write_bytes("depot", "MOVE a p:1@-\nMOVE c p:1@a", 1s).bytes() == "OK delivered\n"
    expect send("depot", "b") == "OK held ab"
  })
}

// Spaces pad a valid scan to this many bytes.
fn padded_scan(id: Str, size: Int) -> Text { "MOVE {id}".pad_end(size - 6) + " p:1@-" }

test "a line may reach the limit, and one byte more isn't taken even as part of a batch" {
  with_server(() => {
    lines = [padded_scan("a", 4_096), padded_scan("b", 4_097)]
    expect send("depot", lines.join("\n")) == "OK delivered\nERR long"
    expect send("desk", "STATUS b") == "ERR absent"
  })
}

test "a line that isn't a command closes the connection, and a bad argument doesn't" {
  with_server(() => {
    reply = write_bytes("stranger", "MOVE s2\nHELLO\nMOVE s2 p:1@s1\n", 1s)
    expect reply.bytes() == "ERR bad\nERR unknown\n"
    expect reply.is_closed()
    exchange("depot", [("MOVE s2 p:2@s1", "OK held s1"), ("MOVE {"s".repeat(5_000)}", "ERR long")])
  })
}

test "a connection that's silent for five minutes is closed with no reply" {
  with_server(() => {
    expect send("depot", "MOVE a p:1@x") == "OK held x"
    before = write_bytes("depot", "", 299s)  // An empty write only listens.
    expect before.bytes() == "" and not before.is_closed()
    after = write_bytes("depot", "", 2s)
    expect after.bytes() == "" and after.is_closed()
    expect send("depot again", "STATUS a") == "OK held x"
  })
}
