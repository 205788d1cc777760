// These tests run the real main on a simulated network, disk and clock.
import server/scenarios { power_loss, start, write_bytes }

with scenarios

fn with_server(scenario: fn()) {
  scenarios.run(main, settings: ["--listen", "127.0.0.1:8090"], scenario)
}

// Sends requests on the named connection, which stays open, and returns the replies, if any.
fn send(connection: Str, requests: Str) -> Text {
  write_bytes(connection, "{requests}\n", 10s).bytes().utf8_lossy().trim_end()
}

test "a confirmed scan survives a power failure, and keeps its id" {
  with_server(() => {
    expect send("before", "MOVE s2 p:1@s1") == "OK held"
    power_loss()
    start([])
    expect send("after", "MOVE s2 p:2@s1") == "ERR conflict"
    expect send("after", "MOVE s2 p:1@s1") == "OK held"
  })
}

test "a line that isn't a command closes the connection, and a bad argument doesn't" {
  with_server(() => {
    reply = write_bytes("stranger", "MOVE s2\nHELLO\nMOVE s2 p:1@s1\n", 1s)
    expect reply.bytes() == "ERR bad\nERR unknown\n"
    expect reply.is_closed()
    expect send("depot", "MOVE s2 p:2@s1") == "OK held"
    expect send("depot", "MOVE {"s".repeat(5_000)}") == "ERR long"
  })
}

test "a late scan releases the scans that waited for it" {
  with_server(() => {
    expect send("york", "MOVE s3 p:1@s2\nMOVE s2 p:1@s1") == "OK held\nOK held"
    expect send("leeds", "MOVE s1 p:1@-") == "OK delivered"
    expect send("york", "MOVE s3 p:1@s2") == "OK delivered"
  })
}
