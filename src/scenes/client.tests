// What the tests in this folder share. Each runs the real main on a simulated network, disk and
// clock, and talks to it as a client would.
import server/scenarios { power_loss, start, write_bytes, write_bytes_until }
import ../main

pub fn with_server(scenario: fn()) {
  scenarios.run(main.main, settings: ["--listen", "127.0.0.1:8090"], scenario)
}

// This ends every connection, so later requests need one with a new name.
pub fn lose_power_and_restart() {
  power_loss()
  start([])
}

// Sends a request on the named connection, which stays open, and returns the reply, if any.
pub fn send(connection: Str, request: Str) -> Text {
  write_bytes(connection, "{request}\n", 10s).bytes().utf8_lossy().trim_end()
}

// Sends the requests together, and reads on through pauses until it has this many lines.
pub fn send_for_lines(connection: Str, requests: [Text], count: Int) -> List<Text> {
  reply = write_bytes_until(connection, "{requests.join("\n")}\n", 30s, so_far => {
    so_far.bytes().count(byte => byte == '\n') >= count
  })

  reply.bytes().utf8_lossy().lines().map(line => Text(line))
}

// Expects each request to get the reply that's beside it. The test runs both ways that a client may
// send them: waiting for each reply, and all together.
pub fn exchange(connection: Str, pairs: [(Str, Str)]) {
  if each(true, false) {
    for (request, reply) in pairs { expect send(connection, request) == reply }
  } else {
    requests = pairs.map(((request, _)) => request).join("\n")
    expect send(connection, requests) == pairs.map(((_, reply)) => reply).join("\n")
  }
}

pub fn deliver(connection: Str, scans: [Str]) {
  exchange(connection, scans.map(scan => (scan, "OK delivered")))
}

pub fn expect_feed(events: [Str]) {
  expect send("auditor", "READ auditor 99") == "OK {events.size}\n{events.join("\n")}"
}
