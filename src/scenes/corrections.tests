// WITHDRAW, and the corrections that take a withdrawn scan's id.
import tasks
import server/scenarios
import ./client { exchange, lose_power_and_restart, send, send_for_lines, with_server }

with scenarios

test "a correction takes the place of a scan that was set aside" {
  with_server(() => {
    exchange("york", [
      ("MOVE y1 c:cage@l2", "OK held l2"),
      ("PACK l2 c:cage@l1 c:bag@l1 -- dock 4", "OK held l1"),
    ])
    exchange("leeds", [
      ("PACK l1 c:bag@- c:cage@-", "OK delivered"),
      ("PACK l3 c:van@- c:van@-", "OK aside into_itself"),
    ])
    exchange("desk", [
      ("STATUS l1", "OK delivered"),
      ("STATUS l2", "OK aside into_own_contents"),
      ("STATUS y1", "OK held l2"),
      ("STATUS y2", "ERR absent"),
      ("ASIDE 1", "OK 1\nl2 into_own_contents PACK c:cage c:bag -- dock 4"),
      ("ASIDE 9 l2", "OK 1\nl3 into_itself PACK c:van c:van"),
    ])

    correction = "PACK l2 c:cage@l1 c:van@-"
    exchange("desk", [
      (correction, "ERR conflict"),
      ("WITHDRAW l2", "OK"),
      (correction, "OK delivered"),
      ("STATUS y1", "OK delivered"),
      ("WITHDRAW l2", "ERR delivered"),
      ("WITHDRAW y2", "ERR absent"),
    ])
  })
}

test "a depot's retry doesn't bring back a withdrawn scan, even after a restart" {
  with_server(() => {
    wrong = "PACK a p:1@x c:wrong@-"
    exchange("before", [(wrong, "OK held x"), ("WITHDRAW a", "OK")])
    lose_power_and_restart()
    exchange("after", [
      (wrong, "ERR withdrawn"),
      ("STATUS a", "ERR absent"),
      ("WITHDRAW a", "ERR absent"),
      ("MISSING 10", "OK 0"),
      ("PACK a p:1@x c:right@-", "OK held x"),
      (wrong, "ERR withdrawn"),
      ("MOVE x p:1@-", "OK delivered"),
      (wrong, "ERR withdrawn"),
      ("PACK a p:1@x c:third@-", "ERR conflict"),
    ])
    expect send("web", "READ web 9") == "OK 2\n1 x MOVE p:1\n2 a PACK p:1 c:right"
  })
}

test "a repeated withdrawal leaves the correction held" {
  with_server(() => {
    exchange("desk", [
      ("MOVE a p:1@x", "OK held x"),
      ("WITHDRAW a", "OK"),
      ("MOVE a p:1@y", "OK held y"),
      ("WITHDRAW a", "ERR version 2"),
      ("STATUS a", "OK held y"),
    ])
  })
}

test "a withdrawal has to name the scan's version, even after a restart" {
  with_server(() => {
    exchange("before", [
      ("MOVE a p:1@x", "OK held x"),
      ("WITHDRAW a 2", "ERR version 1"),
      ("WITHDRAW a 0", "ERR bad"),
      ("WITHDRAW a", "OK"),
      ("MOVE a p:1@y", "OK held y"),
      ("MOVE a p:1@y", "OK held y"),
      ("WITHDRAW a", "ERR version 2"),
      ("STATUS a", "OK held y"),
      ("WITHDRAW a 2", "OK"),
      ("MOVE a p:1@x", "ERR withdrawn"),
      ("MOVE a p:1@y", "ERR withdrawn"),
      ("MOVE a p:1@z", "OK held z"),
    ])
    lose_power_and_restart()
    exchange("after", [
      ("WITHDRAW a 2", "ERR version 3"),
      ("WITHDRAW a {"9".repeat(30)}", "ERR version 3"),
    ])
  })
}

test "a scan that's set aside is judged again only if it's withdrawn and sent with another note" {
  with_server(() => {
    early = "PACK j c:B@- c:A@-"
    exchange("depot", [
      ("PACK i c:A@- c:B@-", "OK delivered"),
      (early, "OK aside into_own_contents"),
      ("UNPACK k c:A@i c:B@i", "OK delivered"),
    ])
    exchange("desk", [
      ("STATUS j", "OK aside into_own_contents"),
      ("WITHDRAW j", "OK"),
      (early, "ERR withdrawn"),
      ("{early} -- checked", "OK delivered"),
      ("WITHDRAW j", "ERR delivered"),
    ])
  })
}

// ## Races

test "of operators who withdraw one scan while its correction arrives, just one succeeds" {
  with_server(() => {
    expect send("york", "MOVE a p:1@x") == "OK held x"
    requests: List<Text> = ["WITHDRAW a", "MOVE a p:1@y"]
    replies =
      simulate(only: [], () => tasks.map_index(3, i => send_for_lines("desk-{i}", requests, 2)))
    expect replies.count(lines => lines[0] == "OK") == 1
    expect send("york", "STATUS a") == "OK held y"
  })
}

test "a withdrawal that races with the scan's release either wins or is rejected" {
  with_server(() => {
    expect send("york", "MOVE s2 p:1@s1") == "OK held s1"
    requests = ["WITHDRAW s2", "MOVE s1 p:1@-"]
    replies = simulate(only: [], () => tasks.map_index(2, i => send("client-{i}", requests[i])))
    expect (replies[0], send("desk", "STATUS s2")) is ("OK", "ERR absent")
      | ("ERR delivered", "OK delivered")
  })
}

// ## Against a plain model

// Scans that compete for one id, with the reply to each while it's the only one that was sent.
table Rival | line: Str                    | reply: Str {
  plain     | "MOVE a p:1@x p:2@-"         | "OK held x"
  noted     | "MOVE a p:1@x p:2@- -- late" | "OK held x"
  swapped   | "MOVE a p:2@- p:1@x"         | "OK held x"
  looped    | "PACK a c:1@- c:1@-"         | "OK aside into_itself"
}

type Version = Int where 1 <= it <= 3
type Correction = upload(Rival) | withdraw(Version?) | release | lose_power
type Corrections = List<Correction> where it.size <= 16

// All that has happened under that id.
type History { withdrawn: List<Rival> = [], present: Rival? = none, has_x: Bool = false }

fn History.status(self) -> Text {
  rival = @present else return "ERR absent"
  if @has_x and rival is not :looped { "OK delivered" } else { rival.reply }
}

fn History.upload(edit self, rival: Rival) -> Text {
  if @withdrawn.has(rival) { return "ERR withdrawn" }
  if @present is some(other) and other != rival { return "ERR conflict" }
  @present = rival
  @status()
}

fn History.withdraw(edit self, version: Version) -> Text {
  rival = @present else return "ERR absent"
  if @status() == "OK delivered" { return "ERR delivered" }
  if version != @withdrawn.size + 1 { return "ERR version {@withdrawn.size + 1}" }
  @withdrawn.push(rival)
  @present = none
  "OK"
}

test "uploads and withdrawals agree with a plain history, however they're repeated" (
  steps: Corrections,
) {
  with_server(() => {
    var history = History {}
    first: List<Correction> = [:upload(:plain), :withdraw(none)]
    retries = Rival.all.map(rival => Correction.upload(rival)) + first
    for n, step in first + steps + retries {
      client = "client-{n}"
      match step {
        :upload(rival) => expect send(client, rival.line) == history.upload(rival)
        :withdraw(none) => expect send(client, "WITHDRAW a") == history.withdraw(1)
        :withdraw(some(version)) =>
          expect send(client, "WITHDRAW a {version}") == history.withdraw(version)
        :release => {
          expect send(client, "MOVE x p:1@-") == "OK delivered"
          history.has_x = true
        }
        :lose_power => lose_power_and_restart()
      }

      expect send(client, "STATUS a") == history.status()
    }
  })
}
