test "a scan has an id, its links and a note" {
  links = [Link { item: "c:bag", previous: "s1" }, Link { item: "c:van", previous: none }]
  expect parse("MOVE s2 c:bag@s1 c:van@- -- left Köln -- late")
    == :upload(Upload { id: "s2", scan: Scan { action: :move, links, note: "left Köln -- late" } })
}

test "a malformed scan is rejected" {
  arguments = each("", "s1", "s1 p:1", "s1 p:1@", "s1 p:@-", "s1 x:1@-", "- p:1@-", "s1 p:1@a@b")
  expect parse("MOVE {arguments}") fails :bad
}

test "packing, unpacking and lifting name a container" {
  command = each("PACK", "UNPACK", "LIFT")
  expect parse("{command} s1 p:1@- c:bag@-") succeeds
  expect parse("{command} s1 p:1@-") fails :bad
  expect parse("{command} s1 c:bag@- p:1@-") fails :bad
}

test "a note can't pass for another line of the feed" {
  expect parse("MOVE s1 p:1@- -- a{each("\r", "\n", "\u{1b}")}b") fails :bad
}

test "a scan may reach each limit, but not pass it" {
  for (extra, is_allowed) in [(0, true), (1, false)] {
    for arguments in [
      "{"s".repeat(64 + extra)} p:1@-",
      "s1 p:{"1".repeat(64 + extra)}@-",
      "s1{" c:bag@-".repeat(16 + extra)}",
      "s1 p:1@- -- {"n".repeat(256 + extra)}",
    ] {
      if is_allowed {
        expect parse("MOVE {arguments}") succeeds
      } else {
        expect parse("MOVE {arguments}") fails :bad
      }
    }
  }
}

expect parse("") fails :unknown
expect parse("move s1 p:1@-") fails :unknown

expect parse("READ web 1000 60") == :read_feed("web", 1_000, 60s)

test "a number that's out of range is rejected" {
  line =
    each("READ web 0", "READ web 1001", "READ web 1 61", "ACK web -1", "ACK w {"9".repeat(30)}")
  expect parse(line) fails :bad
}

expect parse("WITHDRAW a") == :withdraw("a", 1)
expect parse("WITHDRAW a 010") == :withdraw("a", 10)

test "a version is a positive whole number" {
  expect parse("WITHDRAW a {each("0", "00", "-1", "+1", "1.5", "x", "1 2")}") fails :bad
}

test "a request with the wrong arguments is rejected" {
  line = each("READ web", "READ w@b 1", "ACK web {1 << 60}", "STATUS", "ASIDE", "MISSING 1 2")
  expect parse(line) fails :bad
}

test "a listing needs a limit that's in range" {
  expect parse(each("WAITING x", "WAITING x 0", "WAITING x 1001", "WAITING x 1 a b")) fails :bad
  expect parse(each("LATE", "LATE 0", "LATE 1001", "LATE 1 a b")) fails :bad
  expect parse(
    each("AWAITED", "AWAITED 0", "AWAITED 1001", "AWAITED 1 -", "AWAITED 1 a b")
  ) fails :bad
}

expect parse("WRITEOFF x -- a -- b") == :write_off(WriteOff { id: "x", note: "a -- b" })
expect parse("WRITEOFF x -- {"n".repeat(256)}") succeeds

test "a write-off has one id, and at most a note" {
  arguments = each("", " x y", " -", " x --", " -- note", " x -- a\rb", " x -- {"n".repeat(257)}")
  expect parse("WRITEOFF{arguments}") fails :bad
}

expect parse([0xff]) fails :unknown
expect parse(concat(["MOVE s1 p:1@- -- ", [0xff]])) fails :bad
