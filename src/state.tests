import ./helpers { parse_submissions, roomy, submit }

// The delivered scans, in order.
fn State.order(self) -> Text {
  @feed.entries_after(0, 100)
    .filter(entry => entry.content is :own(_))
    .map(entry => entry.id)
    .join(" ")
}

fn State.carried_by(self, id: Str) -> Text {
  @feed.entries_after(0, 100)
    .filter(entry => entry.id == id)
    .filter_map(entry => if entry.content is :carry(_, parcel) { some(parcel) } else { none })
    .join(" ")
}

test "a scan waits for every one of its predecessors" {
  var state = State {}
  _ = submit(edit state, ["MOVE last p:1@b p:2@c", "MOVE b p:1@a", "MOVE a p:1@-"])
  expect state.order() == "a b"
  _ = submit(edit state, ["MOVE c p:2@-"])
  expect state.order() == "a b c last"
  expect state.backlog.pending.size() == 0
}

test "a scan that names one predecessor twice is delivered once" {
  var state = State {}
  _ = submit(edit state, ["MOVE b p:1@a p:2@a", "MOVE a p:1@- p:2@-"])
  expect state.order() == "a b"
}

test "scans that name the same predecessor are all delivered" {
  var state = State {}
  _ = submit(edit state, ["MOVE c p:1@a", "MOVE b p:1@a", "MOVE a p:1@-", "MOVE d p:1@a"])
  expect state.order() == "a b c d"
}

test "a repeat gets the scan's status, and another scan can't take its id" {
  var state = State {}
  expect submit(edit state, ["MOVE b p:1@a", "MOVE b p:1@a", "MOVE b p:1@-"]) == [
    :accepted(:pending(:awaits(["a"]))),
    :accepted(:pending(:awaits(["a"]))),
    :rejected(:conflict),
  ]
  expect submit(edit state, ["MOVE a p:1@-", "MOVE b p:1@a", "MOVE b p:1@a -- again"])
    == [:accepted(:delivered), :accepted(:delivered), :rejected(:conflict)]
  expect state.order() == "a b"
}

test "if two depots choose one id, the first scan takes it and releases the other's successors" {
  var state = State {}
  expect submit(edit state, ["MOVE 7 p:other@-", "MOVE 8 p:1@7", "MOVE 7 p:1@-"])
    == [:accepted(:delivered), :accepted(:delivered), :rejected(:conflict)]
}

test "a container can't go into itself or into anything that it holds" {
  var state = State {}
  _ = submit(edit state, ["PACK a c:bag@- c:cage@-", "PACK b c:cage@a c:van@-"])
  expect submit(edit state, ["PACK x c:van@b c:van@b"])
    == [:accepted(:pending(:aside(:into_itself)))]
  for _ in 0..2 {
    expect submit(edit state, ["PACK y c:van@b c:bag@a"])
      == [:accepted(:pending(:aside(:into_own_contents)))]
  }

  expect state.order() == "a b"
  expect not state.nesting.is_inside("c:van", "c:bag")
}

test "a scan is judged when its turn comes, and not when it arrives" {
  var state = State {}
  _ = submit(edit state, ["PACK a c:1@- c:2@-", "PACK c c:2@b c:1@b", "PACK d c:1@c c:2@c"])
  _ = submit(edit state, ["UNPACK b c:1@a c:2@a"])
  expect state.order() == "a b c"
  expect submit(edit state, ["PACK d c:1@c c:2@c"])
    == [:accepted(:pending(:aside(:into_own_contents)))]
}

test "a scan that's set aside doesn't release those that name it" {
  var state = State {}
  _ = submit(edit state, ["MOVE b c:bag@a", "PACK a c:bag@- c:bag@-", "MOVE c c:bag@a"])
  expect state.order() == ""
}

test "the latest scan is believed, even if one was skipped" {
  var state = State {}
  _ = submit(edit state, ["PACK a p:1@- c:red@-", "PACK b p:1@a c:blue@-"])
  expect state.nesting.is_inside("p:1", "c:blue") and not state.nesting.is_inside("p:1", "c:red")
  _ = submit(edit state, ["UNPACK c p:1@b c:green@-", "UNPACK d p:2@- c:green@c"])
  expect state.order() == "a b c d"
  expect not state.nesting.is_inside("p:1", "c:blue")
}

test "a movement carries the parcels at every depth, and no others" {
  var state = State {}
  _ = submit(edit state, [
    "PACK a p:1@- c:bag@-",
    "PACK b p:2@- c:bag@a",
    "PACK c c:bag@b c:cage@-",
    "PACK d c:empty@- c:cage@c",
    "PACK e p:3@- c:cage@d",
    "PACK f c:cage@e c:van@-",
    "PACK g p:4@- c:van@f",
    "PACK h p:5@- c:other@-",
    "MOVE van c:van@g",
    "MOVE bag c:bag@van",
    "MOVE empty c:empty@van",
    "UNPACK i c:bag@bag c:cage@van",
    "MOVE again c:van@van c:cage@i",
  ])
  expect state.carried_by("van") == "p:1 p:2 p:3 p:4"
  expect state.carried_by("bag") == "p:1 p:2"
  expect state.carried_by("empty") == ""
  expect state.carried_by("again") == "p:3 p:4"
}

test "a late movement carries what was inside then, and not what's inside now" {
  var state = State {}
  _ = submit(edit state, ["PACK a p:1@- c:bag@-", "UNPACK c p:1@a c:bag@b", "PACK d p:2@- c:bag@c"])
  _ = submit(edit state, ["MOVE b c:bag@a"])
  expect state.order() == "a b c d"
  expect state.carried_by("b") == "p:1"
}

test "a full backlog still takes repeats, and the scans that can empty it" {
  var state = State {}
  lines = ["MOVE b p:1@a", "MOVE c p:1@b", "PACK x c:1@- c:1@-", "MOVE b p:1@a", "MOVE a p:1@-"]
  held = Receipt.accepted(:pending(:awaits(["a"])))
  expect submit(edit state, lines, Capacity { scans: 1 })
    == [held, :rejected(:full), :rejected(:full), held, :accepted(:delivered)]
  expect state.order() == "a b"
  expect state.backlog.pending.size() == 0
}

test "a full backlog takes an awaited scan that has to wait itself" {
  var state = State {}
  capacity = Capacity { scans: 20 }
  for n in 0..20 { _ = submit(edit state, ["MOVE s{n} p:{n}@root"], capacity) }
  expect submit(edit state, ["MOVE root p:0@older", "MOVE t p:t@other", "WRITEOFF older"], capacity)
    == [:accepted(:pending(:awaits(["older"]))), :rejected(:full), :accepted(:written_off)]
  expect state.backlog.pending.size() == 0
}

test "awaited scans may go a twentieth past either limit, whether they're held or set aside" {
  var state = State {}

  // Each scan here counts as 1,600 bytes.
  capacity = each(Capacity { scans: each(40, 59) }, Capacity { scans: 99, bytes: 40 * 1_600 })
  _ = submit(edit state, ["MOVE z p:1@-"])
  for n in 0..capacity.scans {
    _ = submit(edit state, ["MOVE s{n} p:1@{["a", "b", "c"][n % 3]} p:2@-"], capacity)
  }

  for (line, receipt) in [
    ("MOVE d p:1@d p:2@-", Receipt.rejected(:full)),
    ("PACK a c:1@z c:1@-", :accepted(:pending(:aside(:into_itself)))),
    ("MOVE d p:1@x p:2@-", :rejected(:full)),
    ("MOVE b p:1@x p:2@-", :accepted(:pending(:awaits(["x"])))),
    ("MOVE c p:1@x p:2@-", :rejected(:full)),
    ("PACK c c:1@z c:1@-", :rejected(:full)),
    ("MOVE c p:1@z p:2@-", :accepted(:delivered)),
  ] {
    expect submit(edit state, [line], capacity) == [receipt]
  }
}

test "a scan takes room for its items, predecessors and note, until it's delivered or withdrawn" {
  var state = State {}
  capacity = Capacity { scans: 9, bytes: (768 + 8 * 4) + (2 * 768 + 8 * 7 + 3) }
  held = Receipt.accepted(:pending(:awaits(["a"])))
  lines = ["MOVE b p:1@a", "MOVE c p:2@a c:3@- -- four", "MOVE c p:2@a c:3@- -- one"]
  expect submit(edit state, lines, capacity) == [held, :rejected(:full), held]

  state.withdraw("b", 1)
  expect submit(edit state, ["MOVE d p:44@a", "MOVE d p:4@a", "MOVE a p:1@-"], capacity)
    == [:rejected(:full), held, :accepted(:delivered)]
  expect state.backlog.pending.size() == 0 and state.backlog.used_bytes() == 0
}

// ## Full containers

fn room_for(contents: Size) -> Capacity { Capacity { ..roomy, contents } }

test "an item takes room for its label and its container's, until it's unpacked" {
  var state = State {}
  for (line, bytes) in [
    ("PACK a p:1@- c:bag@-", 52),
    ("PACK b c:bag@- c:a-long-truck@-", 52 + 4 * 19),
    ("LIFT c p:1@- c:bag@-", 4 * 17 + 4 * 19),
    ("PACK d p:1@- c:a-longer-truck@-", 4 * 19 + 4 * 19),
    ("PACK e c:bag@- c:bag@-", 4 * 19 + 4 * 19),
    ("UNPACK f p:1@- c:bag@-", 4 * 19),
    ("UNPACK g p:1@- c:bag@-", 4 * 19),
    ("LIFT h c:bag@- c:a-long-truck@-", 0),
  ] {
    _ = submit(edit state, [line])
    expect state.nesting.used_bytes() == bytes
  }
}

test "full containers refuse any new PACK or LIFT, until an item is unpacked" {
  var state = State {}
  expect submit(edit state, ["PACK a p:1@- c:1@-"], room_for(52)) == [:accepted(:delivered)]

  links = each("p:2@- c:1@-", "p:2@gap c:1@-", "p:1@- c:2@-", "c:1@- c:1@-")
  line = "{each("PACK", "LIFT")} b {links}"
  expect submit(edit state, [line], room_for(103)) == [:rejected(:full)]
  expect state.status("b") fails :absent
  expect submit(edit state, ["MOVE m c:1@-", "UNPACK u p:1@- c:1@-", line], room_for(52))
    is [:accepted(:delivered), :accepted(:delivered), :accepted(_)]
  expect state.carried_by("m") == "p:1"
}

test "repeats, late scans, withdrawals and conflicts come before full containers" {
  var state = State {}
  lines = ["PACK a p:1@- c:1@-", "PACK b p:2@x c:1@y", "PACK c p:3@x c:1@-"]
  _ = submit(edit state, lines)
  _ = submit(edit state, ["WRITEOFF y"])
  state.withdraw("c", 1)
  expect submit(edit state, lines, room_for(0))
    == [:accepted(:delivered), :accepted(:pending(:awaits(["x"]))), :rejected(:withdrawn)]
  expect submit(
    edit state,
    ["LIFT a p:1@- c:1@-", "LIFT b p:1@- c:1@-", "PACK y p:4@- c:1@-"],
    room_for(0),
  ) == [:rejected(:conflict), :rejected(:conflict), :accepted(:late)]
}

test "full containers take an awaited scan, and don't stop a release" {
  var state = State {}
  _ = submit(edit state, ["PACK c p:3@b c:1@-"])
  lines = ["PACK b p:2@a c:1@-", "PACK a p:1@- c:1@-", "PACK d p:4@d c:1@-", "MOVE m c:1@-"]
  expect submit(edit state, lines, room_for(0)) == [
    :accepted(:pending(:awaits(["a"]))),
    :accepted(:delivered),
    :rejected(:full),
    :accepted(:delivered),
  ]
  expect state.carried_by("m") == "p:1 p:2 p:3"
}

// ## Writes

test "a write that's out of time takes one step, and leaves the rest for the next" {
  var state = State {}
  _ = submit(edit state, ["MOVE b p:1@a", "MOVE c p:1@b"])
  uploads = parse_submissions(["MOVE a p:1@-", "MOVE d p:2@-"])
  expect state.advance(uploads, 99, capacity: roomy, max_time: 0s) == [:accepted(:delivered)]
  expect state.advance(uploads[1..], 99, capacity: roomy, max_time: 0s) == []
  expect state.order() == "a b"
  expect state.advance(uploads[1..], 99, capacity: roomy, max_time: 1s) == [:accepted(:delivered)]
  expect state.order() == "a b c d"
}

test "a write-off waits for the work before it, and is judged after that" {
  var state = State {}
  _ = submit(edit state, ["PACK a p:1@- c:bag@-", "MOVE c c:bag@b", "MOVE h p:2@x", "MOVE i p:3@c"])
  left = parse_submissions(["MOVE b c:bag@a", "WRITEOFF c", "WRITEOFF x"])
  var receipts = List<Receipt>()
  while receipts.size < left.size or state.is_busy() {
    receipts += state.advance(left[receipts.size..], max_steps: 1, capacity: roomy)
  }

  expect receipts == [:accepted(:delivered), :rejected(:delivered), :accepted(:written_off)]
  expect state.feed.entries_after(0, 100).map(it => it.id).join(" ") == "a b b c c i x h h"
}

test "a full backlog still takes a write-off, and a late scan" {
  var state = State {}
  _ = submit(edit state, ["MOVE b p:1@a"])
  expect submit(edit state, ["WRITEOFF a", "MOVE a p:1@never"], Capacity { scans: 0, bytes: 0 })
    == [:accepted(:written_off), :accepted(:late)]
  expect state.order() == "b"
}

test "gaps use up a write's steps, but it still begins the release that a submission causes" {
  var state = State {}
  links = "p:1@x p:2@x p:3@x"
  _ = submit(edit state, ["MOVE a {links}", "MOVE b {links}", "MOVE d p:1@c", "MOVE e p:1@c"])
  _ = state.advance(parse_submissions(["WRITEOFF x"]), max_steps: 4, capacity: roomy)
  expect state.order() == "a"

  _ = submit(edit state, [])
  submissions = parse_submissions(["MOVE c {links}", "MOVE f {links}", "MOVE g {links}"])
  expect state.advance(submissions, max_steps: 4, capacity: roomy).size == 1
  expect state.order() == "a b c d"

  _ = submit(edit state, [])
  expect state.advance(submissions[1..], max_steps: 4, capacity: roomy).size == 1
  expect state.order() == "a b c d e f"
}

fn keeps_rules(before: State, after: State) -> Bool {
  var tx = saved_state.fake_tx("", Moment.epoch())
  saved_state.run_rules(before, after, edit tx)
  tx.broken_rule is none
}

test "the rules refuse a change that takes events out of the feed" {
  var earlier = State {}
  _ = submit(edit earlier, ["MOVE a p:1@-"])
  var later = copy earlier
  _ = submit(edit later, ["MOVE b p:1@a"])

  expect keeps_rules(earlier, later)
  expect not keeps_rules(later, earlier)
}

test "the rules refuse a change that moves a consumer back, or past the end of the feed" {
  var earlier = State {}
  _ = submit(edit earlier, ["MOVE a p:1@-"])
  var later = copy earlier
  _ = later.acknowledge("web", 1)
  var ahead = copy earlier
  _ = ahead.consumers.acknowledge("web", 2, feed_size: 2)

  expect keeps_rules(earlier, later)
  expect not keeps_rules(later, earlier)
  expect not keeps_rules(earlier, ahead)
}
