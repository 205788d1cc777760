import ./helpers { parse_submissions, roomy, submit }
import ./state { State }

fn report(state: State, limit: Size = 10) -> List<Text> {
  worst(state.backlog, state.nesting, limit).map(it => "{it.id} {it.parcels} {it.cause.name}")
}

fn report_after(lines: [Str]) -> List<Text> {
  var state = State()
  _ = submit(edit state, lines)
  report(state)
}

expect report_after([]) == []

test "the scan that holds back the most parcels comes first, and not the most scans" {
  var state = State()
  _ = submit(edit state, [
    "MOVE a1 p:1@a0",
    "MOVE a2 p:1@a1",
    "MOVE a3 p:1@a2",
    "PACK b1 p:2@- c:bag@b0",
    "PACK b2 p:3@c0 c:bag@b1",
  ])
  expect report(state) == ["b0 2 missing", "a0 1 missing", "c0 1 missing"]
  expect report(state, limit: 1) == ["b0 2 missing"]
}

test "a parcel in a nested container counts, and only once" {
  expect report_after([
    "PACK a p:1@- c:bag@-",
    "PACK b p:2@- c:bag@a",
    "PACK c c:bag@b c:van@-",
    "MOVE e c:van@d",
    "UNPACK f c:bag@c c:van@e",
    "UNPACK g p:1@a c:bag@f",
  ]) == ["d 2 missing"]
}

test "scans that are set aside or wait for each other are listed too" {
  expect report_after([
    "PACK a c:bag@- c:bag@-",
    "PACK b p:1@- c:bag@a",
    "MOVE y p:2@x",
    "MOVE x p:2@y",
    "MOVE z p:3@x",
    "MOVE self c:empty@self",
  ]) == ["x 2 circular", "a 1 aside", "self 0 circular"]
}

test "a scan that has just been delivered isn't missing" {
  var state = State()
  _ = submit(edit state, ["MOVE b p:1@a"])
  _ = state.advance(parse_submissions(["MOVE a p:1@-"]), max_steps: 1, capacity: roomy)
  expect state.is_busy()
  expect report(state) == []
}
