import ./helpers { submit }
import ./room { Capacity }
import ./state { State }

test "items that an older release saved take their room too, and are added up once" {
  var nesting = Nesting()
  nesting.containers.put("p:1", "c:bag")
  nesting.containers.put("p:1234567890", "c:bag")
  expect nesting.used_bytes() == 52 + 68
  if each(false, true) {
    nesting.save_total()
    expect nesting.bytes == 52 + 68
  }

  nesting.unpack("p:1")
  expect nesting.bytes == 68
}

test "even a refused scan saves the contents' total, so that it isn't added up again" {
  var state = State()
  expect submit(edit state, ["PACK b p:1@a c:1@-"], Capacity { scans: 0, contents: 0 })
    == [:rejected(:full)]
  expect state.nesting.bytes == 0
}
