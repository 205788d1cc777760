test "items that an older release saved take their room too, and are added up once" {
  var nesting = Nesting()
  nesting.containers.put("p:1", "c:bag")
  nesting.containers.put("p:1234567890", "c:bag")
  if each(false, true) {
    expect nesting.used_bytes() == 52 + 68 and nesting.bytes == 52 + 68
  }

  nesting.unpack("p:1")
  expect nesting.bytes == 68
}
