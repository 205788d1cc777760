test "once there's no room for another consumer, the others carry on" {
  var consumers = Consumers()
  for n in 0..max_consumers { _ = consumers.acknowledge("consumer-{n}", 1, 2) }

  expect consumers.acknowledge("another", 1, 2) fails :full
  expect consumers.acknowledge("consumer-7", 2, 2) == 2
}
