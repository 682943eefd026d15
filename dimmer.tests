import ./desk

test "only the fixture's own channels are stored" {
  var receiver = Receiver.new(Fixture { levels: [Level { coarse: 1, fine: 400 }] }, 100)
  for timed in desk.frame(List.filled(512, u8(7))) {
    _ = receiver.receive(timed.event, timed.elapsed)
  }

  expect receiver.capture.live == [7, 7]
}
