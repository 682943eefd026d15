// The law about a healthy desk would be empty if no desk passed for one.
test "a desk is healthy at each limit of the timing scheme, whatever the firmware calls" {
  (length, type_interval, interval) = (each(200us, 1ms), each(120us, 150us), each(40us, 70us))
  gap = each(length, 200ms - type_interval - 512 * interval)
  var frame: List<Timed> = [
    Timed { event: :low(length), elapsed: gap },
    Timed { event: :byte(0), elapsed: type_interval },
  ]

  for slot in 1..=512 {
    frame.push(Timed { event: :tick, elapsed: 10us })
    frame.push(Timed { event: :byte(u8(slot % 256)), elapsed: interval - 10us })
  }

  var traffic: HealthyTraffic? = between_frames
  for at, timed in frame + frame + frame {
    traffic = traffic?.after(:receive(timed))?.after(:set_address(at))
  }

  expect traffic is not none
}
