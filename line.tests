// A line that has heard a break and a level frame's type byte.
fn in_frame(last_slot: Slot) -> Line {
  var line = Line.new(last_slot)
  _ = line.hear(:low(300us), 1ms)
  _ = line.hear(:byte(0), 135us)
  line
}

test "slots are counted from 1, as far as the last one that's wanted" {
  last_slot = each(1, 2, 512)
  var line = in_frame(last_slot)
  for slot in 1..=last_slot { expect line.hear(:byte(7), 50us) == :slot(slot, 7) }
  for _ in 0..1000 { expect line.hear(:byte(0), 50us) == :nothing }
  expect line.hear(:error, 50us) == :nothing
}

test "only a low pulse of 200 us to 1 ms starts a frame" {
  (length, is_break) = each((199us, false), (200us, true), (1000us, true), (1001us, false))
  var line = Line.new(1)
  _ = line.hear(:low(length), 2ms)
  _ = line.hear(:byte(0), 135us)
  expect line.hear(:byte(7), 50us) == if is_break { :slot(1, 7) } else { :nothing }
}

test "the type byte ends 120 to 150 us after the break" {
  (interval, is_on_time) = each((119us, false), (120us, true), (150us, true), (151us, false))
  var line = Line.new(1)
  _ = line.hear(:low(300us), 1ms)
  expect line.hear(:byte(0), interval) == if is_on_time { :nothing } else { :skipped(:mistimed) }
}

test "a level byte ends 40 to 70 us after the one before, whatever ticks come between" {
  (interval, is_on_time) = each((39us, false), (40us, true), (70us, true), (71us, false))
  var line = in_frame(2)
  expect line.hear(:tick, 30us) == :nothing
  expect line.hear(:byte(7), interval - 30us)
    == if is_on_time { :slot(1, 7) } else { :skipped(:mistimed) }
}

test "an error or a stray pulse is reported once, and ends the frame" {
  var line = in_frame(2)
  fault = each(Event.error, Event.low(10us), Event.low(5s))
  expect line.hear(fault, 10us) == :skipped(:line_error)
  expect line.hear(:byte(7), 40us) == :nothing
  expect line.hear(fault, 10us) == :nothing
}

test "an early break ends one frame and starts the next" {
  var line = in_frame(2)
  _ = line.hear(:byte(7), 50us)
  expect line.hear(:low(300us), 1ms) == :ended_early(1)
  _ = line.hear(:byte(0), 135us)
  expect line.hear(:byte(8), 50us) == :slot(1, 8)
}

test "a frame of another type has no slots" {
  kind = u8(each(1..256))
  var line = Line.new(1)
  _ = line.hear(:low(300us), 1ms)
  expect line.hear(:byte(kind), 135us) == :skipped(:other_type(kind))
  expect line.hear(:byte(0), 50us) == :nothing and line.hear(:byte(7), 50us) == :nothing
}
