import dimmer { Event, Fixture, Level, Receiver, Report, Verdict }
import ../desk
import ./helpers { levels, play, quiet }

// At address 2, intensity is slot 2, and pan is slots 5 (coarse) and 3 (fine).
const scattered_head = Fixture {
  levels: [Level { coarse: 1 }, Level { coarse: 4, fine: 2, home: 0x8000 }],
}

const first: [u8] = [9, 10, 0xff, 9, 0x12, 9]
const second: [u8] = [9, 20, 0x00, 9, 0x13, 9]

fn verdicts(reports: [Report]) -> List<Verdict> { reports.filter_map(report => report.frame) }

test "levels start at home, and all change together at the last channel" {
  var receiver = Receiver.new(scattered_head, 2)
  events = desk.frame(first)
  expect play(edit receiver, events[..6]) == []
  expect levels(receiver) == [0, 0x8000]
  expect verdicts(play(edit receiver, events[6..7])) == [:applied]
  expect levels(receiver) == [10, 0x12ff]
}

test "a line error up to the last channel changes nothing, and the next frame is applied" {
  var receiver = Receiver.new(scattered_head, 2), events = desk.frame(second)
  _ = play(edit receiver, desk.frame(first))
  events[each(1..=6)].event = each(Event.error, Event.low(50us))
  expect verdicts(play(edit receiver, events)) == [:skipped(:line_error)]
  expect levels(receiver) == [10, 0x12ff]
  expect verdicts(play(edit receiver, desk.frame(second))) == [:applied]
  expect levels(receiver) == [20, 0x1300]
}

test "a line error after the last channel doesn't matter" {
  var receiver = Receiver.new(scattered_head, 2), events = desk.frame(first)
  events[7].event = :error
  expect verdicts(play(edit receiver, events)) == [:applied]
  expect levels(receiver) == [10, 0x12ff]
}

test "a frame that ends between a fine byte and its coarse byte changes nothing" {
  var receiver = Receiver.new(scattered_head, 2)
  _ = play(edit receiver, desk.frame(first))
  reports = play(edit receiver, desk.frame(second[..4]) + desk.frame([]))
  expect verdicts(reports) == [:skipped(:too_short)]
  expect levels(receiver) == [10, 0x12ff]
}

test "a frame that's cut off anywhere, even right after its break, gets one verdict" {
  var receiver = Receiver.new(scattered_head, 2)
  events = desk.frame(first)
  cut_off = events[..each(1..=6)]
  expect verdicts(play(edit receiver, cut_off + quiet(1h))) == []
  expect verdicts(play(edit receiver, events[..1])) == [:skipped(:too_short)]
  expect verdicts(play(edit receiver, events[1..] + events[..1])) == [:applied]
}

test "a cable that's unplugged in one frame and back in the next doesn't join the two" {
  var receiver = Receiver.new(scattered_head, 2), rest = copy desk.frame(second)[5..]
  rest[0].elapsed = 700us
  expect verdicts(play(edit receiver, desk.frame(first[..3]) + rest)) == [:skipped(:mistimed)]
  expect levels(receiver) == [0, 0x8000]
}

test "a frame of another type is ignored" {
  var receiver = Receiver.new(scattered_head, 2)
  _ = play(edit receiver, desk.frame(first))
  expect verdicts(play(edit receiver, desk.frame(second, 0xcc))) == [:skipped(:other_type(0xcc))]
  expect levels(receiver) == [10, 0x12ff]
}

test "a fixture can sit at any address" {
  slots = List.filled_by(512, i => u8(i * 7 % 251))
  events = desk.frame(slots)
  for address in 1..=511 {
    var receiver = Receiver.new(Fixture { levels: [Level { coarse: 1, fine: 2 }] }, address)
    _ = play(edit receiver, events)
    expect receiver.level(0) == slots.be16(address - 1)
  }
}

test "a fixture can take all 512 slots" {
  slots = List.filled_by(512, i => u8(i * 7 % 251))
  fixture = Fixture { levels: List.filled_by(256, i => Level { coarse: 512 - i, fine: i + 1 }) }
  var receiver = Receiver.new(fixture, 1)
  _ = play(edit receiver, desk.frame(slots))
  expect levels(receiver) == List.filled_by(256, i => u16(slots[511 - i]) * 256 + u16(slots[i]))
}
