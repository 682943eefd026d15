// Faults in the cable that the UART doesn't report. Only the timing scheme stands between these and
// a level that was never sent, so each is tried at every place in a pair of frames.

import dimmer { Event, Fixture, Level, Receiver }
import ../desk { Timed }
import ./helpers { levels, play }

data Sent { event: Event, start: Duration, end: Duration }

// The zeros could pass for a type byte. The two frames differ in both bytes of the level.
const first: [u8] = [0x12, 0, 0xff, 0, 5, 6, 7, 8]
const second: [u8] = [0x13, 0, 0x00, 0, 9, 10, 11, 12]

// A byte takes 40 us on the wire.
fn two_frames(type_interval: Duration, level_interval: Duration) -> List<Sent> {
  var sent = List<Sent>(), now = 0s
  for slots in [first, second] {
    sent.push(Sent { event: :low(200us), start: now, end: now + 200us })
    now += 200us + type_interval
    sent.push(Sent { event: :byte(0), start: now - 40us, end: now })
    for value in slots {
      now += level_interval
      sent.push(Sent { event: :byte(value), start: now - 40us, end: now })
    }
  }

  sent
}

// Returns how many frames were applied.
fn expect_only_sent_levels(heard: [Sent]) -> Int {
  var receiver = Receiver.new(Fixture { levels: [Level { coarse: 1, fine: 3 }] }, 1)
  var now = 0s, applied = 0
  for sent in heard {
    if receiver.receive(sent.event, sent.end - now).frame == :applied {
      expect levels(receiver) == [0x12ff] or levels(receiver) == [0x1300]
      applied += 1
    }

    now = sent.end
  }

  applied
}

test "no silent outage makes a level that wasn't sent" {
  sent = two_frames(each(120us, 135us, 150us), each(40us, 50us, 70us))
  expect expect_only_sent_levels(sent) == 2
  for from in 0..sent.size {
    for to in from..=sent.size { _ = expect_only_sent_levels(sent[..from] + sent[to..]) }
  }
}

test "no short circuit makes a level that wasn't sent, even if it's as long as a break" {
  sent = two_frames(each(120us, 135us, 150us), each(40us, 50us, 70us))
  for from in 0..1800 by 10 {
    for length in 10..=1100 by 10 {
      (start, end) = (from * 1us, (from + length) * 1us)
      short = Sent { event: :low(end - start), start, end }
      before = sent.filter(other => other.end <= start)
      _ = expect_only_sent_levels(before + [short] + sent.filter(other => other.start >= end))
    }
  }
}

// README.md gives this as a limit of the timing scheme.
test "a short circuit and then one lost byte can pass for the start of a frame" {
  is_lost = each(false, true)
  events: List<Timed> = [
    Timed { event: :low(300us), elapsed: 300us },
    Timed { event: :byte(0), elapsed: 135us },
    Timed { event: :byte(10), elapsed: 70us },
    Timed { event: :low(280us), elapsed: 280us },
    Timed { event: if is_lost { :tick } else { :byte(77) }, elapsed: 70us },
    Timed { event: :byte(0), elapsed: 70us },
    Timed { event: :byte(255), elapsed: 70us },
  ]

  var receiver = Receiver.new(Fixture { levels: [Level { coarse: 1 }] }, 1)
  _ = play(edit receiver, events)
  expect receiver.level(0) == if is_lost { 255 } else { 10 }
}
