// Laws about whole histories of events. This file is only here for its proofs, and the package's
// users can't import it. Its limits are written out from the README, and not taken from the code.

import ./desk { Timed }
import ./dimmer { Fixture, Level, Receiver, Report }

// What has been on the line since the latest low pulse. bytes[0] is the type and bytes[n] is slot
// n.
spec data Passing {
  is_clean: Bool,  // The pulse was a break, there has been no error, and each byte was on time.
  bytes: [u8],
  quiet: Duration,  // The time since the pulse or the latest byte.
}

spec fn passing(events: [Timed]) -> Passing {
  last = events.last() else return Passing { is_clean: false, bytes: [], quiet: 0s }
  before = passing(events[..events.size - 1])
  quiet = before.quiet + last.elapsed
  is_on_time = if before.bytes.size == 0 { 120us <= quiet <= 150us } else { 40us <= quiet <= 70us }
  match last.event {
    :low(length) => Passing { is_clean: 200us <= length <= 1ms, bytes: [], quiet: 0s }
    :byte(value) => Passing {
      is_clean: before.is_clean and is_on_time,
      bytes: before.bytes + [value],
      quiet: 0s,
    }
    :error => Passing { ..before, is_clean: false }
    :tick => Passing { ..before, quiet }
  }
}

spec fn Passing.is_sound(self) -> Bool { @is_clean and (@bytes.size == 0 or @bytes[0] == 0) }

// Whether the latest event is the fixture's last channel, in a sound frame.
spec fn completes_frame(events: [Timed], last_slot: Int) -> Bool {
  last = events.last() else return false
  frame = passing(events)
  last.event is :byte(_) and frame.is_sound() and frame.bytes.size == last_slot + 1
}

spec fn is_last_slot(fixture: Fixture, address: Int, slot: Int) -> Bool {
  fixture.has_channel(slot - address + 1) and every channel in 1..=512 {
    if fixture.has_channel(channel) { address + channel - 1 <= slot }
  }
}

// A level as the fixture's manual describes it, or -1 if the frame is too short to have it.
spec fn level_in(bytes: [u8], address: Int, level: Level) -> Int {
  coarse_byte = bytes.get(address + level.coarse - 1) else return -1
  fine = level.fine else return Int(coarse_byte)
  fine_byte = bytes.get(address + fine - 1) else return -1
  Int(coarse_byte) * 256 + Int(fine_byte)
}

spec fn shows(receiver: Receiver, fixture: Fixture, address: Int, bytes: [u8]) -> Bool {
  receiver.level_count() == fixture.levels.size
    and every i, level in fixture.levels { receiver.level(i) == level_in(bytes, address, level) }
}

spec fn keeps_up(receiver: Receiver, frame: Passing) -> Bool {
  receiver.is_in_frame() == (frame.is_sound() and frame.bytes.size <= receiver.last_slot())
    and receiver.is_following(frame.bytes, frame.quiet)
}

// Whatever came before, a frame is applied exactly when it's sound as far as the fixture's last
// channel. Every level then comes from the fixture's own slots in that one frame.
pub fn sound_frames_set_the_levels(
  fixture: Fixture,
  address: Int,
  events: [Timed],
) -> ProofOnly<Bool> {
  claim if succeeds { result }

  var receiver = Receiver.new(fixture, address), is_applied = false
  spec last_slot = receiver.last_slot()
  for at, timed in events {
    invariant receiver.is_for(fixture, address) and receiver.last_slot() == last_slot
    invariant keeps_up(receiver, passing(events[..at]))
    invariant is_applied == completes_frame(events[..at], last_slot)
    invariant if is_applied {
      shows(receiver, fixture, address, passing(events[..at]).bytes)
    }

    is_applied = receiver.receive(timed.event, timed.elapsed).frame == :applied
  }

  proof_only(
    is_last_slot(fixture, address, last_slot)
      and is_applied == completes_frame(events, last_slot)
      and if is_applied { shows(receiver, fixture, address, passing(events).bytes) }
  )
}
