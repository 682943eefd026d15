// A frame's time is when its break ends. Each reading, and each change of address, comes just after
// a tick.

import dimmer { BadFixture, Command, Control, Fixture, Level, Receiver, Report, Span, Verdict }
import ../desk
import ./helpers { levels, play }

// Intensity and pan, and a reset on channel 4.
fn spot(fade_home: Span = 0s, fade_back: Span = 0s) -> Fixture {
  Fixture {
    levels: [Level { coarse: 1, fade_home, fade_back }, Level { coarse: 2, fine: 3, home: 32768 }],
    control: Control { channel: 4, commands: [Command { low: 200, high: 209, hold: 1s }] },
  }
}

// Slots 4 and 8 are the control channel at addresses 1 and 5.
fn a(slot_4: u8 = 0, slot_8: u8 = 0) -> List<u8> { [200, 3, 232, slot_4, 100, 234, 96, slot_8] }

type Rig {
  receiver: Receiver,
  now: Duration = -1ms,
  verdicts: List<Verdict> = [],
  resets: List<Duration> = [],  // The time of each frame that fired one.
}

fn Rig.new(fixture: Fixture) -> Rig { Rig { receiver: Receiver.new(fixture, 1) } }

fn Rig.tick(edit self, at: Duration) { _ = @receiver.receive(:tick, at - replace(edit @now, at)) }

fn Rig.send(edit self, slots: [u8], at: Duration) {
  events = desk.frame(slots)
  @tick(at - events[0].elapsed)
  for timed in events {
    @now += timed.elapsed
    report = @receiver.receive(timed.event, timed.elapsed)
    if report.frame is some(verdict) { @verdicts.push(verdict) }
    if report.command is not none { @resets.push(at) }
  }
}

// Sends a frame every 25 ms.
fn Rig.repeat(edit self, slots: [u8], first: Duration, last: Duration) {
  for i in 0..=(last - first) / 25ms { @send(slots, first + i * 25ms) }
}

fn Rig.set_address(edit self, address: Int, at: Duration) {
  @tick(at)
  report = @receiver.set_address(address)
  expect @receiver.address == address and report == Report {}
}

fn Rig.levels_at(edit self, at: Duration) -> List<u16> {
  @tick(at)
  levels(@receiver)
}

test "the next frame sets the levels from the new address" {
  var rig = Rig.new(spot())
  rig.send(a(), 0s)
  rig.set_address(5, 10ms)
  expect rig.levels_at(20ms) == [200, 1000]
  expect rig.receiver.address == 5 and rig.receiver.signal() == :present
  rig.send(a(), 25ms)
  expect rig.levels_at(30ms) == [100, 60000]
  rig.set_address(1, 35ms)
  rig.send(a(), 50ms)
  expect rig.levels_at(55ms) == [200, 1000]
}

test "the address may change before any frame" {
  var rig = Rig.new(spot())
  rig.set_address(5, 0s)
  expect rig.levels_at(20ms) == [0, 32768] and rig.receiver.signal() == :waiting
  rig.send(a(), 25ms)
  expect rig.levels_at(30ms) == [100, 60000]
}

test "an address is refused unless every channel fits" {
  var rig = Rig.new(spot())
  rig.send(a(), 0s)
  expect rig.set_address(0, 10ms) fails :bad_address(0)
  expect rig.set_address(513, 10ms) fails :bad_address(513)
  expect rig.set_address(510, 10ms) fails :past_last_slot(4)
  rig.send(a(), 25ms)
  expect rig.levels_at(30ms) == [200, 1000] and rig.receiver.address == 1
  rig.set_address(509, 35ms)
  rig.send(List.filled(508, u8(0)) + [7, 1, 2, 0], 50ms)
  expect rig.levels_at(80ms) == [7, 258]
}

test "the signal is lost and gone at the usual times, if no frame reaches the new address" {
  var rig = Rig.new(spot())
  rig.send(a(), 0s)
  rig.set_address(6, 10ms)
  rig.repeat(a(), 25ms, 225ms)

  // A break ends at the very time of these two readings, so they're taken from a copy.
  var at_limit = copy rig
  expect at_limit.levels_at(250ms) == [200, 1000] and at_limit.receiver.signal() == :present
  rig.send(a(), 250ms)
  expect rig.levels_at(251ms) == [200, 1000] and rig.receiver.signal() == :lost
  rig.repeat(a(), 275ms, 2.225s)
  at_limit = copy rig
  expect at_limit.levels_at(2.25s) == [200, 1000] and at_limit.receiver.signal() == :lost
  rig.send(a(), 2.25s)
  expect rig.levels_at(2.251s) == [0, 32768] and rig.receiver.signal() == :gone
  expect rig.verdicts.size == 90 and rig.verdicts[1..].all(each => each == :skipped(:too_short))
}

test "a fade back carries on, and takes its targets from the new address" {
  var rig = Rig.new(spot(fade_back: 1s))
  rig.repeat(a(), 0s, 500ms)
  rig.set_address(5, 510ms)
  expect rig.levels_at(520ms) == [103, 1000]
  rig.send(a(), 525ms)
  expect rig.levels_at(530ms) == [52, 60000]
  rig.repeat(a(), 550ms, 975ms)
  var at_break = copy rig
  expect at_break.levels_at(1s) == [99, 60000]
  rig.send(a(), 1s)
  expect rig.levels_at(1.001s) == [100, 60000] and not rig.receiver.is_fading()
}

test "a fade home carries on" {
  var rig = Rig.new(spot(fade_home: 4s))
  rig.send(a(), 0s)
  rig.set_address(5, 3s)
  expect rig.levels_at(3.251s) == [150, 32768]
  expect rig.receiver.signal() == :gone and rig.receiver.is_fading()
  expect rig.levels_at(6.251s) == [0, 32768] and not rig.receiver.is_fading()
}

test "the control channel moves too" {
  is_on_new_slot = each(true, false)
  var rig = Rig.new(spot())
  rig.send(a(), 0s)
  rig.set_address(5, 10ms)
  rig.repeat(a(), 25ms, 75ms)
  rig.repeat(if is_on_new_slot { a(slot_8: 200) } else { a(slot_4: 200) }, 100ms, 3s)
  if is_on_new_slot { expect rig.resets == [1.1s] } else { expect rig.resets == [] }
}

test "a value that's already at the new address has to be let go, whatever the old one had" {
  slot_4: u8 = each(0, 200)
  var rig = Rig.new(spot())
  rig.repeat(a(0, 200), 0s, 25ms)
  rig.repeat(a(slot_4, 200), 50ms, 500ms)
  rig.set_address(5, 510ms)
  rig.send(a(slot_4, each(200, 72)), 525ms)  // One stray frame isn't letting go.
  rig.repeat(a(slot_4, 200), 550ms, 3s)
  rig.repeat(a(slot_4, 0), 3.025s, 3.05s)
  rig.repeat(a(slot_4, 200), 3.075s, 6s)
  expect rig.resets == [4.075s]
}

test "a step to another address and back doesn't repeat a held reset" {
  var rig = Rig.new(spot())
  rig.repeat(a(), 0s, 25ms)
  rig.repeat(a(slot_4: 200), 50ms, 2s)
  rig.set_address(5, 2.01s)
  rig.repeat(a(slot_4: 200), 2.025s, 3s)
  rig.set_address(1, 3.01s)
  rig.repeat(a(slot_4: 200), 3.025s, 6s)
  expect rig.resets == [1.05s]
}

test "a refused address, or the same one, changes nothing at any point of a frame or a hold" {
  var rig = Rig.new(spot(fade_back: 1s))
  rig.repeat(a(), 0s, 25ms)
  rig.repeat(a(slot_4: 200), 50ms, 500ms)
  var receiver = copy rig.receiver
  _ = play(edit receiver, desk.frame(a(slot_4: 200))[..each(0..=10)])
  before = copy receiver
  expect receiver.set_address(1) == Report {}
  expect receiver.set_address(511) fails :past_last_slot(3)
  expect receiver.set_address(each(Int.min_value(), Int.max_value())) fails :bad_address(_)
  expect receiver == before
}

test "a frame that's under way gets one verdict, and is read at one address or not at all" {
  // -1 is before the type byte.
  (from, to, slots_heard) = (each(1..=7), each(1..=7), each(-1..=10))
  frame = desk.frame([1, 2, 3, 4, 5, 6, 7, 8, 9, 10])
  var receiver = Receiver.new(spot(), from)
  var reports = play(edit receiver, frame[..slots_heard + 2])
  reports.push(receiver.set_address(to))
  reports.append(play(edit receiver, frame[slots_heard + 2..]))
  verdicts = reports.filter_map(report => report.frame)
  if from == to or slots_heard >= from + 3 {
    expect verdicts == [:applied] and levels(receiver) == numbered_levels(from)
  } else if slots_heard < to {
    expect verdicts == [:applied] and levels(receiver) == numbered_levels(to)
  } else {
    expect verdicts == [:skipped(:address_changed)] and levels(receiver) == [0, 32768]
  }

  expect play(edit receiver, frame).filter_map(report => report.frame) == [:applied]
  expect levels(receiver) == numbered_levels(to)
}

// The levels at this address, if each slot carries its own number.
fn numbered_levels(address: Int) -> List<u16> {
  [u16(address), u16((address + 1) * 256 + address + 2)]
}

fn refusal_of_new(fixture: Fixture, address: Int) -> BadFixture? {
  _ = Receiver.new(fixture, address) catch fault { return fault }
  none
}

fn refusal_of_move(edit receiver: Receiver, address: Int) -> BadFixture? {
  _ = receiver.set_address(address) catch fault { return fault }
  none
}

test "every address gets the answer that a new receiver would give" {
  fixture = each(
    spot(),
    Fixture { levels: [Level { coarse: 400, fine: 7 }, Level { coarse: 90 }] },
    Fixture { levels: [], control: Control { channel: 30, commands: [] } },
    Fixture { levels: List.filled_by(512, i => Level { coarse: 512 - i }) },
  )

  var receiver = Receiver.new(fixture, 1)
  for address in -1..=514 {
    expect refusal_of_move(edit receiver, address) == refusal_of_new(fixture, address)
  }
}

test "the largest fixture that can move takes all 511 channels with it" {
  fixture = Fixture { levels: List.filled_by(511, i => Level { coarse: i + 1 }) }
  slots = List.filled_by(512, i => u8(i % 251))
  var receiver = Receiver.new(fixture, 1)
  for address in [2, 1] {
    _ = receiver.set_address(address)
    _ = play(edit receiver, desk.frame(slots))
    expect levels(receiver) == slots[address - 1..address + 510].map(value => u16(value))
  }
}
