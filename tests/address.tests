// Changing the address of a receiver that's running.

import dimmer { BadFixture, Control, Fixture, Level, Receiver, Report }
import ../desk
import ./helpers { Rig, frame_a, levels, play, reset, spot }

test "the next frame sets the levels from the new address" {
  var rig = Rig.new(spot())
  rig.plan(frame_a(), 0s)
  expect rig.set_address(5, 10ms) == Report {}
  expect rig.read(20ms) == (:present, [200, 1000])
  expect rig.receiver.address == 5
  rig.plan(frame_a(), 25ms)
  expect rig.read(30ms) == (:present, [100, 60000])
  expect rig.set_address(1, 35ms) == Report {}
  rig.plan(frame_a(), 50ms)
  expect rig.read(55ms) == (:present, [200, 1000])
}

test "the address may change before any frame" {
  var rig = Rig.new(spot())
  expect rig.set_address(5, 0s) == Report {}
  expect rig.read(20ms) == (:waiting, [0, 32768])
  rig.plan(frame_a(), 25ms)
  expect rig.read(30ms) == (:present, [100, 60000])
}

test "an address is refused unless every channel fits" {
  var rig = Rig.new(spot())
  rig.plan(frame_a(), 0s)
  expect rig.set_address(0, 10ms) fails :bad_address(0)
  expect rig.set_address(513, 10ms) fails :bad_address(513)
  expect rig.set_address(510, 10ms) fails :past_last_slot(4)
  rig.plan(frame_a(), 25ms)
  expect rig.read(30ms) == (:present, [200, 1000]) and rig.receiver.address == 1
  expect rig.set_address(509, 35ms) == Report {}
  rig.plan(desk.frame(List.filled(508, u8(0)) + [7, 1, 2, 0]), 50ms)
  expect rig.read(80ms) == (:present, [7, 258])
}

test "the signal is lost and gone at the usual times, if no frame reaches the new address" {
  var rig = Rig.new(spot(loss_delay: 2s))
  rig.plan(frame_a(), 0s)
  expect rig.set_address(6, 10ms) == Report {}
  rig.plan_every(25ms, frame_a(), 25ms, 2.25s)
  expect rig.read(250ms) == (:present, [200, 1000])
  expect rig.read(251ms) == (:lost, [200, 1000])
  expect rig.read(2.25s) == (:lost, [200, 1000])
  expect rig.read(2.251s) == (:gone, [0, 32768])
  expect rig.verdicts().size == 90 and rig.verdicts()[1..].all(each => each == :skipped(:too_short))
}

test "a fade back carries on, and takes its targets from the new address" {
  var rig = Rig.new(spot(fade_back: 1s))
  rig.plan_every(25ms, frame_a(), 0s, 1s)
  expect rig.set_address(5, 510ms) == Report {}
  expect rig.read(520ms) == (:present, [103, 1000])
  expect rig.read(530ms) == (:present, [52, 60000])
  expect rig.read(1s) == (:present, [99, 60000])
  expect rig.read(1.001s) == (:present, [100, 60000]) and not rig.receiver.is_fading()
}

test "a fade home carries on" {
  var rig = Rig.new(spot(loss_delay: 2s, fade_home: 4s))
  rig.plan(frame_a(), 0s)
  expect rig.set_address(5, 3s) == Report {}
  expect rig.read(3.251s) == (:gone, [150, 32768]) and rig.receiver.is_fading()
  expect rig.read(6.251s) == (:gone, [0, 32768]) and not rig.receiver.is_fading()
}

test "the control channel moves too" {
  is_on_new_slot = each(true, false)
  var rig = Rig.new(spot())
  rig.plan(frame_a(), 0s)
  expect rig.set_address(5, 10ms) == Report {}
  rig.plan_every(25ms, frame_a(), 25ms, 75ms)
  held = if is_on_new_slot { frame_a(slot_8: 200) } else { frame_a(slot_4: 200) }
  rig.plan_every(25ms, held, 100ms, 3s)
  expect rig.firings() == if is_on_new_slot { [(reset, 1.1s)] } else { [] }
}

test "a value that's already at the new address has to be let go, whatever the old one had" {
  slot_4: u8 = each(0, 200)
  var rig = Rig.new(spot())
  rig.plan_every(25ms, frame_a(0, 200), 0s, 25ms)
  rig.plan_every(25ms, frame_a(slot_4, 200), 50ms, 500ms)
  expect rig.set_address(5, 510ms) == Report {}
  rig.plan(frame_a(slot_4, each(200, 72)), 525ms)  // One stray frame isn't letting go.
  rig.plan_every(25ms, frame_a(slot_4, 200), 550ms, 3s)
  rig.plan_every(25ms, frame_a(slot_4, 0), 3.025s, 3.05s)
  rig.plan_every(25ms, frame_a(slot_4, 200), 3.075s, 6s)
  expect rig.firings() == [(reset, 4.075s)]
}

test "a step to another address and back doesn't repeat a held reset" {
  var rig = Rig.new(spot())
  rig.plan_every(25ms, frame_a(), 0s, 25ms)
  rig.plan_every(25ms, frame_a(slot_4: 200), 50ms, 2s)
  expect rig.set_address(5, 2.01s) == Report {}
  rig.plan_every(25ms, frame_a(slot_4: 200), 2.025s, 3s)
  expect rig.set_address(1, 3.01s) == Report {}
  rig.plan_every(25ms, frame_a(slot_4: 200), 3.025s, 6s)
  expect rig.firings() == [(reset, 1.05s)]
}

test "a refused address, or the same one, changes nothing at any point of a frame or a hold" {
  var rig = Rig.new(spot(fade_back: 1s))
  rig.plan_every(25ms, frame_a(), 0s, 25ms)
  rig.plan_every(25ms, frame_a(slot_4: 200), 50ms, 500ms)
  _ = rig.tick(501ms)
  var receiver = copy rig.receiver
  _ = play(edit receiver, frame_a(slot_4: 200)[..each(0..=10)])
  before = copy receiver
  expect receiver.set_address(1) == Report {}
  expect receiver.set_address(511) fails :past_last_slot(3)
  expect receiver.set_address(each(Int.min_value(), Int.max_value())) fails :bad_address(_)
  expect receiver == before
}

test "a frame that's under way gets one verdict, and is read at one address or not at all" {
  // -1 is before the type byte.
  (from, to, slots_heard) = (each(1..=7), each(1..=7), each(-1..=10))
  frame = desk.frame([1, 2, 3, 4, 5, 6, 7, 8, 9, 10])
  var receiver = Receiver.new(spot(), from)
  var reports = play(edit receiver, frame[..slots_heard + 2])
  reports.push(receiver.set_address(to))
  reports.append(play(edit receiver, frame[slots_heard + 2..]))
  verdicts = reports.filter_map(report => report.frame)
  if from == to or slots_heard >= from + 3 {
    expect verdicts == [:applied] and levels(receiver) == numbered_levels(from)
  } else if slots_heard < to {
    expect verdicts == [:applied] and levels(receiver) == numbered_levels(to)
  } else {
    expect verdicts == [:skipped(:address_changed)] and levels(receiver) == [0, 32768]
  }

  expect play(edit receiver, frame).filter_map(report => report.frame) == [:applied]
  expect levels(receiver) == numbered_levels(to)
}

// The levels at this address, if each slot carries its own number.
fn numbered_levels(address: Int) -> List<u16> {
  [u16(address), u16((address + 1) * 256 + address + 2)]
}

test "a change is in time until the first channel that the fixture uses" {
  var rig = Rig.new(Fixture { levels: [Level { coarse: 4 }], loss_delay: 0s })
  rig.plan(frame_a(), 0s)
  expect rig.set_address(2, 0.3ms) == Report {}
  expect rig.read(0.385ms) == (:present, [100])
  expect rig.reports == [(0.385ms, Report { frame: :applied, signal: :present })]
}

test "a change of address doesn't make a frame of another type count" {
  var rig = Rig.new(spot())
  rig.plan(frame_a(), 0s)
  rig.plan(frame_a(frame_type: 23), 200ms)
  expect rig.set_address(2, 200.25ms) == Report {}
  expect rig.read(250.335ms) == (:present, [200, 1000])
  expect rig.read(250.336ms) == (:gone, [0, 32768])
  expect rig.verdicts() == [:applied, :skipped(:other_type(23))]
}

fn refusal_of_new(fixture: Fixture, address: Int) -> BadFixture? {
  _ = Receiver.new(fixture, address) catch fault { return fault }
  none
}

fn refusal_of_move(edit receiver: Receiver, address: Int) -> BadFixture? {
  _ = receiver.set_address(address) catch fault { return fault }
  none
}

test "every address gets the answer that a new receiver would give" {
  fixture = each(
    spot(),
    Fixture { levels: [Level { coarse: 400, fine: 7 }, Level { coarse: 90 }] },
    Fixture { levels: [], control: Control { channel: 30, commands: [] } },
    Fixture { levels: List.filled_by(512, i => Level { coarse: 512 - i }) },
  )

  var receiver = Receiver.new(fixture, 1)
  for address in -1..=514 {
    expect refusal_of_move(edit receiver, address) == refusal_of_new(fixture, address)
  }
}

test "the largest fixture that can move takes all 511 channels with it" {
  fixture = Fixture { levels: List.filled_by(511, i => Level { coarse: i + 1 }) }
  slots = List.filled_by(512, i => u8(i % 251))
  var receiver = Receiver.new(fixture, 1)
  for address in [2, 1] {
    _ = receiver.set_address(address)
    _ = play(edit receiver, desk.frame(slots))
    expect levels(receiver) == slots[address - 1..address + 510].map(value => u16(value))
  }
}
