// A change of address overtakes a frame if it comes too late for that frame to be read. The frame
// is skipped, but may still count for the signal.

import dimmer { Event, Fixture, Level, Report }
import ../desk
import ./helpers { Rig, frame_a, reset, spot }

const skip_report = Report { frame: :skipped(:address_changed) }

test "one press doesn't black the lamp out, with a frame every 200 ms" {
  var rig = Rig.new(spot())
  rig.plan_every(200ms, frame_a(), 0s, 400ms)
  expect rig.set_address(2, 200.25ms) == skip_report
  expect rig.reports[1..] == [(200.25ms, skip_report)]
  expect rig.read(251ms) == (:present, [200, 1000])
  expect rig.read(400ms) == (:present, [200, 1000])
  expect rig.read(401ms) == (:present, [3, 59392])
  expect rig.verdicts() == [:applied, :skipped(:address_changed), :applied]
}

test "an overtaken frame counts once, at the last channel of the new address" {
  var rig = Rig.new(spot())
  rig.plan_every(200ms, frame_a(), 0s, 200ms)
  expect rig.set_address(2, 200.25ms) == skip_report
  expect rig.read(450.385ms) == (:present, [200, 1000])
  expect rig.read(450.386ms) == (:gone, [0, 32768])
}

test "an overtaken frame doesn't count if it goes wrong or ends before the last channel" {
  var rig = Rig.new(spot()), second = frame_a()
  match each(0..5) {
    0 => second[6].event = :error
    1 => second.truncate(6)
    2 => second[6].event = :low(10us)
    3 => second[6].elapsed = 39us
    else => second[6].elapsed = 71us
  }

  rig.plan(frame_a(), 0s)
  rig.plan(second, 200ms)
  rig.plan(frame_a(), 400ms)
  expect rig.set_address(2, 200.25ms) == skip_report
  expect rig.read(251ms) == (:gone, [0, 32768])
  expect rig.verdicts() == [:applied, :skipped(:address_changed), :applied]
}

test "turning a knob doesn't black a wide fixture out" {
  var rig = Rig.new(Fixture { levels: List.filled_by(256, i => Level { coarse: i + 1 }) })
  lit = List.filled(256, u16(200))
  rig.plan_every(26.1ms, desk.frame(List.filled(512, u8(200))), 0s, 3s)
  expect rig.read(12.935ms) == (:present, lit)
  for step in 0..250 {
    _ = rig.set_address(2 + step, 30ms + step * 10ms)
    expect rig.read(30ms + step * 10ms) == (:present, lit)
  }

  expect rig.read(3.002s) == (:present, lit) and rig.signals() == [:present]
}

test "if the new last channel has passed, an overtaken frame counts at its next byte" {
  var rig = Rig.new(spot(), 5)
  rig.plan_every(200ms, frame_a(), 0s, 200ms)
  expect rig.set_address(1, 200.4ms) == skip_report
  expect rig.read(450.435ms) == (:present, [100, 60000])
  expect rig.read(450.436ms) == (:gone, [0, 32768])
  expect rig.verdicts() == [:applied, :skipped(:address_changed)]
}

test "a second change moves where an overtaken frame counts, but doesn't have it read" {
  var rig = Rig.new(spot())
  rig.plan_every(200ms, frame_a(), 0s, 200ms)
  expect rig.set_address(2, 200.25ms) == skip_report
  expect rig.set_address(5, 200.3ms) == Report {}
  expect rig.read(450.535ms) == (:present, [200, 1000])
  expect rig.read(450.536ms) == (:gone, [0, 32768])
  expect rig.verdicts() == [:applied, :skipped(:address_changed)]
}

test "an overtaken frame brings a lost signal back, with no new levels" {
  var rig = Rig.new(spot(loss_delay: 2s))
  rig.plan_every(1s, frame_a(), 0s, 1s)
  expect rig.set_address(2, 1000.25ms) == skip_report
  expect rig.receiver.signal() == :lost
  expect rig.read(1001ms) == (:present, [200, 1000])
  expect rig.reports.last() == (1000.385ms, Report { signal: :present })
  expect rig.read(3.25s) == (:lost, [200, 1000])
  expect rig.read(3.251s) == (:gone, [0, 32768])
}

test "an overtaken frame doesn't bring back a signal that's gone" {
  // The earlier time has it go in the very call that brings the last channel.
  second = each(3s, 2249.951ms)
  var rig = Rig.new(spot(loss_delay: 2s))
  rig.plan_every(second, frame_a(), 0s, second)
  expect rig.set_address(2, second + 250us) == skip_report
  expect rig.read(second + 1ms) == (:gone, [0, 32768])
}

test "an overtaken frame doesn't end the wait for the first signal" {
  var rig = Rig.new(spot(loss_delay: 2s))
  rig.plan(frame_a(), 0s)
  expect rig.set_address(2, 0.25ms) == skip_report
  expect rig.read(1ms) == (:waiting, [0, 32768])
}

test "a higher address still makes one wait longer, which a frame every 240 ms can't cover" {
  var rig = Rig.new(spot())
  rig.plan_every(240ms, desk.frame(List.filled(512, u8(200))), 0s, 480ms)
  expect rig.set_address(509, 100ms) == Report {}
  expect rig.read(250.335ms) == (:present, [200, 51400])
  expect rig.read(250.336ms) == (:gone, [0, 32768])
  expect rig.read(265.734ms) == (:gone, [0, 32768])
  expect rig.read(265.735ms) == (:present, [200, 51400])
}

test "an overtaken frame isn't one of the two that let go" {
  (held_from, fires) = each((75ms, false), (100ms, true))
  var rig = Rig.new(spot(), 5)
  rig.plan_every(25ms, frame_a(), 0s, held_from - 25ms)
  rig.plan_every(25ms, frame_a(slot_4: 200), held_from, 3s)
  expect rig.set_address(1, 25.25ms) == skip_report
  expect rig.firings() == if fires { [(reset, 1.1s)] } else { [] }
  expect rig.reports.has((1100.335ms, Report { frame: :applied, command: reset })) == fires
}

test "a fade home is timed from an overtaken frame that counted" {
  var rig = Rig.new(spot(fade_home: 4s))
  rig.plan_every(200ms, frame_a(), 0s, 200ms)
  expect rig.set_address(2, 200.25ms) == skip_report
  expect rig.read(1450.384ms) == (:gone, [151, 32768])
  expect rig.read(1450.385ms) == (:gone, [150, 32768])
  expect rig.read(4450.384ms) == (:gone, [1, 32768]) and rig.receiver.is_fading()
  expect rig.read(4450.385ms) == (:gone, [0, 32768]) and not rig.receiver.is_fading()
}

test "a fade back carries on through an overtaken frame" {
  var rig = Rig.new(spot(fade_back: 1s))
  rig.plan_every(200ms, frame_a(), 0s, 400ms)
  expect rig.set_address(2, 200.25ms) == skip_report
  expect rig.read(301ms) == (:present, [60, 1000]) and rig.receiver.is_fading()
  expect rig.read(401ms) == (:present, [1, 59392]) and rig.receiver.is_fading()
}

test "going back to the old address doesn't rescue an overtaken frame" {
  var rig = Rig.new(spot())
  rig.plan(frame_a(), 0s)
  rig.plan(desk.frame(List.filled(8, u8(9))), 200ms)
  expect rig.set_address(2, 200.25ms) == skip_report
  expect rig.set_address(1, 200.26ms) == Report {}
  expect rig.read(450.335ms) == (:present, [200, 1000])
  expect rig.read(450.336ms) == (:gone, [0, 32768])
}
