// What a frame still does for the signal, once a change of address has skipped it.

import dimmer { Event, Fixture, Level, Report }
import ../desk
import ./show { Show, a, spot }

test "one press doesn't black the lamp out, with a frame every 200 ms" {
  var show = Show.new(spot())
  show.plan_every(200ms, desk.frame(a), 400ms)
  show.set_address(2, 200.25ms)
  expect show.reports[1..] == [(200.25ms, Report { frame: :skipped(:address_changed) })]
  expect show.read(251ms) == (:present, [200, 1000])
  expect show.read(400ms) == (:present, [200, 1000])
  expect show.read(401ms) == (:present, [3, 59392])
  expect show.verdicts() == [:applied, :skipped(:address_changed), :applied]
}

test "a skipped frame counts once, at the last channel of the new address" {
  var show = Show.new(spot())
  show.plan_every(200ms, desk.frame(a), 200ms)
  show.set_address(2, 200.25ms)
  expect show.read(450.385ms) == (:present, [200, 1000])
  expect show.read(450.386ms) == (:gone, [0, 32768])
}

test "a skipped frame doesn't count if it goes wrong or ends before the last channel" {
  var show = Show.new(spot()), second = desk.frame(a)
  match each(0..5) {
    0 => second[6].event = :error
    1 => second.truncate(6)
    2 => second[6].event = :low(10us)
    3 => second[6].elapsed = 39us
    else => second[6].elapsed = 71us
  }

  show.plan(desk.frame(a), 0s)
  show.plan(second, 200ms)
  show.plan(desk.frame(a), 400ms)
  show.set_address(2, 200.25ms)
  expect show.read(251ms) == (:gone, [0, 32768])
  show.tick(401ms)
  expect show.verdicts() == [:applied, :skipped(:address_changed), :applied]
}

test "turning a knob doesn't black a wide fixture out" {
  var show = Show.new(Fixture { levels: List.filled_by(256, i => Level { coarse: i + 1 }) })
  lit = List.filled(256, u16(200))
  show.plan_every(26.1ms, desk.frame(List.filled(512, u8(200))), 3s)
  expect show.read(12.935ms) == (:present, lit)
  for step in 0..250 {
    show.set_address(2 + step, 30ms + step * 10ms)
    expect show.read(30ms + step * 10ms) == (:present, lit)
  }

  expect show.read(3.002s) == (:present, lit) and show.signals() == [:present]
}

test "if the new last channel has passed, a skipped frame counts at its next byte" {
  var show = Show.new(spot(), 5)
  show.plan_every(200ms, desk.frame(a), 200ms)
  show.set_address(1, 200.4ms)
  expect show.read(450.435ms) == (:present, [100, 60000])
  expect show.read(450.436ms) == (:gone, [0, 32768])
  expect show.verdicts() == [:applied, :skipped(:address_changed)]
}

test "a second change moves where a skipped frame counts, but doesn't have it read" {
  var show = Show.new(spot())
  show.plan_every(200ms, desk.frame(a), 200ms)
  show.set_address(2, 200.25ms)
  show.set_address(5, 200.3ms)
  expect show.read(450.535ms) == (:present, [200, 1000])
  expect show.read(450.536ms) == (:gone, [0, 32768])
  expect show.verdicts() == [:applied, :skipped(:address_changed)]
}

test "a skipped frame brings a lost signal back, with no new levels" {
  var show = Show.new(spot(2s))
  show.plan_every(1s, desk.frame(a), 1s)
  show.set_address(2, 1000.25ms)
  expect show.receiver.signal() == :lost
  expect show.read(1001ms) == (:present, [200, 1000])
  expect show.reports.last() == (1000.385ms, Report { signal: :present })
  expect show.read(3.25s) == (:lost, [200, 1000])
  expect show.read(3.251s) == (:gone, [0, 32768])
}

test "a skipped frame doesn't bring back a signal that's gone" {
  // The earlier time has it go in the very call that brings the last channel.
  second = each(3s, 2249.951ms)
  var show = Show.new(spot(2s))
  show.plan_every(second, desk.frame(a), second)
  show.set_address(2, second + 250us)
  expect show.read(second + 1ms) == (:gone, [0, 32768])
}

test "a skipped frame doesn't end the wait for the first signal" {
  var show = Show.new(spot(2s))
  show.plan(desk.frame(a), 0s)
  show.set_address(2, 0.25ms)
  expect show.read(1ms) == (:waiting, [0, 32768])
}

test "a higher address still makes one wait longer, which a frame every 240 ms can't cover" {
  var show = Show.new(spot())
  show.plan_every(240ms, desk.frame(List.filled(512, u8(200))), 480ms)
  show.set_address(509, 100ms)
  expect show.read(250.335ms) == (:present, [200, 51400])
  expect show.read(250.336ms) == (:gone, [0, 32768])
  expect show.read(265.734ms) == (:gone, [0, 32768])
  expect show.read(265.735ms) == (:present, [200, 51400])
}
