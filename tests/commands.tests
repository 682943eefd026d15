// A command fires once its value has been held for the full time.

import dimmer { Command, Control, Fixture, Level }
import ../desk
import ./helpers { Rig, control_frame, reset, spoiled }

const lamp_off = 1

fn powered_up(level: Level = Level { coarse: 2 }) -> Rig {
  commands = [Command { low: 200, high: 209, hold: 3s }, Command { low: 210, high: 210, hold: 1s }]
  Rig.new(Fixture { levels: [level], control: Control { channel: 1, commands } })
}

// Both commands are let go before time 0.
fn ready() -> Rig {
  var rig = powered_up()
  rig.plan_every(100ms, control_frame(0), -200ms, -100ms)
  rig
}

// A reset is held from time 0, and one more frame at 3 s would fire it.
fn nearly_reset() -> Rig {
  var rig = ready()
  rig.plan_every(100ms, control_frame(200), 0s, 2.9s)
  rig
}

test "a reset fires at exactly its hold time, and only once" {
  var rig = ready()
  rig.plan_every(100ms, control_frame(each(200, 209)), 0s, 23s)
  expect rig.firings() == [(reset, 3s)]
}

test "a microsecond short isn't enough, and time alone fires nothing" {
  var rig = nearly_reset()
  rig.plan(control_frame(200), 3s - 1us)
  _ = rig.tick(3.2s)
  _ = rig.tick(1h)
  expect rig.firings() == []
}

test "values just outside a range do nothing" {
  var rig = ready()
  rig.plan_every(100ms, control_frame(each(199, 211)), 0s, 9.9s)
  expect rig.firings() == []
}

test "one frame of another value restarts the hold" {
  var rig = nearly_reset()
  rig.plan(control_frame(each(0, 210)), 3s)
  rig.plan_every(100ms, control_frame(200), 3.1s, 6.1s)
  expect rig.firings() == [(reset, 6.1s)]
}

test "two frames of another value, right after a reset, allow another" {
  var rig = nearly_reset()
  rig.plan(control_frame(200), 3s)
  rig.plan_every(100ms, control_frame(each(0, 210)), 3.1s, 3.2s)
  rig.plan_every(100ms, control_frame(200), 3.3s, 6.3s)
  expect rig.firings() == [(reset, 3s), (reset, 6.3s)]
}

test "a value may wander within its range" {
  var rig = nearly_reset()
  rig.plan(control_frame(205), 3s)
  expect rig.firings() == [(reset, 3s)]
}

test "time spent on one command doesn't count toward the next" {
  var rig = nearly_reset()
  rig.plan_every(100ms, control_frame(210), 3s, 4s)
  expect rig.firings() == [(lamp_off, 4s)]
}

test "signal loss restarts a hold, but doesn't allow a second reset" {
  var rig = nearly_reset()
  back = 2.9s + each(250_001us, 1h)
  _ = rig.tick(back - 300us)
  rig.plan_every(100ms, control_frame(200), back, back + 3s)
  _ = rig.tick(2h - 300us)
  rig.plan_every(100ms, control_frame(200), 2h, 2h + 9.9s)
  expect rig.firings() == [(reset, back + 3s)]
}

test "a reset that's still held when the firmware restarts doesn't fire again" {
  var rig = powered_up()
  rig.plan_every(100ms, control_frame(200), 0s, 9.9s)
  rig.plan_every(100ms, control_frame(0), 10s, 10.1s)
  rig.plan_every(100ms, control_frame(200), 10.2s, 13.2s)
  expect rig.firings() == [(reset, 13.2s)]
}

test "a spoiled frame neither fires, lets go of nor repeats a command" {
  var rig = nearly_reset()
  noisy = spoiled(control_frame(each(0, 200)))
  rig.plan(noisy, 3s)
  rig.plan(control_frame(200), 3.1s)
  rig.plan_every(100ms, noisy, 3.2s, 3.3s)
  rig.plan_every(100ms, control_frame(200), 3.4s, 13.3s)
  expect rig.firings() == [(reset, 3.1s)]
}

test "a reset that's let go in a short frame has to be held for the full time again" {
  var rig = nearly_reset()
  rig.plan(desk.frame([each(0, 199, 210)]), 3s)
  rig.plan_every(100ms, control_frame(200), 3.001s, 6.001s)
  expect rig.firings() == [(reset, 6.001s)]
}

test "a short frame leaves a hold alone, unless it has another value on the control channel" {
  var rig = nearly_reset()
  rig.plan(spoiled(control_frame(0)), 3s)
  rig.plan(each(desk.frame([209]), desk.frame([]), desk.frame([0], 0x17)), 3.001s)
  rig.plan(control_frame(200), 3.002s)
  expect rig.firings() == [(reset, 3.002s)]
}

test "short frames don't allow a reset after power-up, or a second one" {
  is_let_go = each(false, true)
  var rig = if is_let_go { ready() } else { powered_up() }
  rig.plan_every(100ms, control_frame(200), 0s, 3s)
  rig.plan_every(1ms, desk.frame([0]), 3.1s, 3.101s)
  rig.plan_every(100ms, control_frame(200), 3.102s, 13.002s)
  expect rig.firings() == if is_let_go { [(reset, 3s)] } else { [] }
}

test "a hold goes by the sound frames, whatever the spoiled ones between them carried" {
  var rig = powered_up(Level { coarse: 2, fine: 3 })
  rig.plan_every(25ms, desk.frame([0, 0, 0]), -50ms, -25ms)

  // A frame comes every 25 ms. All but the first of each round have 0, and an error at channel 3.
  // With 11 frames in a round, the signal is lost between the sound ones.
  (frames, fires) = each((8, true), (10, true), (11, false))
  for i in 0..40 * frames {
    frame = if i % frames == 0 { desk.frame([200, 0, 0]) } else { spoiled(desk.frame([0, 0, 0])) }
    rig.plan(frame, i * 25ms)
  }

  expect rig.firings() == if fires { [(reset, 3s)] } else { [] }
}

test "a slow last frame doesn't make a reset early" {
  var rig = powered_up(Level { coarse: 512 }), slots = List.filled(512, u8(0))
  rig.plan_every(100ms, desk.frame(slots), -200ms, -100ms)
  slots[0] = 200
  rig.plan_every(99.9ms, desk.frame(slots), 0s, 2.9s)

  // Its control byte comes 2.997 s after the first, though it ends over 3 s after the first did.
  var slow = desk.frame(slots)
  for edit timed in slow[3..] { timed.elapsed = 70us }
  rig.plan(slow, 2.997s)
  rig.plan(desk.frame(slots), 3.034s)
  expect rig.firings() == [(reset, 3.034s)]
}
