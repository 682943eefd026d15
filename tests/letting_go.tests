// A command is let go by two sound frames in a row outside its range. A frame comes every 25 ms.

import dimmer { Command, Control, Fixture, Level }
import ../desk
import ./helpers { Rig, control_frame, reset, spoiled }

const flash = 1

fn powered_up() -> Rig {
  commands = [Command { low: 200, high: 209, hold: 3s }, Command { low: 50, high: 59, hold: 0s }]
  Rig.new(Fixture { levels: [Level { coarse: 2 }], control: Control { channel: 1, commands } })
}

// A reset fires at 3.05 s, and is then left held. The next frame is due at 5.05 s.
fn after_a_reset() -> Rig {
  var rig = powered_up()
  rig.plan_every(25ms, control_frame(0), 0s, 25ms)
  rig.plan_every(25ms, control_frame(200), 50ms, 5.025s)
  rig
}

test "one stray frame doesn't let a held reset fire again" {
  var rig = after_a_reset()
  rig.plan(control_frame(72), 5.05s)
  rig.plan_every(25ms, control_frame(200), 5.075s, 10.05s)
  expect rig.firings() == [(reset, 3.05s)]
}

test "two frames of another value allow a second reset" {
  var rig = after_a_reset()
  rig.plan_every(25ms, control_frame(0), 5.05s, 5.075s)
  rig.plan_every(25ms, control_frame(200), 5.1s, 10.075s)
  expect rig.firings() == [(reset, 3.05s), (reset, 8.1s)]
}

test "one frame of another value doesn't allow a reset after power-up" {
  (stray_at, stray): (Duration, u8) = each((250ms, 72), (0s, 0))
  var rig = powered_up()
  if stray_at > 0s {
    rig.plan_every(25ms, control_frame(200), 0s, stray_at - 25ms)
  }

  rig.plan(control_frame(stray), stray_at)
  rig.plan_every(25ms, control_frame(200), stray_at + 25ms, stray_at + 5s)
  expect rig.firings() == []
}

test "a stray frame restarts a hold, and the command stays let go" {
  var rig = powered_up()
  rig.plan_every(25ms, control_frame(0), 0s, 25ms)
  rig.plan_every(25ms, control_frame(200), 50ms, 2.525s)
  rig.plan(control_frame(72), 2.55s)
  rig.plan_every(25ms, control_frame(200), 2.575s, 7.55s)
  expect rig.firings() == [(reset, 5.575s)]
}

test "a skipped frame isn't one of the two" {
  var rig = after_a_reset()
  rig.plan(control_frame(0), 5.05s)
  rig.plan(desk.frame([0]), 5.075s)
  rig.plan(spoiled(control_frame(0)), 5.1s)
  rig.plan_every(25ms, control_frame(200), 5.125s, 10.1s)
  expect rig.firings() == [(reset, 3.05s)]
}

test "neither a skipped frame nor a loss of signal breaks the row" {
  var rig = after_a_reset()
  rig.plan(control_frame(0), 5.05s)
  rig.plan(spoiled(control_frame(200)), 5.075s)
  expect rig.tick(10.099s).signal == :gone
  rig.plan(control_frame(72), 10.1s)
  rig.plan_every(25ms, control_frame(200), 10.125s, 15.1s)
  expect rig.firings() == [(reset, 3.05s), (reset, 13.125s)]
}

test "each command is let go by itself, and a frame in its range breaks its row" {
  var rig = after_a_reset()
  rig.plan(control_frame(50), 5.05s)
  rig.plan(control_frame(200), 5.075s)
  rig.plan(control_frame(50), 5.1s)
  rig.plan_every(25ms, control_frame(200), 5.125s, 10.1s)
  rig.plan(control_frame(50), 10.125s)
  expect rig.firings() == [(reset, 3.05s), (flash, 5.05s), (flash, 10.125s)]
}

test "another command's value counts as one of the two" {
  var rig = after_a_reset()
  rig.plan(control_frame(0), 5.05s)
  rig.plan(control_frame(50), 5.075s)
  rig.plan_every(25ms, control_frame(200), 5.1s, 10.075s)
  expect rig.firings() == [(reset, 3.05s), (flash, 5.075s), (reset, 8.1s)]
}

test "no stray value, however often it comes, repeats a held reset or allows one after a restart" {
  (has_fired, stray) = (each(true, false), u8(each(0..256)))
  var rig = if has_fired { after_a_reset() } else { powered_up() }
  for (stray_at, held_until) in [(5.05s, 5.075s), (5.1s, 8.35s), (8.375s, 11.625s)] {
    rig.plan(control_frame(stray), stray_at)
    rig.plan_every(25ms, control_frame(200), stray_at + 25ms, held_until)
  }

  resets = rig.firings().filter(((command, _)) => command == reset)
  expect resets == if has_fired { [(reset, 3.05s)] } else { [] }
}
