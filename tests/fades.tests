import dimmer { Command, Control, Fixture, Level, Receiver, Signal, Verdict }
import ../desk { Timed }
import ./helpers { Rig, levels, play, quiet, reset, spoiled }

// Intensity, pan, tilt and gobo.
fn fading_head(loss_delay: Duration = 2s) -> Fixture {
  Fixture {
    levels: [
      Level { coarse: 1, fade_home: 4s, fade_back: 1s },
      Level { coarse: 2, fine: 3, home: 32768, fade_home: 2s, fade_back: 2s },
      Level { coarse: 4, home: 128, stays_on_loss: true, fade_home: 4s, fade_back: 500ms },
      Level { coarse: 5 },
    ],
    control: Control { channel: 6, commands: [Command { low: 200, high: 209, hold: 1s }] },
    loss_delay,
  }
}

const first_look: [u16] = [200, 1000, 28, 77]
const second_look: [u16] = [100, 60000, 228, 11]

fn frame(look: [u16], control: u8 = 0) -> List<Timed> {
  desk.frame([u8(look[0]), u8(look[1] / 256), u8(look[1] % 256), u8(look[2]), u8(look[3]), control])
}

// A fade is timed from the fixture's last channel, which comes this long after a frame's break. So
// a frame that's planned for `time - lag` is applied at `time`.
const lag = 435us

// The first look has been coming for 3 s, and was last applied at time 0.
fn settled() -> Rig {
  var rig = Rig.new(fading_head())
  rig.plan_every(25ms, frame(first_look), -3s - lag, -lag)
  rig
}

test "the levels fade home from the moment that the signal goes" {
  var rig = settled()
  expect rig.read(2.25s) == (:lost, first_look) and not rig.receiver.is_fading()
  expect rig.read(2.250001s) == (:gone, [200, 1000, 28, 0]) and rig.receiver.is_fading()
  expect rig.read(3.25s) == (:gone, [150, 16884, 28, 0])
  expect rig.read(6.249999s) == (:gone, [1, 32768, 28, 0]) and rig.receiver.is_fading()
  expect rig.read(6.25s) == (:gone, [0, 32768, 28, 0]) and not rig.receiver.is_fading()
}

test "a fade home starts on time, however late the next call is" {
  var rig = settled()
  expect rig.read(3.25s) == (:gone, [150, 16884, 28, 0])
}

test "new levels are reported when the signal goes, and at each millisecond of the fade" {
  var rig = settled(), count = 0
  for i in 1..=100_000 {
    if rig.tick(i * 100us).has_new_levels() { count += 1 }
  }

  expect count == 4001
}

test "spoiled frames do no more to a fade than silence" {
  (at, signal, due, is_fading): (Duration, Signal, List<u16>, Bool) = each(
    (2.25s, :lost, [200, 1000, 28, 77], false),
    (2.250001s, :gone, [200, 1000, 28, 0], true),
    (3.25s, :gone, [150, 16884, 28, 0], true),
    (6.249999s, :gone, [1, 32768, 28, 0], true),
    (6.25s, :gone, [0, 32768, 28, 0], false),
  )
  var rig = settled()
  noisy = spoiled(frame(second_look))
  rig.plan_every(25ms, noisy, 25ms - lag, at - 1ms - lag)
  rig.plan(noisy, at - lag)
  expect rig.read(at) == (signal, due) and rig.receiver.is_fading() == is_fading
}

test "the longest fade takes a two-byte level across its whole range" {
  var rig = Rig.new(Fixture { levels: [Level { coarse: 2, fine: 3, fade_home: 10m }] })
  rig.plan(desk.frame([0, 255, 255]), -285us)  // It's applied at time 0.
  expect rig.read(302.25s) == (:gone, [32768])
  expect rig.read(602.249s) == (:gone, [1])
  expect rig.read(602.25s) == (:gone, [0])
}

test "a fade home with nowhere to go still runs, unless its level stays on loss" {
  stays_on_loss = each(false, true)
  var rig = Rig.new(Fixture { levels: [Level { coarse: 1, stays_on_loss, fade_home: 1s }] })
  rig.plan(desk.frame([0]), -185us)  // It's applied at time 0.
  _ = rig.tick(3.249999s)
  expect rig.receiver.is_fading() != stays_on_loss
  expect rig.tick(3.25s).has_new_levels() != stays_on_loss
  expect not rig.receiver.is_fading() and not rig.tick(1h).has_new_levels()
}

test "a fade home ends on time, even if the silence gets too long to count" {
  loss_delay = Duration.from_seconds(Int.max_value()) - 1s
  var receiver = Receiver.new(fading_head(loss_delay), 1)
  _ = play(edit receiver, frame(first_look) + quiet(loss_delay) + quiet(1.25s))
  expect levels(receiver) == [150, 16884, 28, 0]
  _ = play(edit receiver, quiet(3s))
  expect levels(receiver) == [0, 32768, 28, 0] and not receiver.is_fading()
}

test "the levels fade up from home after power-up" {
  var rig = Rig.new(fading_head())
  expect not rig.tick(-1s).has_new_levels() and not rig.receiver.is_fading()
  rig.plan(frame(first_look), -lag)
  expect rig.read(0s) == (:present, [0, 32768, 128, 77]) and rig.receiver.is_fading()
  expect rig.read(999us) == (:present, [0, 32768, 128, 77])
  expect rig.read(1ms) == (:present, [0, 32753, 128, 77])
  rig.plan_every(25ms, frame(first_look), 25ms - lag, 250ms - lag)
  expect rig.read(250ms) == (:present, [50, 28797, 78, 77])
  rig.plan_every(25ms, frame(first_look), 275ms - lag, 2s - lag)

  // The fade ends in the very call that applies the last frame.
  expect rig.read(1.999999s) == (:present, [200, 1016, 28, 77]) and rig.receiver.is_fading()
  expect rig.verdicts() == List.filled(81, Verdict.applied)
  expect levels(rig.receiver) == first_look and not rig.receiver.is_fading()
}

test "a fade back takes over from a fade home, and a new frame only moves its target" {
  var rig = settled()
  rig.plan(frame(second_look), 3.25s - lag)
  expect rig.read(3.25s) == (:present, [150, 16884, 28, 11])
  rig.plan_every(25ms, frame(second_look), 3.275s - lag, 3.5s - lag)
  expect rig.read(3.5s) == (:present, [138, 22273, 128, 11])
  rig.plan_every(25ms, frame(second_look), 3.525s - lag, 3.725s - lag)
  rig.plan(frame(first_look), 3.75s - lag)
  expect rig.read(3.75s) == (:present, [175, 12913, 28, 77])
  rig.plan_every(25ms, frame(first_look), 3.775s - lag, 5.25s - lag)
  expect rig.read(5.25s) == (:present, first_look)
}

test "a frame that ends a mere loss starts no fade" {
  var rig = settled()
  rig.plan(frame(second_look), 2.25s - lag)
  expect rig.read(2.25s) == (:present, second_look) and not rig.receiver.is_fading()
}

test "a signal that goes and returns in one call fades back, and carries on while it's lost" {
  var rig = settled()
  rig.plan(frame(second_look), 2.250001s - lag)
  expect rig.read(2.250001s) == (:present, [200, 1000, 28, 11])
  expect rig.read(2.750001s) == (:lost, [150, 15750, 228, 11])
}

test "a fade home takes over from a fade back, and a level that stays on loss stops" {
  var rig = Rig.new(fading_head(0s))
  rig.plan(frame(first_look), -lag)
  if each(true, false) { expect rig.read(250ms) == (:present, [50, 28797, 78, 77]) }
  expect rig.read(1.25s) == (:gone, [38, 30782, 78, 0])
  expect rig.read(4.25s) == (:gone, [0, 32768, 78, 0])
}

test "a command fires on time during a fade" {
  var rig = Rig.new(fading_head())
  rig.plan_every(25ms, frame(first_look), 0s, 25ms)
  rig.plan_every(25ms, frame(first_look, control: 200), 50ms, 4.975s)
  expect rig.read(1.05s + lag) == (:present, [200, 16090, 28, 77])
  expect rig.firings() == [(reset, 1.05s)]
}

test "all 512 levels fade back and home, for up to 10 minutes each" {
  map = List.filled_by(512, i => Level { coarse: i + 1, fade_home: 10m, fade_back: 10m - i * 1s })
  var receiver = Receiver.new(Fixture { levels: map, loss_delay: 10m - 250ms }, 1)
  _ = play(edit receiver, desk.frame(List.filled(512, u8(255))) + quiet(1m))
  expect levels(receiver) == List.filled_by(512, i => u16(255 * 60 / (600 - i)))
  _ = play(edit receiver, quiet(14m))
  expect levels(receiver) == List.filled(512, u16(128))
  _ = play(edit receiver, quiet(5m))
  expect levels(receiver) == List.filled(512, u16(0)) and not receiver.is_fading()
}
