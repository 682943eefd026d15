import dimmer { Command, Control, Fixture, Level, Receiver, Report }
import ../desk { Timed }
import ./helpers { levels, play, quiet }

// Intensity, pan, tilt and gobo.
fn spot(loss_delay: Duration = 2s) -> Fixture {
  Fixture {
    levels: [
      Level { coarse: 1, fade_home: 4s, fade_back: 1s },
      Level { coarse: 2, fine: 3, home: 32768, fade_home: 2s, fade_back: 2s },
      Level { coarse: 4, home: 128, stays_on_loss: true, fade_home: 4s, fade_back: 500ms },
      Level { coarse: 5 },
    ],
    control: Control { channel: 6, commands: [Command { low: 200, high: 209, hold: 1s }] },
    loss_delay,
  }
}

const a: [u16] = [200, 1000, 28, 77]
const b: [u16] = [100, 60000, 228, 11]

fn frame(look: [u16], control: u8 = 0) -> List<Timed> {
  desk.frame([u8(look[0]), u8(look[1] / 256), u8(look[1] % 256), u8(look[2]), u8(look[3]), control])
}

// A receiver that was powered up well before time 0, and the time of its latest call.
type Rig { receiver: Receiver, now: Duration = -4s }

fn Rig.new(fixture: Fixture) -> Rig { Rig { receiver: Receiver.new(fixture, 1) } }

fn Rig.tick(edit self, at: Duration) -> Report {
  @receiver.receive(:tick, at - replace(edit @now, at))
}

// Sends events so that the last arrives at this time. Returns their reports.
fn Rig.send(edit self, events: [Timed], at: Duration) -> List<Report> {
  _ = @tick(at - events.sum(timed => timed.elapsed.micros()) * 1us)
  @now = at
  play(edit @receiver, events)
}

// Sends them every 25 ms.
fn Rig.repeat(edit self, events: [Timed], first: Duration, last: Duration) -> List<Report> {
  var reports = List<Report>()
  for i in 0..=(last - first) / 25ms { reports.append(@send(events, first + i * 25ms)) }
  reports
}

fn Rig.levels_at(edit self, at: Duration) -> List<u16> {
  if at != @now { _ = @tick(at) }
  levels(@receiver)
}

// A has been coming for 3 s, and the last was at time 0.
fn settled() -> Rig {
  var rig = Rig.new(spot())
  _ = rig.repeat(frame(a), -3s, 0s)
  rig
}

test "the levels fade home from the moment that the signal goes" {
  var rig = settled()
  expect rig.levels_at(2.25s) == a
  expect rig.receiver.signal() == :lost and not rig.receiver.is_fading()
  expect rig.levels_at(2.250001s) == [200, 1000, 28, 0]
  expect rig.receiver.signal() == :gone and rig.receiver.is_fading()
  expect rig.levels_at(3.25s) == [150, 16884, 28, 0]
  expect rig.levels_at(6.249999s) == [1, 32768, 28, 0] and rig.receiver.is_fading()
  expect rig.levels_at(6.25s) == [0, 32768, 28, 0] and not rig.receiver.is_fading()
}

test "a fade home starts on time, however late the next call is" {
  var rig = settled()
  expect rig.levels_at(3.25s) == [150, 16884, 28, 0]
}

test "new levels are reported when the signal goes, and at each millisecond of the fade" {
  var rig = settled(), count = 0
  for i in 1..=100_000 {
    if rig.tick(i * 100us).has_new_levels() { count += 1 }
  }

  expect count == 4001
}

test "spoiled frames do no more to a fade than silence" {
  (at, due, is_fading): (Duration, List<u16>, Bool) = each(
    (2.25s, [200, 1000, 28, 77], false),
    (2.250001s, [200, 1000, 28, 0], true),
    (3.25s, [150, 16884, 28, 0], true),
    (6.249999s, [1, 32768, 28, 0], true),
    (6.25s, [0, 32768, 28, 0], false),
  )
  var rig = settled(), spoiled = frame(b)
  spoiled[7].event = :error
  _ = rig.repeat(spoiled, 25ms, at - 1ms)
  _ = rig.send(spoiled, at)
  expect rig.levels_at(at) == due and rig.receiver.is_fading() == is_fading
}

test "the longest fade takes a two-byte level across its whole range" {
  var rig = Rig.new(Fixture { levels: [Level { coarse: 2, fine: 3, fade_home: 10m }] })
  _ = rig.send(desk.frame([0, 255, 255]), 0s)
  expect rig.levels_at(302.25s) == [32768]
  expect rig.levels_at(602.249s) == [1]
  expect rig.levels_at(602.25s) == [0]
}

test "a fade home with nowhere to go still runs, unless its level stays on loss" {
  stays_on_loss = each(false, true)
  var rig = Rig.new(Fixture { levels: [Level { coarse: 1, stays_on_loss, fade_home: 1s }] })
  _ = rig.send(desk.frame([0]), 0s)
  _ = rig.tick(3.249999s)
  expect rig.receiver.is_fading() != stays_on_loss
  expect rig.tick(3.25s).has_new_levels() != stays_on_loss
  expect not rig.receiver.is_fading() and not rig.tick(1h).has_new_levels()
}

test "a fade home ends on time, even if the silence gets too long to count" {
  loss_delay = Duration.from_seconds(Int.max_value()) - 1s
  var receiver = Receiver.new(spot(loss_delay), 1)
  _ = play(edit receiver, frame(a) + quiet(loss_delay) + quiet(1.25s))
  expect levels(receiver) == [150, 16884, 28, 0]
  _ = play(edit receiver, quiet(3s))
  expect levels(receiver) == [0, 32768, 28, 0] and not receiver.is_fading()
}

test "the levels fade up from home after power-up" {
  var rig = Rig.new(spot())
  expect not rig.tick(-1s).has_new_levels() and not rig.receiver.is_fading()
  _ = rig.send(frame(a), 0s)
  expect rig.levels_at(0s) == [0, 32768, 128, 77] and rig.receiver.is_fading()
  expect rig.levels_at(999us) == [0, 32768, 128, 77]
  expect rig.levels_at(1ms) == [0, 32753, 128, 77]
  _ = rig.repeat(frame(a), 25ms, 250ms)
  expect rig.levels_at(250ms) == [50, 28797, 78, 77]
  _ = rig.repeat(frame(a), 275ms, 1.975s)

  // This reading comes just before the next frame's last byte.
  _ = rig.send(frame(a)[..7], 2s - 50us)
  expect rig.levels_at(1.999999s) == [200, 1016, 28, 77] and rig.receiver.is_fading()
  expect rig.receiver.receive(:byte(0), 1us).frame == :applied
  expect levels(rig.receiver) == a and not rig.receiver.is_fading()
}

test "a fade back takes over from a fade home, and a new frame only moves its target" {
  var rig = settled()
  _ = rig.send(frame(b), 3.25s)
  expect rig.levels_at(3.25s) == [150, 16884, 28, 11]
  _ = rig.repeat(frame(b), 3.275s, 3.5s)
  expect rig.levels_at(3.5s) == [138, 22273, 128, 11]
  _ = rig.repeat(frame(b), 3.525s, 3.725s)
  _ = rig.send(frame(a), 3.75s)
  expect rig.levels_at(3.75s) == [175, 12913, 28, 77]
  _ = rig.repeat(frame(a), 3.775s, 5.25s)
  expect rig.levels_at(5.25s) == a
}

test "a frame that ends a mere loss starts no fade" {
  var rig = settled()
  _ = rig.send(frame(b), 2.25s)
  expect rig.levels_at(2.25s) == b and not rig.receiver.is_fading()
}

test "a signal that goes and returns in one call fades back, and carries on while it's lost" {
  var rig = settled()
  _ = rig.send(frame(b), 2.250001s)
  expect rig.levels_at(2.250001s) == [200, 1000, 28, 11]
  expect rig.levels_at(2.750001s) == [150, 15750, 228, 11] and rig.receiver.signal() == :lost
}

test "a fade home takes over from a fade back, and a level that stays on loss stops" {
  var rig = Rig.new(spot(0s))
  _ = rig.send(frame(a), 0s)
  if each(true, false) { expect rig.levels_at(250ms) == [50, 28797, 78, 77] }
  expect rig.levels_at(1.25s) == [38, 30782, 78, 0]
  expect rig.levels_at(4.25s) == [0, 32768, 78, 0]
}

test "a command fires on time during a fade" {
  var rig = Rig.new(spot()), fired = List<(Duration, List<u16>)>()
  for i in 0..200 {
    reports = rig.send(frame(a, if i < 2 { 0 } else { 200 }), i * 25ms)
    if reports.any(report => report.command == 0) { fired.push((rig.now, levels(rig.receiver))) }
  }

  expect fired == [(1.05s, [200, 16090, 28, 77])]
}

test "all 512 levels fade back and home, for up to 10 minutes each" {
  map = List.filled_by(512, i => Level { coarse: i + 1, fade_home: 10m, fade_back: 10m - i * 1s })
  var receiver = Receiver.new(Fixture { levels: map, loss_delay: 10m - 250ms }, 1)
  _ = play(edit receiver, desk.frame(List.filled(512, u8(255))) + quiet(1m))
  expect levels(receiver) == List.filled_by(512, i => u16(255 * 60 / (600 - i)))
  _ = play(edit receiver, quiet(14m))
  expect levels(receiver) == List.filled(512, u16(128))
  _ = play(edit receiver, quiet(5m))
  expect levels(receiver) == List.filled(512, u16(0)) and not receiver.is_fading()
}
