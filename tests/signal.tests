import dimmer { Fixture, Level, Receiver, Report, Signal, Span }
import ../desk
import ./helpers { Rig, frame_a, levels, play, quiet, spot }

// Intensity goes to 30 when the signal is gone, and pan stays where it was.
fn steady_head(loss_delay: Span = 2s) -> Fixture {
  intensity = Level { coarse: 1, home: 30 }
  pan = Level { coarse: 2, fine: 3, home: 0x8000, stays_on_loss: true }
  Fixture { levels: [intensity, pan], loss_delay }
}

const slots: [u8] = [200, 0x12, 0x34]

fn signals(reports: [Report]) -> List<Signal> { reports.filter_map(report => report.signal) }

test "a signal that never came isn't lost" {
  var receiver = Receiver.new(steady_head(), 1)
  expect play(edit receiver, quiet(1h)) == []
  expect receiver.signal() == :waiting and levels(receiver) == [30, 0x8000]
}

test "the last look is kept for the delay, and then goes home until the signal is back" {
  var receiver = Receiver.new(steady_head(), 1)
  expect signals(play(edit receiver, desk.frame(slots))) == [:present]
  expect play(edit receiver, quiet(250ms)) == []

  lost = receiver.receive(:tick, 1us)
  expect lost.signal == :lost and not lost.has_new_levels()
  expect play(edit receiver, quiet(2s - 1us)) == []
  expect levels(receiver) == [200, 0x1234]

  gone = receiver.receive(:tick, 1us)
  expect gone.signal == :gone and gone.has_new_levels()
  expect play(edit receiver, quiet(1h)) == []
  expect levels(receiver) == [30, 0x1234]

  expect signals(play(edit receiver, desk.frame([1, 2, 3]))) == [:present]
  expect levels(receiver) == [1, 0x0203]
}

test "with no delay, the signal goes straight to gone" {
  var receiver = Receiver.new(steady_head(loss_delay: 0s), 1)
  _ = play(edit receiver, desk.frame(slots))
  expect signals(play(edit receiver, quiet(250_001us))) == [:gone]
}

test "a busy line with no sound level frame isn't a signal" {
  var receiver = Receiver.new(steady_head(), 1), reports = List<Report>()
  _ = play(edit receiver, desk.frame(slots))
  useless = each(desk.frame(slots, 0x17), desk.frame(slots[..2]))
  for _ in 0..5000 { reports.append(play(edit receiver, useless)) }
  expect signals(reports) == [:lost, :gone]
  expect levels(receiver) == [30, 0x1234]
}

test "the longest possible silences don't stop the clock" {
  var receiver = Receiver.new(steady_head(), 1)
  for _ in 0..20 {
    _ = play(edit receiver, desk.frame(slots))
    forever = quiet(Duration.from_seconds(Int.max_value()))
    expect signals(play(edit receiver, forever + forever)) == [:gone]
  }
}

// The lamp has a fade back of 1 s. Frames come every 25 ms until 2 s, and then there's just one
// more.
fn rig_with_a_gap(last_frame: Duration, loss_delay: Span = 0s) -> Rig {
  var rig = Rig.new(spot(loss_delay, fade_back: 1s))
  rig.plan_every(25ms, frame_a(), 0s, 2s)
  rig.plan(frame_a(), last_frame)
  rig
}

fn reports_after_the_gap(rig: Rig) -> List<(Duration, Report)> {
  rig.reports.filter(((at, _)) => at > 2.1s)
}

test "a signal that goes and returns in one call is reported as having gone, with no new state" {
  var rig = rig_with_a_gap(2.25001s)
  expect rig.read(2.250345s) == (:present, [0, 1000])
  expect reports_after_the_gap(rig) == [(2.250345s, Report { frame: :applied, signal_went: true })]
}

test "a frame that comes just in time doesn't report that the signal went" {
  var rig = rig_with_a_gap(2.25s)
  expect rig.read(2.250335s) == (:present, [200, 1000])
  expect rig.reports.all(((_, report)) => not report.signal_went)
}

test "if a tick finds the signal gone, only its report says that it went" {
  var rig = rig_with_a_gap(2.3s)
  _ = rig.tick(2.26s)
  _ = rig.tick(2.300335s)
  expect reports_after_the_gap(rig) == [
    (2.26s, Report { signal: :gone, signal_went: true }),
    (2.300335s, Report { frame: :applied, signal: :present }),
  ]
}

test "a lost signal that goes and returns in one call is reported as having gone, and as present" {
  var rig = rig_with_a_gap(4.25001s, loss_delay: 2s)
  expect rig.read(4.250345s) == (:present, [0, 1000])
  expect reports_after_the_gap(rig) == [
    (4.25001s, Report { signal: :lost }),
    (4.250345s, Report { frame: :applied, signal: :present, signal_went: true }),
  ]
}

test "a signal that's only lost, and returns in one call, isn't reported" {
  var rig = rig_with_a_gap(2.25001s, loss_delay: 2s)
  expect rig.read(2.250345s) == (:present, [200, 1000])
  expect reports_after_the_gap(rig) == [(2.250345s, Report { frame: :applied })]
}
