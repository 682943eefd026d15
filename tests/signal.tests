import dimmer { Fixture, Level, Receiver, Report, Signal, Span }
import ../desk
import ./helpers { levels, play, quiet }
import ./show { Show, a }

// Intensity goes to 30 when the signal is gone, and pan stays where it was.
fn spot(loss_delay: Duration = 2s) -> Receiver {
  intensity = Level { coarse: 1, home: 30 }
  pan = Level { coarse: 2, fine: 3, home: 0x8000, stays_on_loss: true }
  Receiver.new(Fixture { levels: [intensity, pan], loss_delay }, 1)
}

const look: [u8] = [200, 0x12, 0x34]

fn signals(reports: [Report]) -> List<Signal> { reports.filter_map(report => report.signal) }

test "a signal that never came isn't lost" {
  var receiver = spot()
  expect play(edit receiver, quiet(1h)) == []
  expect receiver.signal() == :waiting and levels(receiver) == [30, 0x8000]
}

test "the last look is kept for the delay, and then goes home until the signal is back" {
  var receiver = spot()
  expect signals(play(edit receiver, desk.frame(look))) == [:present]
  expect play(edit receiver, quiet(250ms)) == []

  lost = receiver.receive(:tick, 1us)
  expect lost.signal == :lost and not lost.has_new_levels()
  expect play(edit receiver, quiet(2s - 1us)) == []
  expect levels(receiver) == [200, 0x1234]

  gone = receiver.receive(:tick, 1us)
  expect gone.signal == :gone and gone.has_new_levels()
  expect play(edit receiver, quiet(1h)) == []
  expect levels(receiver) == [30, 0x1234]

  expect signals(play(edit receiver, desk.frame([1, 2, 3]))) == [:present]
  expect levels(receiver) == [1, 0x0203]
}

test "with no delay, the signal goes straight to gone" {
  var receiver = spot(0s)
  _ = play(edit receiver, desk.frame(look))
  expect signals(play(edit receiver, quiet(250_001us))) == [:gone]
}

test "a busy line with no sound level frame isn't a signal" {
  var receiver = spot(), reports = List<Report>()
  _ = play(edit receiver, desk.frame(look))
  useless = each(desk.frame(look, 0x17), desk.frame(look[..2]))
  for _ in 0..5000 { reports.append(play(edit receiver, useless)) }
  expect signals(reports) == [:lost, :gone]
  expect levels(receiver) == [30, 0x1234]
}

test "the longest possible silences don't stop the clock" {
  var receiver = spot()
  for _ in 0..20 {
    _ = play(edit receiver, desk.frame(look))
    forever = quiet(Duration.from_seconds(Int.max_value()))
    expect signals(play(edit receiver, forever + forever)) == [:gone]
  }
}

// The lamp has a fade back of 1 s. Frames come every 25 ms until 2 s, and then there's just one
// more.
fn show_with_a_gap(last_frame: Duration, loss_delay: Span = 0s) -> Show {
  var gap = Show.new(show.spot(loss_delay, fade_back: 1s))
  gap.plan_every(25ms, desk.frame(a), 2s)
  gap.plan(desk.frame(a), last_frame)
  gap
}

fn reports_after_the_gap(gap: Show) -> List<(Duration, Report)> {
  gap.reports.filter(((at, _)) => at > 2.1s)
}

test "a signal that goes and returns in one call is reported as having gone, with no new state" {
  var gap = show_with_a_gap(2.25001s)
  expect gap.read(2.250345s) == (:present, [0, 1000])
  expect reports_after_the_gap(gap) == [(2.250345s, Report { frame: :applied, signal_went: true })]
}

test "a frame that comes just in time doesn't report that the signal went" {
  var gap = show_with_a_gap(2.25s)
  expect gap.read(2.250335s) == (:present, [200, 1000])
  expect gap.reports.all(((_, report)) => not report.signal_went)
}

test "if a tick finds the signal gone, only its report says that it went" {
  var gap = show_with_a_gap(2.3s)
  gap.tick(2.26s)
  gap.tick(2.300335s)
  expect reports_after_the_gap(gap) == [
    (2.26s, Report { signal: :gone, signal_went: true }),
    (2.300335s, Report { frame: :applied, signal: :present }),
  ]
}

test "a lost signal that goes and returns in one call is reported as having gone, and as present" {
  var gap = show_with_a_gap(4.25001s, loss_delay: 2s)
  expect gap.read(4.250345s) == (:present, [0, 1000])
  expect reports_after_the_gap(gap) == [
    (4.25001s, Report { signal: :lost }),
    (4.250345s, Report { frame: :applied, signal: :present, signal_went: true }),
  ]
}

test "a signal that's only lost, and returns in one call, isn't reported" {
  var gap = show_with_a_gap(2.25001s, loss_delay: 2s)
  expect gap.read(2.250345s) == (:present, [200, 1000])
  expect reports_after_the_gap(gap) == [(2.250345s, Report { frame: :applied })]
}
