import dimmer { Fixture, Level, Receiver, Report, Signal }
import ../desk
import ./helpers { levels, play, quiet }

// Intensity goes to 30 when the signal is gone, and pan stays where it was.
fn spot(loss_delay: Duration = 2s) -> Receiver {
  intensity = Level { coarse: 1, home: 30 }
  pan = Level { coarse: 2, fine: 3, home: 0x8000, stays_on_loss: true }
  Receiver.new(Fixture { levels: [intensity, pan], loss_delay }, 1)
}

const look: [u8] = [200, 0x12, 0x34]

fn signals(reports: [Report]) -> List<Signal> { reports.filter_map(report => report.signal) }

test "a signal that never came isn't lost" {
  var receiver = spot()
  expect play(edit receiver, quiet(1h)) == []
  expect receiver.signal() == :waiting and levels(receiver) == [30, 0x8000]
}

test "the last look is kept for the delay, and then goes home until the signal is back" {
  var receiver = spot()
  expect signals(play(edit receiver, desk.frame(look))) == [:present]
  expect play(edit receiver, quiet(250ms)) == []

  lost = receiver.receive(:tick, 1us)
  expect lost.signal == :lost and not lost.has_new_levels()
  expect play(edit receiver, quiet(2s - 1us)) == []
  expect levels(receiver) == [200, 0x1234]

  gone = receiver.receive(:tick, 1us)
  expect gone.signal == :gone and gone.has_new_levels()
  expect play(edit receiver, quiet(1h)) == []
  expect levels(receiver) == [30, 0x1234]

  expect signals(play(edit receiver, desk.frame([1, 2, 3]))) == [:present]
  expect levels(receiver) == [1, 0x0203]
}

test "with no delay, the signal goes straight to gone" {
  var receiver = spot(0s)
  _ = play(edit receiver, desk.frame(look))
  expect signals(play(edit receiver, quiet(250_001us))) == [:gone]
}

test "a busy line with no sound level frame isn't a signal" {
  var receiver = spot(), reports = List<Report>()
  _ = play(edit receiver, desk.frame(look))
  useless = each(desk.frame(look, 0x17), desk.frame(look[..2]))
  for _ in 0..5000 { reports.append(play(edit receiver, useless)) }
  expect signals(reports) == [:lost, :gone]
  expect levels(receiver) == [30, 0x1234]
}

test "the longest possible silences don't stop the clock" {
  var receiver = spot()
  for _ in 0..20 {
    _ = play(edit receiver, desk.frame(look))
    forever = quiet(Duration.from_seconds(Int.max_value()))
    expect signals(play(edit receiver, forever + forever)) == [:gone]
  }
}
