import dimmer { Receiver, Report }
import ../desk { Timed }

// Returns the reports that said something.
pub fn play(edit receiver: Receiver, events: [Timed]) -> List<Report> {
  var reports = List<Report>()
  for timed in events {
    report = receiver.receive(timed.event, timed.elapsed)
    if report != (Report {}) { reports.push(report) }
  }

  reports
}

pub fn quiet(elapsed: Duration) -> List<Timed> { [Timed { event: :tick, elapsed }] }

pub fn levels(receiver: Receiver) -> List<u16> {
  List.filled_by(receiver.level_count(), index => receiver.level(index))
}
