// Plays frames that are planned ahead, so that a test can step in while one is passing. A frame's
// time is when its break ends. The only ticks are those just before a reading or a change of
// address.

import dimmer { Command, Control, Event, Fixture, Level, Receiver, Report, Signal, Span, Verdict }
import ../desk { Timed }
import ./helpers { levels }

// Intensity and pan, and a reset on channel 4.
pub fn spot(loss_delay: Span = 0s, fade_back: Span = 0s) -> Fixture {
  Fixture {
    levels: [Level { coarse: 1, fade_back }, Level { coarse: 2, fine: 3, home: 32768 }],
    control: Control { channel: 4, commands: [Command { low: 200, high: 209, hold: 1s }] },
    loss_delay,
  }
}

pub const a: [u8] = [200, 3, 232, 0, 100, 234, 96, 0]

pub type Show {
  pub readonly receiver: Receiver,
  pub readonly reports: List<(Duration, Report)> = [],  // Those that said something, and when.
  planned: Deque<(Duration, Event)> = Deque(),
  now: Duration = -1ms,
}

pub fn Show.new(fixture: Fixture, address: Int = 1) -> Show {
  Show { receiver: Receiver.new(fixture, address) }
}

// Frames have to be planned in the order that they come.
pub fn Show.plan(edit self, frame: [Timed], at: Duration) {
  var time = at - frame[0].elapsed
  for timed in frame {
    time += timed.elapsed
    @planned.push_back((time, timed.event))
  }
}

pub fn Show.plan_every(edit self, period: Duration, frame: [Timed], until: Duration) {
  for i in 0..=until / period { @plan(frame, i * period) }
}

pub fn Show.tick(edit self, at: Duration) {
  while @planned.first() is some((time, event)) and time <= at {
    @hear(event, time)
    _ = @planned.pop_front()
  }

  @hear(:tick, at)
}

pub fn Show.set_address(edit self, address: Int, at: Duration) {
  @tick(at)
  @record(@receiver.set_address(address))
}

pub fn Show.read(edit self, at: Duration) -> (Signal, List<u16>) {
  @tick(at)
  (@receiver.signal(), levels(@receiver))
}

pub fn Show.verdicts(self) -> List<Verdict> { @reports.filter_map(((_, report)) => report.frame) }

pub fn Show.signals(self) -> List<Signal> { @reports.filter_map(((_, report)) => report.signal) }

fn Show.hear(edit self, event: Event, at: Duration) {
  @record(@receiver.receive(event, at - replace(edit @now, at)))
}

fn Show.record(edit self, report: Report) {
  if report != (Report {}) { @reports.push((@now, report)) }
}
