// What the tests in this folder share. `play` gives a receiver a list of events, and a Rig plays
// frames at set times.

import dimmer { Command, Control, Event, Fixture, Level, Receiver, Report, Signal, Span, Verdict }
import ../desk { Timed }

// The reset comes first in each fixture's list of commands.
pub const reset = 0

// Intensity and pan, and a reset on channel 4.
pub fn spot(loss_delay: Span = 0s, fade_home: Span = 0s, fade_back: Span = 0s) -> Fixture {
  Fixture {
    levels: [Level { coarse: 1, fade_home, fade_back }, Level { coarse: 2, fine: 3, home: 32768 }],
    control: Control { channel: 4, commands: [Command { low: 200, high: 209, hold: 1s }] },
    loss_delay,
  }
}

// A spot reads this as (200, 1000) at address 1, where its control channel is slot 4, and as
// (100, 60000) at address 5, where that's slot 8.
pub fn frame_a(slot_4: u8 = 0, slot_8: u8 = 0, frame_type: u8 = 0) -> List<Timed> {
  desk.frame([200, 3, 232, slot_4, 100, 234, 96, slot_8], frame_type)
}

// For a fixture with its control channel in slot 1, and a level in slot 2.
pub fn control_frame(value: u8) -> List<Timed> { desk.frame([value, 0]) }

// Puts a line error in place of a frame's last byte.
pub fn spoiled(take frame: List<Timed>) -> List<Timed> {
  frame[frame.size - 1].event = :error
  frame
}

// Returns the reports that said something.
pub fn play(edit receiver: Receiver, events: [Timed]) -> List<Report> {
  var reports = List<Report>()
  for timed in events {
    report = receiver.receive(timed.event, timed.elapsed)
    if report != (Report {}) { reports.push(report) }
  }

  reports
}

pub fn quiet(elapsed: Duration) -> List<Timed> { [Timed { event: :tick, elapsed }] }

pub fn levels(receiver: Receiver) -> List<u16> {
  List.filled_by(receiver.level_count(), index => receiver.level(index))
}

// Plays frames that are planned ahead, so that a test can step in while one is passing. A frame's
// time is when its break ends. Each reading, and each change of address, comes just after a tick,
// and there are no others unless the test sends them.
pub type Rig {
  pub readonly receiver: Receiver,
  pub readonly reports: List<(Duration, Report)> = [],  // Those that said something, and when.
  planned: Deque<(Duration, Event)> = Deque(),
  now: Duration = -4s,       // Power-up is early, so that a test can set the scene before time 0.
  frame_at: Duration = -4s,  // The latest frame's time.
  fired: List<(Size, Duration)> = [],
}

pub fn Rig.new(fixture: Fixture, address: Int = 1) -> Rig {
  Rig { receiver: Receiver.new(fixture, address) }
}

// Frames have to be planned in the order that they come.
pub fn Rig.plan(edit self, frame: [Timed], at: Duration) {
  var time = at - frame[0].elapsed
  for timed in frame {
    time += timed.elapsed
    @planned.push_back((time, timed.event))
  }
}

pub fn Rig.plan_every(edit self, period: Span, frame: [Timed], first: Duration, last: Duration) {
  for i in 0..=(last - first) / period { @plan(frame, first + i * period) }
}

// Plays what's planned up to this time, and then a tick. Returns the tick's report.
pub fn Rig.tick(edit self, at: Duration) -> Report {
  @play_until(at)
  @hear(:tick, at)
}

pub fn Rig.set_address(edit self, address: Int, at: Duration) -> Report {
  _ = @tick(at)
  report = @receiver.set_address(address)
  expect @receiver.address == address
  @record(report)
  report
}

pub fn Rig.read(edit self, at: Duration) -> (Signal, List<u16>) {
  _ = @tick(at)
  (@receiver.signal(), levels(@receiver))
}

// Plays the rest of the plan, and returns every verdict since power-up.
pub fn Rig.verdicts(edit self) -> List<Verdict> {
  @play_the_rest()
  @reports.filter_map(((_, report)) => report.frame)
}

// Plays the rest of the plan, and returns every new state of the signal since power-up.
pub fn Rig.signals(edit self) -> List<Signal> {
  @play_the_rest()
  @reports.filter_map(((_, report)) => report.signal)
}

// Plays the rest of the plan, and returns every command that has fired, with its frame's time.
pub fn Rig.firings(edit self) -> List<(Size, Duration)> {
  @play_the_rest()
  @fired
}

fn Rig.play_the_rest(edit self) {
  if @planned.last() is some((end, _)) { @play_until(end) }
}

fn Rig.play_until(edit self, end: Duration) {
  while @planned.first() is some((time, event)) and time <= end {
    _ = @hear(event, time)
    _ = @planned.pop_front()
  }
}

fn Rig.hear(edit self, event: Event, at: Duration) -> Report {
  report = @receiver.receive(event, at - replace(edit @now, at))
  if event is :low(_) { @frame_at = at }
  if report.command is some(index) { @fired.push((index, @frame_at)) }
  @record(report)
  report
}

fn Rig.record(edit self, report: Report) {
  if report != (Report {}) { @reports.push((@now, report)) }
}
