// A receiver for break-delimited lighting frames. It picks out one fixture's channels as they pass,
// and applies them all at once when the last has arrived in a sound frame.

pub module

must only panic explicitly

import ./capture { Capture }
import ./fixture as map
import ./line { Line }

pub type Channel = map.Channel

pub type Slot = line.Slot

pub type Event = line.Event
pub type Reason = line.Reason
pub type Span = line.Span
pub type Fixture = map.Fixture
pub type Level = map.Level
pub type BadFixture = map.BadFixture

pub type Verdict = applied | skipped(Reason)

// What one event led to.
pub data Report {
  frame: Verdict? = none,  // A frame gets one verdict, as soon as that's certain.
}

// A level, and the positions of its bytes in the capture.
type Source { level: Level, coarse: Size, fine: Size? }

pub type Receiver { line: Line, capture: Capture, sources: List<Source>, has_frame: Bool = false }

// The address is the slot of the fixture's channel 1.
pub fn Receiver.new(fixture: Fixture, address: Int) -> Receiver fails BadFixture {
  slots = fixture.slots(address)
  sources = fixture.levels.map(level => Source {
    level,
    coarse: position(slots, address + level.coarse - 1),
    fine: level.fine.map(fine => position(slots, address + fine - 1)),
  })

  Receiver { line: Line.new(slots[slots.size - 1]), capture: Capture.new(slots), sources }
}

fn position(slots: [Slot], slot: Int) -> Size {
  slots.find_where(each => each == slot) else panic("every channel in the map has a slot")
}

// Takes the next event on the line, and the time since the previous call.
pub fn Receiver.receive(edit self, event: Event, elapsed: Span) -> Report {
  var report = Report {}
  match @line.hear(event, elapsed) {
    :nothing => {}
    :skipped(reason) => report.frame = :skipped(reason)
    :slot(slot, value) => if @capture.offer(slot, value) {
      @has_frame = true
      report.frame = :applied
    }
  }

  report
}

pub fn Receiver.level_count(self) -> Size { @sources.size }

// Returns what the light should do now, for the level at this index of the fixture's list.
pub fn Receiver.level(self, index: Size) -> u16 {
  require index < @level_count()

  source = @sources[index]
  if not @has_frame { return source.level.home }
  coarse = u16(@capture.live[source.coarse])
  fine = source.fine else return coarse
  coarse * 256 + u16(@capture.live[fine])
}
