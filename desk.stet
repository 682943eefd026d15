// A simulated lighting desk, for trying a fixture without a cable.

pub module

import ./line

pub type Span = line.Span

pub type Event = line.Event

// An event, and the time since the one before it.
pub data Timed { event: Event, elapsed: Span }

// Returns what a driver sees of one well-timed frame, which takes 435 us and 50 us for each slot.
// slots[0] is slot 1.
pub fn frame(slots: [u8], frame_type: u8 = 0) -> List<Timed> {
  var events: List<Timed> = [
    Timed { event: :low(300us), elapsed: 300us },
    Timed { event: :byte(frame_type), elapsed: 135us },
  ]

  for value in slots { events.push(Timed { event: :byte(value), elapsed: 50us }) }
  events
}
