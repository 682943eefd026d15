// Times an hour of full frames, for a small fixture at each end of the frame and for a huge one.
import dimmer { Command, Control, Fixture, Level, Receiver }
import ../desk

const frames_in_an_hour = 138_000

fn time_an_hour(pairs: Int, address: Int) {
  fixture = Fixture {
    levels: List.filled_by(pairs, i => Level { coarse: 2 * i + 2, fine: 2 * i + 3 }),
    control: Control { channel: 1, commands: [Command { low: 200, high: 209, hold: 3s }] },
  }

  var receiver = Receiver.new(fixture, address), applied = 0
  events = desk.frame(List.filled_by(512, i => u8(i % 251)))
  start = Clock.monotonic()
  for _ in 0..frames_in_an_hour {
    for timed in events {
      if receiver.receive(timed.event, timed.elapsed).has_new_levels() { applied += 1 }
    }
  }

  took = Clock.monotonic() - start
  nanoseconds = took.float_seconds() * 1e9 / F64(frames_in_an_hour * events.size)
  Console.print(
    "{2 * pairs + 1} channels at {address}: {applied} frames in {took}, {nanoseconds.to_fixed(1)} ns an event"
  )
}

fn main() {
  time_an_hour(8, 1)
  time_an_hour(8, 496)
  time_an_hour(255, 2)
}
