// Times an hour of full frames, for a small fixture at each end of the frame and for a huge one.
// Then it does the same for ten minutes in which every level is fading, and times changes of
// address.
import dimmer { Command, Control, Fixture, Level, Receiver, Span }
import ../desk

const frames_in_an_hour = 138_000

fn time_frames(frames: Int, pairs: Int, address: Int, fade_back: Span) {
  fixture = Fixture {
    levels: List.filled_by(pairs, i => Level { coarse: 2 * i + 2, fine: 2 * i + 3, fade_back }),
    control: Control { channel: 1, commands: [Command { low: 200, high: 209, hold: 3s }] },
  }

  var receiver = Receiver.new(fixture, address), updates = 0
  events = desk.frame(List.filled_by(512, i => u8(i % 251)))
  start = Clock.monotonic()
  for _ in 0..frames {
    for timed in events {
      if receiver.receive(timed.event, timed.elapsed).has_new_levels() { updates += 1 }
    }
  }

  took = Clock.monotonic() - start
  nanoseconds = took.float_seconds() * 1e9 / F64(frames * events.size)
  Console.print(
    "{2 * pairs + 1} channels at {address}: {updates} updates in {took}, {nanoseconds.to_fixed(1)} ns an event"
  )
}

fn time_moves(channels: Int) {
  moves = 1_000_000
  fixture = Fixture { levels: List.filled_by(channels, i => Level { coarse: i + 1 }) }
  var receiver = Receiver.new(fixture, 2)
  start = Clock.monotonic()
  for i in 0..moves { _ = receiver.set_address(1 + i % 2) }
  nanoseconds = (Clock.monotonic() - start).float_seconds() * 1e9 / F64(moves)
  Console.print("{channels} channels: {nanoseconds.to_fixed(1)} ns a change of address")
}

fn main() {
  for (frames, fade_back) in [(frames_in_an_hour, 0s), (frames_in_an_hour / 6, 10m)] {
    Console.print("{frames} frames, with a fade of {fade_back}")
    time_frames(frames, 8, 1, fade_back)
    time_frames(frames, 8, 496, fade_back)
    time_frames(frames, 255, 2, fade_back)
  }

  time_moves(17)
  time_moves(511)
}
