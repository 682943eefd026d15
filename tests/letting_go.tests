// A command is let go by two sound frames in a row outside its range. Frames are numbered from 1 at
// power-up, skipped ones too, and one starts every 25 ms.

import dimmer { Command, Control, Fixture, Level, Receiver }
import ../desk { Timed }
import ./helpers { quiet }

const reset = 0
const flash = 1

// The desk's timing, and then enough quiet to make up 25 ms.
fn frame(slots: [u8]) -> List<Timed> { desk.frame(slots) + quiet(25ms - 435us - slots.size * 50us) }

// Sound frames with this value on the control channel.
fn sound(count: Size, value: u8) -> List<Timed> {
  List.filled(count, value).flat_map(each => frame([each, 0]))
}

// The control byte arrives, and then there's a line error in place of channel 2.
fn spoiled(value: u8) -> List<Timed> {
  var events = frame([value, 0])
  events[3].event = :error
  events
}

// Returns each command that fires after power-up, with the number of its frame.
fn firings(events: [Timed]) -> List<(Size, Int)> {
  commands = [Command { low: 200, high: 209, hold: 3s }, Command { low: 50, high: 59, hold: 0s }]
  fixture = Fixture { levels: [Level { coarse: 2 }], control: Control { channel: 1, commands } }
  var receiver = Receiver.new(fixture, 1), fired = List<(Size, Int)>(), number = 0
  for timed in events {
    if timed.event is :low(_) { number += 1 }
    report = receiver.receive(timed.event, timed.elapsed)
    if report.command is some(index) { fired.push((index, number)) }
  }

  fired
}

// 202 frames, in which a reset fires on frame 123 and is then left held.
fn first_reset() -> List<Timed> { sound(2, 0) + sound(200, 200) }

test "one stray frame doesn't let a held reset fire again" {
  expect firings(first_reset() + sound(1, 72) + sound(200, 200)) == [(reset, 123)]
}

test "two frames of another value allow a second reset" {
  expect firings(first_reset() + sound(2, 0) + sound(200, 200)) == [(reset, 123), (reset, 325)]
}

test "one frame of another value doesn't allow a reset after power-up" {
  expect firings(sound(10, 200) + sound(1, 72) + sound(200, 200)) == []
  expect firings(sound(1, 0) + sound(200, 200)) == []
}

test "a stray frame restarts a hold, and the command stays let go" {
  expect firings(sound(2, 0) + sound(100, 200) + sound(1, 72) + sound(200, 200)) == [(reset, 224)]
}

test "a skipped frame isn't one of the two" {
  between = sound(1, 0) + frame([0]) + spoiled(0)
  expect firings(first_reset() + between + sound(200, 200)) == [(reset, 123)]
}

test "neither a skipped frame nor a loss of signal breaks the row" {
  between = sound(1, 0) + spoiled(200) + quiet(5s) + sound(1, 72)
  expect firings(first_reset() + between + sound(200, 200)) == [(reset, 123), (reset, 326)]
}

test "each command is let go by itself, and a frame in its range breaks its row" {
  between = sound(1, 50) + sound(1, 200) + sound(1, 50)
  expect firings(first_reset() + between + sound(200, 200) + sound(1, 50))
    == [(reset, 123), (flash, 203), (flash, 406)]
}

test "another command's value counts as one of the two" {
  between = sound(1, 0) + sound(1, 50)
  expect firings(first_reset() + between + sound(200, 200))
    == [(reset, 123), (flash, 204), (reset, 325)]
}

test "no stray value, however often it comes, repeats a held reset or allows one after a restart" {
  stray = sound(1, u8(each(0..256)))
  held = stray + sound(1, 200) + stray + sound(130, 200) + stray + sound(130, 200)
  expect firings(first_reset() + held).filter(((command, _)) => command == reset) == [(reset, 123)]
  expect not firings(held).any(((command, _)) => command == reset)
}
