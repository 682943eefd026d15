import dimmer { Command, Control, Fixture, Level, Receiver }
import ../desk { Timed }
import ./helpers { play, quiet }

const reset = 0
const lamp_off = 1

// Slot 1 is the control channel, and slot 2 is a level.
fn powered_up(level: Int = 2) -> Receiver {
  commands = [Command { low: 200, high: 209, hold: 3s }, Command { low: 210, high: 210, hold: 1s }]
  Receiver.new(
    Fixture { levels: [Level { coarse: level }], control: Control { channel: 1, commands } },
    1,
  )
}

fn ready() -> Receiver {
  var receiver = powered_up()
  _ = send(edit receiver, 0, 2)
  receiver
}

// A frame, and then enough quiet to make up 100 ms.
fn beat(value: u8) -> List<Timed> { desk.frame([value, 0]) + quiet(100ms - 535us) }

fn fired(edit receiver: Receiver, events: [Timed]) -> List<Size> {
  play(edit receiver, events).filter_map(report => report.command)
}

fn send(edit receiver: Receiver, value: u8, frames: Size) -> List<Size> {
  fired(edit receiver, List.filled(frames, value).flat_map(beat))
}

test "a reset fires at exactly its hold time, and only once" {
  var receiver = ready()
  value: u8 = each(200, 209)
  expect send(edit receiver, value, 30) == []
  expect send(edit receiver, value, 1) == [reset]
  expect send(edit receiver, value, 200) == []
}

test "a microsecond short isn't enough, and time alone fires nothing" {
  var receiver = ready()
  _ = send(edit receiver, 200, 29)
  almost = desk.frame([200, 0]) + quiet(100ms - 536us) + desk.frame([200, 0])
  expect fired(edit receiver, almost + quiet(200ms) + quiet(1h)) == []
}

test "values just outside a range do nothing" {
  var receiver = ready()
  expect send(edit receiver, each(199, 211), 100) == []
}

test "one frame of another value restarts the hold, and two allow another reset" {
  var receiver = ready()
  (held, away) = each((30, 1), (31, 2))
  _ = send(edit receiver, 200, held)
  expect send(edit receiver, each(0, 210), away) == []
  expect send(edit receiver, 200, 30) == []
  expect send(edit receiver, 200, 1) == [reset]
}

test "a value may wander within its range" {
  var receiver = ready()
  _ = send(edit receiver, 200, 30)
  expect send(edit receiver, 205, 1) == [reset]
}

test "time spent on one command doesn't count toward the next" {
  var receiver = ready()
  _ = send(edit receiver, 200, 30)
  expect send(edit receiver, 210, 10) == []
  expect send(edit receiver, 210, 1) == [lamp_off]
}

test "signal loss restarts a hold, but doesn't allow a second reset" {
  var receiver = ready()
  _ = send(edit receiver, 200, 30)
  expect fired(edit receiver, quiet(each(150_001us, 1h))) == []
  expect send(edit receiver, 200, 30) == []
  expect send(edit receiver, 200, 1) == [reset]
  _ = fired(edit receiver, quiet(1h))
  expect send(edit receiver, 200, 100) == []
}

test "a reset that's still held when the firmware restarts doesn't fire again" {
  var receiver = powered_up()
  expect send(edit receiver, 200, 100) == []
  _ = send(edit receiver, 0, 2)
  expect send(edit receiver, 200, 31) == [reset]
}

test "a spoiled frame neither fires, lets go of nor repeats a command" {
  var receiver = ready(), spoiled = beat(each(0, 200))
  spoiled[3].event = :error
  _ = send(edit receiver, 200, 30)
  expect fired(edit receiver, spoiled) == []
  expect send(edit receiver, 200, 1) == [reset]
  _ = fired(edit receiver, spoiled + spoiled)
  expect send(edit receiver, 200, 100) == []
}

test "a reset that's let go in a short frame has to be held for the full time again" {
  var receiver = ready()
  _ = send(edit receiver, 200, 30)
  expect fired(edit receiver, desk.frame([each(0, 199, 210)])) == []
  expect send(edit receiver, 200, 30) == []
  expect send(edit receiver, 200, 1) == [reset]
}

test "a short frame leaves a hold alone, unless it has another value on the control channel" {
  var receiver = ready(), spoiled = desk.frame([0, 0])
  spoiled[3].event = :error
  _ = send(edit receiver, 200, 30)
  short = each(desk.frame([209]), desk.frame([]), desk.frame([0], 0x17))
  expect fired(edit receiver, spoiled + short) == []
  expect send(edit receiver, 200, 1) == [reset]
}

test "short frames don't allow a reset after power-up, or a second one" {
  var receiver = each(powered_up(), ready())
  _ = send(edit receiver, 200, 31)
  _ = fired(edit receiver, desk.frame([0]) + desk.frame([0]))
  expect send(edit receiver, 200, 100) == []
}

test "a hold goes by the sound frames, whatever the spoiled ones between them carried" {
  control = Control { channel: 1, commands: [Command { low: 200, high: 209, hold: 3s }] }
  var receiver = Receiver.new(Fixture { levels: [Level { coarse: 2, fine: 3 }], control }, 1)
  _ = fired(edit receiver, desk.frame([0, 0, 0]) + desk.frame([0, 0, 0]))

  // A frame comes every 25 ms. All but the first of each round have 0, and an error at channel 3.
  rest = quiet(25ms - 585us)
  var spoiled = desk.frame([0, 0, 0]) + rest
  spoiled[4].event = :error

  // With 11 frames in a round, the signal is lost between the sound ones.
  (frames, firing_round) = each((8, some(15)), (10, some(12)), (11, none))
  var round = desk.frame([200, 0, 0]) + rest
  for _ in 1..frames { round.extend(spoiled) }
  for at in 0..40 {
    expect fired(edit receiver, round) == if at == firing_round { [reset] } else { [] }
  }
}

test "a slow last frame doesn't make a reset early" {
  var receiver = powered_up(512), slots = List.filled(512, u8(0))
  _ = fired(edit receiver, desk.frame(slots) + desk.frame(slots))
  slots[0] = 200
  for _ in 0..30 {
    _ = fired(edit receiver, desk.frame(slots) + quiet(99_900us - 26_035us))
  }

  // Its control byte comes 2.997 s after the first, though it ends over 3 s after the first did.
  var slow = desk.frame(slots)
  for edit timed in slow[3..] { timed.elapsed = 70us }
  expect fired(edit receiver, slow) == []
  expect fired(edit receiver, desk.frame(slots)) == [reset]
}
