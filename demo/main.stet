// A moving light at address 101 listens to a simulated desk, through a short and troubled show.
import dimmer { Command, Control, Event, Fixture, Level, Receiver }
import ../desk { Timed }

// These name the items of the fixture's two lists, in order.
type Attribute = intensity | pan
type Action = reset | lamp_off

fn spot() -> Fixture {
  Fixture {
    levels: [
      Level { coarse: 1, fade_home: 500ms, fade_back: 200ms },
      Level { coarse: 2, fine: 3, home: 0x8000, stays_on_loss: true },
    ],
    control: Control {
      channel: 4,
      commands: [
        Command { low: 200, high: 209, hold: 3s },
        Command { low: 230, high: 239, hold: 5s },
      ],
    },
  }
}

type Light {
  receiver: Receiver,
  now: Duration = 0s,
  outputs: Text = "",
  printed: Text = "",  // The outputs, when they were last printed.
  printed_at: Duration = 0s,
}

fn Light.new() -> Light {
  var light = Light { receiver: Receiver.new(spot(), 101) }
  light.drive_outputs()  // No report announces the home levels, and there may never be a desk.
  light
}

// Firmware would call this from its UART and timer handlers.
fn Light.handle(edit self, event: Event, elapsed: dimmer.Span) {
  @now += elapsed
  report = @receiver.receive(event, elapsed)
  if report.frame is some(:skipped(reason)) { @say("frame skipped: {reason}") }
  if report.signal_went { @say("signal gone") }  // The same call may have brought it back.
  if report.signal is some(signal) and signal != :gone { @say("signal {signal}") }
  if report.command is some(index) { @say("command: {Action.all[index]}") }
  if report.has_new_levels() { @drive_outputs() }
}

fn Light.drive_outputs(edit self) {
  @outputs = Attribute.all.map(each => "{each} {@receiver.level(Int(each))}").join(", ")

  // A fade has a step every millisecond, which is too many to print.
  is_too_soon = @receiver.is_fading() and @now - @printed_at < 50ms
  if @outputs == @printed or is_too_soon { return }
  @say(@outputs)
  @printed = @outputs
  @printed_at = @now
}

fn Light.say(self, what: Str) {
  Console.print("  {@now.float_seconds().to_fixed(3)} s  {what}")
}

fn Light.watch(edit self, scene: Str, events: [Timed], repeats: Size = 1) {
  Console.print(scene)
  for _ in 0..repeats {
    for timed in events { @handle(timed.event, timed.elapsed) }
  }
}

// All 512 slots, with other lights' levels around this one's.
fn look(intensity: u8, pan: u16, control: u8 = 0) -> List<u8> {
  var slots = List.filled(512, u8(77))
  slots[100] = intensity
  slots.store_be16(101, pan)
  slots[103] = control
  slots
}

fn main() {
  var light = Light.new()
  light.watch("The desk comes up.", desk.frame(look(255, 0x12ff)), 10)

  var noisy = desk.frame(look(255, 0x1300))
  noisy[104].event = :error
  light.watch("Pan moves one step, but noise hits its fine byte.", noisy)
  light.watch("The next frame is sound.", desk.frame(look(255, 0x1300)))
  light.watch("A frame of another type goes by.", desk.frame(look(0, 0), 23))

  light.watch("A fader brushes past reset.", desk.frame(look(255, 0x1300, 205)), 20)
  light.watch("It's let go.", desk.frame(look(255, 0x1300)))
  light.watch("Reset is held for ten seconds.", desk.frame(look(255, 0x1300, 205)), 384)

  light.watch("Someone trips over the cable.", [Timed { event: :tick, elapsed: 10ms }], 300)
  light.watch(
    "It's plugged back in, with reset still held.",
    desk.frame(look(128, 0x1300, 205)),
    200,
  )
}
