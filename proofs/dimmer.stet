// Terms that let the claims in dimmer.stet and the laws in laws/ describe a receiver's private
// state. None of this is compiled. Times that are Ints are in microseconds.

part of dimmer

// Whether its positions in the capture are those of its level's own slots.
spec fn Source.is_placed(self, slots: [Int], address: Int) -> Bool {
  @coarse < slots.size
    and slots[@coarse] == address + @level.coarse - 1
    and match (@fine, @level.fine) {
      (some(at), some(fine)) => at < slots.size and slots[at] == address + fine - 1
      (none, none) => true
      else => false
    }
}

internal spec fn Receiver.is_for(self, fixture: Fixture) -> Bool {
  @watchdog.loss_delay == fixture.loss_delay
    and @sources.size == fixture.levels.size
    and every i, level in fixture.levels { @sources[i].level == level }
}

// Whether this channel's byte is captured.
internal spec fn Receiver.watches(self, channel: Int) -> Bool {
  any i in 0..@capture.slots.size { @capture.slots[i] - @address + 1 == channel }
}

internal spec fn Receiver.has_map_of(self, fixture: Fixture) -> Bool {
  every channel in 1..=512 { @watches(channel) == fixture.has_channel(channel) }
}

internal spec fn Receiver.first_slot(self) -> Int { @capture.slots[0] }

internal spec fn Receiver.last_slot(self) -> Int { @line.last_slot }

internal spec fn Receiver.owes_verdict(self) -> Bool { @line.owes_verdict() }

internal spec fn Receiver.is_in_overtaken_frame(self) -> Bool { @line.is_in_overtaken_frame() }

internal spec fn Receiver.is_in_step_with(self, bytes: [u8], quiet: Duration) -> Bool {
  @line.is_in_step_with(bytes, quiet)
}

// Whether the receiver has numbered and staged these bytes, if their frame has no verdict yet.
internal spec fn Receiver.is_following(self, bytes: [u8], quiet: Duration) -> Bool {
  if @line.owes_verdict() {
    @line.is_in_step_with(bytes, quiet) and @capture.has_staged(bytes)
  }
}

// Whether the levels, or their targets, are from this frame at the present address.
internal spec fn Receiver.has_read(self, bytes: [u8]) -> Bool { @capture.shows(bytes) }

internal spec fn Receiver.silence(self) -> Duration { @watchdog.silence }

// Whether all that the levels are worked out from is the same.
internal spec fn Receiver.lights_like(self, other: Receiver) -> Bool {
  identical(@sources, other.sources)
    and @capture.live == other.capture.live
    and identical(@watchdog, other.watchdog)
    and identical(@back_clock, other.back_clock)
    and identical(@home_clock, other.home_clock)
}

// Whether any calls from now on would do the same to both receivers' levels and signals.
internal spec fn Receiver.acts_like(self, other: Receiver) -> Bool {
  @address == other.address
    and @lights_like(other)
    and @line.acts_like(other.line)
    and identical(@capture, other.capture)
}

// Whether a level's latest fade began this long ago, from this value.
internal spec fn Receiver.has_faded(self, index: Size, start: Int, age: Int) -> Bool {
  source = @sources.get(index) else return false
  match @signal() {
    :waiting => not @back_clock.is_running()
    :present | :lost => start == source.start
      and @back_clock.age.micros() == min(age, @back_clock.longest.micros())
      and @home_clock.age == 0s
    :gone => start
        == faded(source.start, @sent_level(index), source.level.fade_back, @back_clock.age)
      and @home_clock.age.micros() == min(age, @home_clock.longest.micros())
  }
}

internal spec fn Receiver.has_control(self, slot: Int, commands: [Command]) -> Bool {
  @control is some(channel)
    and channel.slot == slot
    and 1 <= slot <= @line.last_slot
    and channel.hold.commands == commands
    and hold.are_apart(commands)
}

internal spec fn Receiver.command_count(self) -> Int {
  if @control is some(channel) { channel.hold.commands.size } else { 0 }
}

// Whether the latest sound frame's control byte came this long before that frame was applied.
internal spec fn Receiver.control_byte_led_by(self, time: Int) -> Bool {
  @control is some(channel) and channel.lead.micros() == time
}

// Whether the frame that's passing had this control byte, which came after this much silence.
internal spec fn Receiver.has_pending_control_byte(self, value: u8, silence: Int) -> Bool {
  @control is some(channel) and channel.value == value and channel.heard_at.micros() == silence
}

// Whether the command at this index has got just this far toward firing.
internal spec fn Receiver.has_progress(self, index: Int, progress: hold.Progress) -> Bool {
  @control is some(channel) and channel.hold.has_progress(index, progress)
}
