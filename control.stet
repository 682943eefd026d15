// Times the control channel's byte as it passes, and counts it only once its frame proves sound.
//
// A hold runs from byte to byte. Timing it between the ends of frames would let a command fire
// early, when the last frame is slower than the first.

must not panic

import ./hold { Command, Hold, Reading }
import ./line { Slot, Span }
import ./watchdog { signal_timeout }

// The silence, here, is the time since the latest sound frame. A frame that a change of address
// overtakes can restart it too, but no hold is under way then.
pub type ControlChannel {
  pub readonly slot: Slot,
  pub readonly hold: Hold,
  pub readonly value: u8 = 0,        // The byte in the frame that's passing.
  pub readonly heard_at: Span = 0s,  // The silence when that byte arrived.
  // How long before the end of the latest sound frame its byte arrived.
  pub readonly lead: Span = 0s,
}

pub fn ControlChannel.new(slot: Slot, take commands: List<Command>) -> ControlChannel {
  ControlChannel { slot, hold: Hold.new(commands) }
}

// What the old slot carried says nothing of the new one, which may have another light's level, or a
// reset that has already fired.
pub fn ControlChannel.move_to(edit self, slot: Slot) {
  @slot = slot
  @heard_at = 0s
  @hold.forget()
}

pub fn ControlChannel.offer(edit self, slot: Slot, value: u8, silence: Span) {
  if slot != @slot { return }
  @value = value
  @heard_at = silence
}

// Call this when a short frame ends. It can show that the desk let go during a hold, but it never
// brings a command closer to firing.
pub fn ControlChannel.end_early(edit self, slots_heard: Size) {
  // Otherwise the value is from an earlier frame, which may have had a line error.
  if slots_heard >= @slot { @hold.cancel_unless_covered(@value) }
}

// Call this when a frame is applied. Returns the index of the command that fires, if one does.
pub fn ControlChannel.confirm(edit self, silence: Span) -> Size? {
  require silence >= @heard_at

  reading = Reading {
    value: @value,
    interval: @lead + @heard_at,
    follows_loss: silence > signal_timeout,
  }

  @lead = silence - @heard_at
  @heard_at = 0s
  @hold.observe(reading)
}
