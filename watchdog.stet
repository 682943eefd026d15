// Notices when sound level frames stop coming.

must not panic

import ./line { Span }

// A desk repeats its levels at least this often. It's enough for about nine full frames.
pub const signal_timeout = 250ms

pub type Signal =
  | waiting  // There hasn't been a sound frame yet, so the levels are at home.
  | present
  | lost  // The last levels are kept, in case the signal comes back soon.
  | gone  // The fixture's loss_delay has run out too, and the levels go home.

pub type Watchdog {
  pub readonly loss_delay: Span,
  pub readonly signal: Signal = :waiting,
  pub readonly silence: Span = 0s,  // The time since the latest frame that counted.
}
  claim match @signal {
    :waiting => true
    :present => @silence <= 250ms
    :lost => 0s < @silence - 250ms <= @loss_delay
    :gone => @silence - 250ms > @loss_delay
  }

pub fn Watchdog.new(loss_delay: Span) -> Watchdog { Watchdog { loss_delay } }

// Returns how much of this time the signal was gone for.
pub fn Watchdog.pass(edit self, elapsed: Span) -> Span {
  before = @silence
  @silence += elapsed
  if @silence <= signal_timeout or @signal == :waiting { return 0s }
  if @silence - signal_timeout <= @loss_delay {
    @signal = :lost
    return 0s
  }

  @signal = :gone
  elapsed - max(signal_timeout + @loss_delay - before, 0s)
}

// Call this when a sound frame is applied.
pub fn Watchdog.feed(edit self) {
  @signal = :present
  @silence = 0s
}

// Call this when a frame that a change of address overtook has passed with no fault. It brings no
// levels, so it can't take the light back from home.
pub fn Watchdog.count_overtaken_frame(edit self) {
  if @signal is :present | :lost { @feed() }
}
