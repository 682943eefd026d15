// The arithmetic of a fade, and its clock.
//
// Nothing moves a level as time passes. Its value is worked out from the clock when it's read, so
// an event costs the same however many levels are fading.

must not panic

import ./line { Span }

pub const longest_fade = 10m

pub type FadeTime = Duration where 0s <= it <= longest_fade

// Times fades that all began at the same moment.
pub type FadeClock {
  pub readonly longest: Span,
  pub readonly age: Span,  // The time since they began. It stops when the longest is over.
}
  claim @age <= @longest

// It isn't running until it's started.
pub fn FadeClock.new(longest: Span) -> FadeClock { FadeClock { longest, age: longest } }

pub fn FadeClock.start(edit self) { @age = 0s }

pub fn FadeClock.is_running(self) -> Bool { @age < @longest }

// Returns true if a running fade reached another whole millisecond.
pub fn FadeClock.pass(edit self, elapsed: Span) -> Bool {
  if not @is_running() { return false }
  before = @age
  @age = min(@age + elapsed, @longest)
  @age.ms() > before.ms()
}

// Where a fade of this length has got to, at this age.
pub fn faded(start: u16, target: u16, length: FadeTime, age: Span) -> u16 {
  if age.ms() >= length.ms() { return target }

  // Division rounds toward 0, so the distance moved is rounded down in either direction.
  u16(Int(start) + (Int(target) - Int(start)) * age.ms() / length.ms())
}
