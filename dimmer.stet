// A receiver for break-delimited lighting frames. It picks out one fixture's channels as they pass,
// and applies them all at once when the last has arrived in a sound frame.

pub module

must not panic

part proofs/dimmer  // The terms that the claims below use.

import ./capture { Capture }
import ./control { ControlChannel }
import ./fade { FadeClock, faded, longest_fade }
import ./fixture as map
import ./hold
import ./line { Line }
import ./watchdog { Watchdog }

pub type Event = line.Event
pub type Reason = line.Reason
pub type Slot = line.Slot
pub type Span = line.Span
pub type Fixture = map.Fixture
pub type Level = map.Level
pub type Channel = map.Channel
pub type Control = map.Control
pub type Command = hold.Command
pub type BadFixture = map.BadFixture
pub type Signal = watchdog.Signal

pub type Verdict = applied | skipped(Reason)

// What one event, or a change of address, led to.
pub data Report {
  frame: Verdict? = none,  // Each frame gets one verdict, by the next break at the latest.
  signal: Signal? = none,  // The signal's new state, if it changed.
  command: Size? = none,  // The index of the command that fired, in the control channel's list.
  has_fade_step: Bool = false,  // A running fade reached another whole millisecond.
  signal_went: Bool = false,  // The signal became :gone, even if this call also brought it back.
}

// Whether it's time to read the levels again. They never change otherwise.
pub fn Report.has_new_levels(self) -> Bool {
  @frame == :applied or @signal == :gone or @has_fade_step
}

// A level, the positions of its bytes in the capture, and where its latest fade back started.
type Source { level: Level, coarse: u16, fine: u16?, start: u16 = 0 }

// One fixture's end of the cable. Give each event to `receive`, and read the light from `level`.
pub type Receiver {
  line: Line,                // Times each frame, and numbers its slots.
  capture: Capture,          // Keeps the bytes of the fixture's own slots.
  watchdog: Watchdog,        // Notices when the frames stop.
  control: ControlChannel?,  // Decides when a command fires.
  sources: List<Source>,     // One for each level, in the fixture's order.
  back_clock: FadeClock,     // This stands still while the signal is gone.
  home_clock: FadeClock,     // This only counts while the signal is gone.
  pub readonly address: Slot,
}
  // Each level reads its own slots, at the present address.
  claim every source in @sources { source.is_placed(@capture.slots, @address) }

  // No fade is too long for the arithmetic in `faded`.
  claim every source in @sources {
    max(source.level.fade_home, source.level.fade_back) <= longest_fade
  }

  // The levels share the two clocks, so neither stops before any level's fade is over.
  claim every source in @sources {
    source.level.fade_back <= @back_clock.longest
      and source.level.time_to_home() <= @home_clock.longest
  }

  // The line follows a frame just as far as the last slot that's captured.
  claim @line.last_slot == @capture.slots[@capture.slots.size - 1]

  // A control byte is timed by the silence, so `confirm` needs that not to have restarted since. An
  // overtaken frame restarts it with no `confirm`, which is safe because the change of address has
  // cleared heard_at, and none of that frame's later bytes is read.
  claim if @control is some(channel) {
    channel.heard_at <= if @line.is_in_overtaken_frame() { 0s } else { @watchdog.silence }
  }

  // No slot comes before the address, so no new address can move one below slot 1.
  claim @address <= @capture.slots[0]

  // The control slot is captured too, so a frame isn't applied until its control byte has passed.
  claim if @control is some(channel) {
    any i in 0..@capture.slots.size { @capture.slots[i] == channel.slot }
  }

// The address is the slot of the fixture's channel 1.
pub fn Receiver.new(fixture: Fixture, address: Int) -> Receiver fails BadFixture {
  // Every valid fixture is accepted, and a refusal names something that's really wrong.
  claim succeeds == fixture.is_valid(address)
  claim if fails fault { fixture.has_fault(address, fault) }

  claim if succeeds {
    result.address == address
      and result.is_for(fixture)
      and result.has_map_of(fixture)
      and not result.owes_verdict()
  }

  claim if succeeds {
    result.signal() == :waiting
      and not result.is_fading()
      and result.watchdog.loss_delay == fixture.loss_delay
      and result.level_count() == fixture.levels.size
      and every i, level in fixture.levels { result.level(i) == level.home }
  }

  slots = fixture.slots(address)
  var sources = List<Source>()
  sources.reserve_exact(fixture.levels.size)
  for at, level in fixture.levels {
    invariant sources.size == at
    invariant every i, source in sources {
      source.level == fixture.levels[i] and source.is_placed(slots, address)
    }

    prove fixture.has_channel(level.coarse)
      and if level.fine is some(fine) { fixture.has_channel(fine) }
    sources.push(Source {
      level,
      coarse: position(slots, address + level.coarse - 1),
      fine: if level.fine is some(fine) { position(slots, address + fine - 1) } else { none },
    })
  }

  var control_channel: ControlChannel? = none
  if fixture.control is some(given) {
    prove fixture.has_channel(given.channel)
    control_channel = ControlChannel.new(address + given.channel - 1, given.commands)
  }

  Receiver {
    line: Line.new(slots[slots.size - 1]),
    capture: Capture.new(slots),
    watchdog: Watchdog.new(fixture.loss_delay),
    control: control_channel,
    sources,
    back_clock: FadeClock.new(longest(fixture.levels, level => level.fade_back)),
    home_clock: FadeClock.new(longest(fixture.levels, level => level.time_to_home())),
    address,
  }
}

fn longest(levels: [Level], time: pure fn(Level) -> Span) -> Span {
  claim every level in levels { time(level) <= result }
  claim result == 0s or any level in levels { time(level) == result }

  var most: Span = 0s
  for level in levels { most = max(most, time(level)) }
  most
}

fn position(slots: [Slot], slot: Int) -> u16 {
  proved require slots.size <= line.slot_count and slots.any(each => each == slot)
  claim result < slots.size and slots[result] == slot

  u16(slots.find_where(each => each == slot) else never)
}

// Takes the next event on the line, and the time since the previous one. Only this moves
// the receiver's clock, so send ticks while the line is quiet.
pub fn Receiver.receive(edit self, event: Event, elapsed: Span) -> Report {
  claim never allocates
  claim terminates

  // Until a frame is applied, no target changes. Nor does a level with no fade times, except that
  // it goes home when the signal is gone.
  claim if result.frame != :applied {
    result.command is none and every i, source in @sources {
      goes_home = result.signal == :gone and not source.level.stays_on_loss
      @sent_level(i) == (old self).sent_level(i)
        and if source.level.has_no_fades() {
          @level(i) == if goes_home { source.level.home } else { (old self).level(i) }
        }
    }
  }

  // A caller that only reads the levels when it's told to never misses a change.
  claim if not result.has_new_levels() {
    every i in 0..@level_count() { @level(i) == (old self).level(i) }
  }

  // The caller can always look a command up.
  claim if result.command is some(index) {
    @control is some(channel) and index < channel.hold.commands.size
  }

  // With the watchdog's own claim, these say when the signal is lost and gone. `call_and_keep_up`
  // in laws/line_model.stet says just when an overtaken frame ends the silence.
  claim @watchdog.loss_delay == old @watchdog.loss_delay
  claim @watchdog.silence
      == if result.frame == :applied { 0s } else { old @watchdog.silence + elapsed }
    or ((old self).is_in_overtaken_frame() and @watchdog.silence == 0s)
  claim (@signal() == :waiting) == ((old self).signal() == :waiting and result.frame != :applied)
  claim result.signal == if @signal() == (old self).signal() { none } else { some(@signal()) }

  // The caller is told in the call whose time runs past the limit, whatever its event then does.
  claim result.signal_went
    == ((old self).signal() is :present | :lost
      and old @watchdog.silence + elapsed - 250ms > @watchdog.loss_delay)

  var report = Report {}
  signal_before = @signal()
  report.has_fade_step = @pass(elapsed)
  report.signal_went = @signal() == :gone and signal_before != :gone
  match @line.hear(event, elapsed) {
    :nothing => {}
    :skipped(reason) => report.frame = :skipped(reason)
    :ended_early(slots_heard) => {
      if edit @control is some(channel) { channel.end_early(slots_heard) }
      report.frame = :skipped(:too_short)
    }
    :overtaken_frame_passed => @watchdog.count_overtaken_frame()
    :slot(slot, value) => {
      if edit @control is some(channel) { channel.offer(slot, value, @watchdog.silence) }
      is_last_channel = @capture.offer(slot, value)
      if is_last_channel {
        report.command = @apply_frame()
        report.frame = :applied
      }
    }
  }

  if @signal() != signal_before { report.signal = @signal() }
  report
}

// Takes all the levels at once from the sound frame that has just been captured. Returns the index
// of the command that it fires, if any. It's inline so that the proofs in laws/ see which fields it
// leaves alone.
inline fn Receiver.apply_frame(edit self) -> Size? {
  if @signal() is :waiting | :gone { @start_fading_back() }
  @capture.go_live()

  // `confirm` times the hold by the silence, so it has to come before `feed` sets that to 0s.
  command = if edit @control is some(channel) { channel.confirm(@watchdog.silence) } else { none }
  @watchdog.feed()
  command
}

// Moves the clocks on. Returns true if a running fade reached another whole millisecond.
fn Receiver.pass(edit self, elapsed: Span) -> Bool {
  time_gone = @watchdog.pass(elapsed)
  if time_gone == 0s { return @back_clock.pass(elapsed) }
  has_step_back = @back_clock.pass(elapsed - time_gone)
  @home_clock.pass(time_gone) or has_step_back
}

// This has to come before the new frame goes live, since what's showing depends on the old one.
fn Receiver.start_fading_back(edit self) {
  claim @back_clock.age == 0s and @home_clock.age == 0s
  claim @sources.size == old @sources.size
  claim every i, source in @sources {
    source == Source { ..(old @sources)[i], start: (old self).level(i) }
  }

  for index in 0..@level_count() { @sources[index].start = @level(index) }
  @back_clock.start()
  @home_clock.start()  // It waits at 0s until the signal goes.
}

pub fn Receiver.signal(self) -> Signal { @watchdog.signal }

// Whether any level's fade is still running, even one that has nowhere to go.
pub fn Receiver.is_fading(self) -> Bool {
  if @signal() == :gone { @home_clock.is_running() } else { @back_clock.is_running() }
}

pub fn Receiver.level_count(self) -> Size { @sources.size }

// Returns what the light should do now, for the level at this index of the fixture's list.
pub fn Receiver.level(self, index: Size) -> u16 {
  require index < @level_count()

  level = @sources[index].level
  if @signal() == :waiting { return level.home }

  // Once the signal is gone, this is still what the level was showing at the moment that it went.
  value = faded(@sources[index].start, @sent_level(index), level.fade_back, @back_clock.age)
  if @signal() != :gone or level.stays_on_loss { return value }
  faded(value, level.home, level.fade_home, @home_clock.age)
}

// A level's value in the latest sound frame.
internal fn Receiver.sent_level(self, index: Size) -> u16 {
  require index < @level_count()

  source = @sources[index]
  coarse = u16(@capture.live[source.coarse])
  fine = source.fine else return coarse
  coarse * 256 + u16(@capture.live[fine])
}

// Moves all the fixture's channels to a new address, between any two events. The report is empty,
// unless the change comes too late for the frame that's under way.
pub fn Receiver.set_address(edit self, address: Int) -> Report fails BadFixture {
  claim never allocates
  claim terminates

  // The light doesn't move, and the signal and the fades keep their clocks.
  claim @lights_like(old self)
  claim every i in 0..@level_count() { @level(i) == (old self).level(i) }
  claim if succeeds {
    @address == address
      and (result == Report {} or result == Report { frame: :skipped(:address_changed) })
  }

  // The map stays as it is, and has to fit. A refusal names the lowest channel that doesn't.
  claim every channel in 1..=512 { @watches(channel) == (old self).watches(channel) }
  claim succeeds == (1 <= address and old @line.last_slot + address - old @address <= 512)
  claim if fails fault {
    if 1 <= address <= 512 {
      fault is :past_last_slot(channel)
        and @watches(channel)
        and address + channel - 1 > 512
        and every lower in 1..channel {
          if @watches(lower) { address + lower - 1 <= 512 }
        }
    } else {
      fault == :bad_address(address)
    }
  }

  // A refused address, or the same one, leaves no trace.
  claim if fails or address == old @address { identical(self, old self) }
  claim if address == old @address { succeeds and result == Report {} }

  first = Slot.of(address) else fail :bad_address(address)
  if first == @address { return Report {} }
  distance = first - @address
  for slot in @capture.slots {
    if slot + distance > line.slot_count { fail :past_last_slot(slot - @address + 1) }
  }

  @address = first
  @capture.shift(distance)
  if edit @control is some(channel) { channel.move_to(channel.slot + distance) }
  overtakes = @line.move_to(@capture.slots[0], @line.last_slot + distance)
  if overtakes { Report { frame: :skipped(:address_changed) } } else { Report {} }
}
