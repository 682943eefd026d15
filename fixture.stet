// A fixture's levels and commands, and the checks that they make sense and fit in a frame.

must not panic

import ./capture { rises }
import ./fade { longest_fade }
import ./hold { Command, are_apart }
import ./line { Slot, Span, slot_count }

// Channels are numbered as in a fixture's manual, so channel 1 is the slot at its address.
pub type Channel = Int where 1 <= it <= slot_count

// One thing that the desk sets, such as intensity or pan. It runs from 0 to 255, or to 65,535 if it
// has a fine channel, which may be anywhere in the map.
pub data Level {
  coarse: Channel,
  fine: Channel? = none,
  home: u16 = 0,  // The level until the first sound frame, and once the signal is gone.
  stays_on_loss: Bool = false,  // Keeps its last level instead, so that a head doesn't swing away.
  fade_home: Span = 0s,  // How long it takes to go home, once the signal is gone.
  fade_back: Span = 0s,  // How long it takes to join the desk, after that or after power-up.
}

fn is_fade_time(time: Span) -> Bool { time <= longest_fade and time % 1ms == 0s }

// The channel that carries commands. Their ranges can't overlap.
pub data Control { channel: Channel, commands: List<Command> }

pub data Fixture {
  levels: List<Level>,
  control: Control? = none,
  loss_delay: Span = 2s,  // How long the last levels are kept after the signal is lost.
}

// A level that stays on loss doesn't fade home, whatever its time.
internal fn Level.time_to_home(self) -> Span {
  if @stays_on_loss { 0s } else { @fade_home }
}

pub type BadFixture =
  | no_channels
  | bad_address(Int)
  | past_last_slot(Channel)
  | channel_used_twice(Channel)
  | home_too_high(Channel)
  | empty_command(Size)
  | commands_overlap(Size, Size)
  | bad_fade_time(Channel)

BadFixture is Shown {
  fn text(self) -> Text {
    match self {
      :no_channels => "the fixture has no channels"
      :bad_address(address) => "address {address} isn't between 1 and {slot_count}"
      :past_last_slot(channel) => "at this address, channel {channel} is past slot {slot_count}"
      :channel_used_twice(channel) => "channel {channel} is used twice"
      :home_too_high(channel) => "channel {channel} has one byte, so its home can't be over 255"
      :empty_command(index) => "command {index}'s lowest value is above its highest"
      :commands_overlap(a, b) => "commands {a} and {b} share a value"
      :bad_fade_time(channel) =>
        "channel {channel}'s fade times have to be whole milliseconds, up to 10 minutes"
    }
  }
}

// Checks the map, and returns the slots that it takes up at this address, in rising order.
pub fn Fixture.slots(self, address: Int) -> List<Slot> fails BadFixture {
  claim succeeds == @is_valid(address)
  claim if fails fault { @has_fault(address, fault) }
  claim if succeeds {
    1 <= address <= slot_count and not result.is_empty() and rises(result)
  }

  claim if succeeds and @control is some(control) { are_apart(control.commands) }
  claim if succeeds {
    every slot in result { @has_channel(slot - address + 1) }
  }

  claim if succeeds {
    every channel in 1..=slot_count {
      if @has_channel(channel) { result.has(address + channel - 1) }
    }
  }

  first = Slot.of(address) else fail :bad_address(address)
  is_used = @check_consistency()
  var slots = List<Slot>()
  slots.reserve_exact(is_used.count(used => used))
  for channel in 1..slot_count + 1 {
    // Each new slot is above those so far, which keeps the list in order.
    invariant rises(slots)

    // The slots so far belong to used channels below this one.
    invariant every slot in slots {
      first <= slot < first + channel - 1 and is_used[slot - first + 1]
    }

    if is_used[channel] {
      slots.push(Slot.of(first + channel - 1) else fail :past_last_slot(channel))
    }
  }

  // A fixture with a level or a control channel uses some channel, so it has a slot.
  prove if @levels.size > 0 { is_used[@levels[0].coarse] }
  prove if @control is some(control) { is_used[control.channel] }
  if slots.is_empty() { fail :no_channels }
  slots
}

// Indexed by channel, so item 0 is spare.
type ChannelSet = [Bool; slot_count + 1]

// Checks the rules that don't depend on the address, and returns the channels that are used. It
// finishes with each level before the next, so a refusal is about the first one that's at fault.
fn Fixture.check_consistency(self) -> ChannelSet fails BadFixture {
  claim succeeds == @is_consistent()
  claim if fails fault { @has_fault_at_any_address(fault) }
  claim if succeeds {
    every channel in 1..=slot_count { result[channel] == @has_channel(channel) }
  }

  var is_used: ChannelSet = [false; slot_count + 1]
  for at, level in @levels {
    invariant every channel in 1..=slot_count {
      uses(@levels[..at], channel) == if is_used[channel] { 1 } else { 0 }
    }

    prove @uses(level.coarse) >= uses(@levels[..at + 1], level.coarse)
    prove if level.fine is some(fine) { @uses(fine) >= uses(@levels[..at + 1], fine) }
    check_level(level)
    check_and_mark_channel(edit is_used, level.coarse)
    if level.fine is some(fine) { check_and_mark_channel(edit is_used, fine) }
  }

  if @control is some(control) {
    prove @uses(control.channel) == if is_used[control.channel] { 2 } else { 1 }
    check_and_mark_channel(edit is_used, control.channel)
    check_commands(control.commands)
  }

  is_used
}

fn check_level(level: Level) fails BadFixture {
  if level.fine is none and level.home > 255 { fail :home_too_high(level.coarse) }
  if not (is_fade_time(level.fade_home) and is_fade_time(level.fade_back)) {
    fail :bad_fade_time(level.coarse)
  }
}

fn check_and_mark_channel(edit is_used: ChannelSet, channel: Channel) fails BadFixture {
  if is_used[channel] { fail :channel_used_twice(channel) }
  is_used[channel] = true
}

fn check_commands(commands: [Command]) fails BadFixture {
  claim succeeds == are_usable(commands)
  claim if fails fault { is_fault_in_commands(commands, fault) }

  for index, command in commands {
    if command.low > command.high { fail :empty_command(index) }
    for earlier, other in commands[..index] {
      if other.low <= command.high and command.low <= other.high {
        fail :commands_overlap(earlier, index)
      }
    }
  }
}

pub spec fn Fixture.has_channel(self, channel: Int) -> Bool {
  (any at in 0..@levels.size { @levels[at].has_channel(channel) })
    or (@control is some(control) and control.channel == channel)
}

internal spec fn Level.has_no_fades(self) -> Bool { @fade_home == 0s and @fade_back == 0s }

spec fn Level.has_channel(self, channel: Int) -> Bool {
  @coarse == channel or (@fine is some(fine) and fine == channel)
}

// The README's rules for a fixture. The 512 is written out, and not taken from the code.
pub spec fn Fixture.is_valid(self, address: Int) -> Bool {
  1 <= address <= 512
    and (@levels.size > 0 or @control is not none)
    and @is_consistent()
    and every channel in 1..=512 {
      if @has_channel(channel) { address + channel - 1 <= 512 }
    }
}

// The rules that don't depend on the address.
spec fn Fixture.is_consistent(self) -> Bool {
  (every channel in 1..=512 { @uses(channel) <= 1 })
    and (every level in @levels { level.fine is not none or level.home <= 255 })
    and (every level in @levels { level.has_usable_fades() })
    and if @control is some(control) { are_usable(control.commands) }
}

spec fn Level.has_usable_fades(self) -> Bool {
  @fade_home.micros() % 1000 == 0
    and @fade_back.micros() % 1000 == 0
    and max(@fade_home, @fade_back) <= 600s
}

spec fn are_usable(commands: [Command]) -> Bool {
  are_apart(commands) and every command in commands { command.low <= command.high }
}

spec fn Fixture.uses(self, channel: Int) -> Int {
  uses(@levels, channel)
    + if @control is some(control) and control.channel == channel { 1 } else { 0 }
}

spec fn uses(levels: [Level], channel: Int) -> Int {
  levels.count(level => level.coarse == channel)
    + levels.count(level => level.fine is some(fine) and fine == channel)
}

// Whether this reason for a refusal is true. Of the channels past the last slot, it names the
// lowest.
pub spec fn Fixture.has_fault(self, address: Int, fault: BadFixture) -> Bool {
  match fault {
    :no_channels => @levels.size == 0 and @control is none
    :bad_address(given) => given == address and not (1 <= address <= 512)
    :past_last_slot(channel) => 1 <= address <= 512
      and @has_channel(channel)
      and address + channel - 1 > 512
      and every lower in 1..channel {
        if @has_channel(lower) { address + lower - 1 <= 512 }
      }
    else => @has_fault_at_any_address(fault)
  }
}

// The part of has_fault that's about the rules in is_consistent.
spec fn Fixture.has_fault_at_any_address(self, fault: BadFixture) -> Bool {
  match fault {
    :channel_used_twice(channel) => @uses(channel) > 1
    :home_too_high(channel) => any level in @levels {
      level.coarse == channel and level.fine is none and level.home > 255
    }
    :bad_fade_time(channel) => any level in @levels {
      level.coarse == channel and not level.has_usable_fades()
    }
    else => @control is some(control) and is_fault_in_commands(control.commands, fault)
  }
}

spec fn is_fault_in_commands(commands: [Command], fault: BadFixture) -> Bool {
  match fault {
    :empty_command(at) => at < commands.size and commands[at].low > commands[at].high
    :commands_overlap(a, b) => a < b < commands.size
      and max(commands[a].low, commands[b].low) <= min(commands[a].high, commands[b].high)
    else => false
  }
}
