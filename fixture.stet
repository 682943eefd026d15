// A fixture's channel map, and the checks that it fits in a frame.

must not panic

import ./hold { Command }
import ./line { Slot, Span, slot_count }

// Channels are numbered as in a fixture's manual, so channel 1 is the slot at its address.
pub type Channel = Int where 1 <= it <= slot_count

// One thing that the desk sets, such as intensity or pan. It runs from 0 to 255, or to 65,535 if it
// has a fine channel, which may be anywhere in the map.
pub data Level {
  coarse: Channel,
  fine: Channel? = none,
  home: u16 = 0,  // The level until the first sound frame, and once the signal is gone.
  stays_on_loss: Bool = false,  // Keeps its last level instead, so that a head doesn't swing away.
}

// The channel that carries commands. Their ranges can't overlap.
pub data Control { channel: Channel, commands: List<Command> }

pub data Fixture {
  levels: List<Level>,
  control: Control? = none,
  loss_delay: Span = 2s,  // How long the last levels are kept after the signal is lost.
}

pub type BadFixture =
  | no_channels
  | bad_address(Int)
  | past_last_slot(Channel)
  | channel_used_twice(Channel)
  | home_too_high(Channel)
  | empty_command(Size)
  | commands_overlap(Size, Size)

BadFixture is Shown {
  fn text(self) -> Text {
    match self {
      :no_channels => "the fixture has no channels"
      :bad_address(address) => "address {address} isn't between 1 and {slot_count}"
      :past_last_slot(channel) => "at this address, channel {channel} is past slot {slot_count}"
      :channel_used_twice(channel) => "channel {channel} is used twice"
      :home_too_high(channel) => "channel {channel} has one byte, so its home can't be over 255"
      :empty_command(index) => "command {index}'s lowest value is above its highest"
      :commands_overlap(a, b) => "commands {a} and {b} share a value"
    }
  }
}

// Checks the map, and returns the slots that it takes up at this address, in rising order.
pub fn Fixture.slots(self, address: Int) -> List<Slot> fails BadFixture {
  first = Slot.of(address) else fail :bad_address(address)
  var slots = List<Slot>()
  for level in @levels {
    if level.fine is none and level.home > 255 { fail :home_too_high(level.coarse) }
    add_slot(edit slots, first, level.coarse)
    if level.fine is some(fine) { add_slot(edit slots, first, fine) }
  }

  if @control is some(control) {
    add_slot(edit slots, first, control.channel)
    check_commands(control.commands)
  }

  if slots.is_empty() { fail :no_channels }
  slots.sort()
  slots
}

fn add_slot(edit slots: List<Slot>, first: Slot, channel: Channel) fails BadFixture {
  slot = Slot.of(first + channel - 1) else fail :past_last_slot(channel)
  if slots.has(slot) { fail :channel_used_twice(channel) }
  slots.push(slot)
}

fn check_commands(commands: [Command]) fails BadFixture {
  for index, command in commands {
    if command.low > command.high { fail :empty_command(index) }
    for earlier, other in commands[..index] {
      if other.low <= command.high and command.low <= other.high {
        fail :commands_overlap(earlier, index)
      }
    }
  }
}
