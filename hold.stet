// Decides when a control channel's value has been held long enough to be a deliberate command.

must not panic

import ./line { Span }

// Fires when the control channel has stayed within low..=high for the whole of hold.
pub data Command { low: u8, high: u8, hold: Span }

pub fn Command.covers(self, value: u8) -> Bool { @low <= value <= @high }

// The control channel's byte in one sound frame.
pub data Reading {
  value: u8,
  interval: Span,      // The time since the previous reading.
  follows_loss: Bool,  // The signal was lost in that time, so the value could have been anything.
}

// A command is named by its index.
type State = unknown | released | holding(Size, Span) | spent(Size)

pub type Hold { pub readonly commands: List<Command>, state: State = :unknown }

pub fn Hold.new(take commands: List<Command>) -> Hold { Hold { commands } }

// Returns the index of the command that fires, if one does.
pub fn Hold.observe(edit self, reading: Reading) -> Size? {
  index = @command_for(reading.value) else {
    @state = :released
    return none
  }

  held: Span = match @state {
    // A value that's there from the start may be the very reset that restarted the firmware.
    :unknown => {
      @state = :spent(index)
      return none
    }
    :spent(same) if same == index => return none
    :holding(same, so_far) if same == index and not reading.follows_loss =>
      so_far + reading.interval
    :released | :holding(_, _) | :spent(_) => 0s
  }

  if held < @commands[index].hold {
    @state = :holding(index, held)
    return none
  }

  @state = :spent(index)
  index
}

// Gives up the hold that's under way, if this value is outside its command's range.
pub fn Hold.cancel_unless_covered(edit self, value: u8) {
  if @state is :holding(index, _) and @command_for(value) != index { @state = :released }
}

fn Hold.command_for(self, value: u8) -> Size? {
  @commands.find_where(command => command.covers(value))
}

pub spec fn are_apart(commands: [Command]) -> Bool {
  every i in 0..commands.size {
    every j in 0..i {
      commands[j].high < commands[i].low or commands[i].high < commands[j].low
    }
  }
}

// Whether the state says this of one command. held is in microseconds.
pub spec fn Hold.says(self, index: Int, is_let_go: Bool, is_held: Bool, held: Int) -> Bool {
  match @state {
    :unknown => not is_let_go and not is_held
    :holding(same, so_far) if same == index => is_let_go and is_held and so_far.micros() == held
    :spent(same) if same == index => not is_let_go
    else => is_let_go and not is_held
  }
}
