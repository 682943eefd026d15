// Decides when a control channel's value has been held long enough to be a deliberate command.

must not panic

import ./line { Span }

// Fires when the control channel has stayed within low..=high for the whole of hold.
pub data Command { low: u8, high: u8, hold: Span }

pub fn Command.covers(self, value: u8) -> Bool { @low <= value <= @high }

// The control channel's byte in one sound frame.
pub data Reading {
  value: u8,
  interval: Span,      // The time since the previous reading.
  follows_loss: Bool,  // The signal was lost in that time, so the value could have been anything.
}

// Where a sound frame left things. A command is named by its index.
type State =
  | unknown  // Stands in for the frames before power-up.
  | idle     // The frame had no command's value, or a short one has since ended its hold.
  | holding(Size, Span)
  | spent(Size)  // The frame had this command's value, and it fired or hadn't been let go.

// A value that's there from the start may be the very reset that restarted the firmware.
fn State.bars(self, index: Size) -> Bool { self == :unknown or self == :spent(index) }

// One frame can't tell noise from an operator, so it takes two in a row to let go of a command. A
// command has been let go just when neither of the last two sound frames bars it.
pub type Hold {
  pub readonly commands: List<Command>,
  state: State = :unknown,
  earlier: State = :unknown,  // The state before the latest sound frame.
}

pub fn Hold.new(take commands: List<Command>) -> Hold { Hold { commands } }

// Returns the index of the command that fires, if one does.
pub fn Hold.observe(edit self, reading: Reading) -> Size? {
  earlier = replace(edit @earlier, @state)
  index = @command_for(reading.value) else {
    @state = :idle
    return none
  }

  if @state.bars(index) or earlier.bars(index) {
    @state = :spent(index)
    return none
  }

  held: Span = match @state {
    :holding(same, so_far) if same == index and not reading.follows_loss =>
      so_far + reading.interval
    else => 0s
  }

  if held < @commands[index].hold {
    @state = :holding(index, held)
    return none
  }

  @state = :spent(index)
  index
}

// Gives up the hold that's under way, if this value is outside its command's range.
pub fn Hold.cancel_unless_covered(edit self, value: u8) {
  if @state is :holding(index, _) and @command_for(value) != index { @state = :idle }
}

// Starts again as at power-up, with no hold under way and no command let go.
pub fn Hold.forget(edit self) {
  @state = :unknown
  @earlier = :unknown
}

fn Hold.command_for(self, value: u8) -> Size? {
  @commands.find_where(command => command.covers(value))
}

pub spec fn are_apart(commands: [Command]) -> Bool {
  every i in 0..commands.size {
    every j in 0..i {
      commands[j].high < commands[i].low or commands[i].high < commands[j].low
    }
  }
}

// How far one command has got toward firing.
pub spec data Progress {
  is_let_go: Bool,
  is_away: Bool,  // The latest sound frame was outside its range.
  is_held: Bool,  // That frame was in its range, and so was each short one since.
  held_for: Int,  // In microseconds, if it's held.
}

// Whether the two states say this of the command at this index.
pub spec fn Hold.has_progress(self, index: Int, progress: Progress) -> Bool {
  Progress { is_let_go, is_away, is_held, held_for } = progress
  is_barred = @state.bars(index) or @earlier.bars(index)
  is_let_go != is_barred and (is_let_go or is_away != @state.bars(index)) and match @state {
    :holding(same, so_far) if same == index => is_let_go and is_held and so_far.micros() == held_for
    else => not (is_let_go and is_held)
  }
}
