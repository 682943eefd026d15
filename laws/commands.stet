// Laws about when a command fires.

part of proved

// Where one command stands, by the README's rules. Times are microseconds from power-up.
spec data CommandModel {
  // Two sound frames in a row have had other values, since power-up, a change of address or a
  // firing.
  is_let_go: Bool,
  is_away: Bool,    // The latest sound frame had another value.
  is_held: Bool,    // The latest sound frame had its value.
  held_since: Int,  // When that unbroken run began.
  last_frame_at: Int,
  is_due: Bool,  // The latest sound frame should fire it.
}

spec fn at_power_up() -> CommandModel {
  CommandModel {
    is_let_go: false,
    is_away: false,
    is_held: false,
    held_since: 0,
    last_frame_at: 0,
    is_due: false,
  }
}

// It's as at power-up, since the latest frame's time only counts during a hold.
spec fn CommandModel.after_move(self) -> CommandModel {
  CommandModel { ..at_power_up(), last_frame_at: @last_frame_at }
}

spec fn are_all_for(values: [u8], command: Command) -> Bool {
  every value in values { command.low <= value <= command.high }
}

// The control byte arrived at heard_at, in a sound frame that was complete at now. short_values has
// the control bytes of the short frames since the sound frame before it.
spec fn CommandModel.after_frame(
  self,
  command: Command,
  short_values: [u8],
  value: u8,
  heard_at: Int,
  now: Int,
) -> CommandModel {
  is_held = command.low <= value <= command.high
  is_unbroken = @is_held and are_all_for(short_values, command) and now - @last_frame_at <= 250_000
  held_since = if is_unbroken { @held_since } else { heard_at }
  is_due = is_held and @is_let_go and heard_at - held_since >= command.hold.micros()
  is_away = not is_held
  is_let_go = (@is_away and is_away) or (@is_let_go and not is_due)
  CommandModel { is_let_go, is_away, is_held, held_since, last_frame_at: now, is_due }
}

// In any history of up to 30,000 years, a command fires exactly when its value has been in every
// sound frame for the full time, with no signal loss and no other value in a short frame, and it
// has been let go since power-up, since the address last changed and since it last fired. What any
// other skipped frame carried counts for nothing, either way.
pub fn commands_fire_once_when_held(
  fixture: Fixture,
  given: Control,
  index: Size,
  address: Int,
  calls: [Call],
) -> ProofOnly<Bool> {
  proved require fixture.control == given and index < given.commands.size
  claim if succeeds { result }

  var receiver = Receiver.new(fixture, address)
  spec start = place_of(receiver)
  spec command = given.commands[index]
  spec var slot = address + given.channel - 1
  spec var now = 0  // A Duration stops at 1 << 60, so the law does too.
  spec var heard_at = 0
  spec var last_heard_at = 0
  spec var short_values: [u8] = []
  spec var agrees = true
  spec var model = at_power_up()

  for at, call in calls {
    invariant keeps_up(receiver, line_after(calls[..at], start))
    invariant receiver.has_control(slot, given.commands)
      and slot == receiver.address + given.channel - 1
    invariant 0 <= model.held_since <= last_heard_at <= model.last_frame_at <= now
    invariant if now < 1 << 60 {
      agrees
        and receiver.silence().micros() <= now
        and (if model.is_held {
          not receiver.is_in_overtaken_frame()
            and receiver.silence().micros() == now - model.last_frame_at
        })
        and receiver.control_byte_led_by(model.last_frame_at - last_heard_at)
        and receiver.has_progress(index, Progress {
          is_let_go: model.is_let_go,
          is_away: model.is_away,
          is_held: model.is_held and are_all_for(short_values, command),
          held_for: last_heard_at - model.held_since,
        })
    }

    invariant if receiver.owes_verdict()
        and line_after(calls[..at], start).frame.bytes.size > slot {
      model.last_frame_at <= heard_at <= now
        and if now < 1 << 60 {
          receiver.has_pending_control_byte(
            line_after(calls[..at], start).frame.bytes[slot],
            receiver.silence().micros() - (now - heard_at),
          )
        }
    }

    report = call_and_keep_up(call, edit receiver, proof_only(line_after(calls[..at], start)))
    spec before = line_after(calls[..at], start)
    spec after = line_after(calls[..at + 1], start)
    spec slot = after.place.address + given.channel - 1

    // The control slot moves with the address. Without this, the search is much longer.
    prove receiver.has_control(slot, given.commands) by { cases call }
    spec now += call.elapsed().micros()
    spec heard_at = if call is :receive(timed)
        and timed.event is :byte(_)
        and after.frame.bytes.size == slot + 1 {
      now
    } else {
      heard_at
    }

    spec is_applied = report.frame == :applied
    spec model = if is_applied {
      model.after_frame(command, short_values, after.frame.bytes[slot], heard_at, now)
    } else if after.place != before.place {
      model.after_move()
    } else {
      model
    }

    spec short_values = if is_applied {
      []
    } else if brings_break(call) and before.owes_verdict() and before.frame.bytes.size > slot {
      short_values + [before.frame.bytes[slot]]
    } else {
      short_values
    }

    spec last_heard_at = if is_applied { heard_at } else { last_heard_at }
    spec agrees = agrees and (report.command == index) == (is_applied and model.is_due)
  }

  proof_only(start.is_for(fixture, address) and if now < 1 << 60 { agrees })
}

// The law above has the receiver agree with CommandModel. The next three show that the model's
// rule does no harm, and speak only of what was seen: each sound frame, and the short ones that
// led up to it, since power-up or the latest change of address.
pub spec data Seen { short_values: [u8], value: u8, heard_at: Int, complete_at: Int }

spec fn Seen.is_for(self, command: Command) -> Bool { command.low <= @value <= command.high }

spec fn command_after(frames: [Seen], command: Command) -> CommandModel {
  last = frames.last() else return at_power_up()
  before = command_after(frames[..frames.size - 1], command)
  before.after_frame(command, last.short_values, last.value, last.heard_at, last.complete_at)
}

// Whether every sound or short frame from this one on had the command's value, with no loss of
// signal.
spec fn is_steady(frames: [Seen], from: Int, command: Command) -> Bool {
  0 <= from < frames.size
    and (every i in from..frames.size { frames[i].is_for(command) })
    and (every i in from + 1..frames.size { are_all_for(frames[i].short_values, command) })
    and every i in from + 1..frames.size {
      frames[i].complete_at - frames[i - 1].complete_at <= 250_000
    }
}

// Neither a fader that brushes past a reset nor a pulled cable can fire it.
pub proof fn no_command_is_early(frames: [Seen], command: Command) {
  claim if command_after(frames, command).is_due {
    any from in 0..frames.size {
      is_steady(frames, from, command)
        and frames[frames.size - 1].heard_at - frames[from].heard_at >= command.hold.micros()
    }
  }

  hold_has_a_start(frames, command)
}

proof fn hold_has_a_start(frames: [Seen], command: Command) {
  claim if command_after(frames, command).is_held {
    any from in 0..frames.size {
      is_steady(frames, from, command)
        and frames[from].heard_at == command_after(frames, command).held_since
    }
  }

  if frames.size > 0 { hold_has_a_start(frames[..frames.size - 1], command) }
}

// A fader that's left on reset can't fire it again, however long it's there, and whatever happens
// to the signal. Any number of sound frames may have any wrong value, if no two are in a row. The
// first `since` frames end with a reset, or are none if the firmware restarted or the address
// changed.
pub proof fn no_command_repeats(frames: [Seen], since: Int, command: Command) {
  require 0 <= since < frames.size
  require since == 0 or command_after(frames[..since], command).is_due
  require every i in since + 1..frames.size {
    frames[i - 1].is_for(command) or frames[i].is_for(command)
  }

  claim not command_after(frames, command).is_due and not command_after(frames, command).is_let_go

  if since < frames.size - 1 {
    no_command_repeats(frames[..frames.size - 1], since, command)
  }
}

// Whatever came before, an operator who lets go for two sound frames, and then holds the value from
// frames[from] on, gets the command on the first frame that makes up the full time, and no other.
pub proof fn a_held_command_fires_once(frames: [Seen], from: Int, command: Command) {
  require from >= 2 and is_steady(frames, from, command)
  require not frames[from - 2].is_for(command) and not frames[from - 1].is_for(command)

  spec last = frames.size - 1
  spec full_at = frames[from].heard_at + command.hold.micros()
  spec was_waiting = every i in from..last { frames[i].heard_at < full_at }
  claim command_after(frames, command).is_due == (was_waiting and frames[last].heard_at >= full_at)
  claim command_after(frames, command).is_let_go
    == (was_waiting and frames[last].heard_at < full_at)
  claim command_after(frames, command).held_since == frames[from].heard_at

  if from < last { a_held_command_fires_once(frames[..last], from, command) }
}

// Only the fixture's own commands fire, so a fixture with no control channel never gets one.
pub fn only_listed_commands_fire(fixture: Fixture, address: Int, calls: [Call]) -> ProofOnly<Bool> {
  claim if succeeds { result }

  var receiver = Receiver.new(fixture, address), fired: Size? = none
  spec count = if fixture.control is some(control) { control.commands.size } else { 0 }
  for call in calls {
    invariant receiver.command_count() == count and if fired is some(index) { index < count }

    fired = call_receiver(call, edit receiver).command
  }

  proof_only(if fired is some(index) { index < count })
}
