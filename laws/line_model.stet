// A model of the line, which says what any series of calls should make of each frame. It ends with
// `call_and_keep_up`, which proves that the receiver agrees with it.

part of proved

// What has been on the line since the latest low pulse.
spec data Passing {
  is_clean: Bool,   // The pulse was a break, there has been no error, and each byte was on time.
  bytes: [u8],      // Item 0 is the type, and item n is slot n.
  quiet: Duration,  // The time since the pulse or the latest byte.
}

spec fn Passing.after(self, timed: Timed) -> Passing {
  quiet = @quiet + timed.elapsed
  is_on_time = if @bytes.size == 0 { 120us <= quiet <= 150us } else { 40us <= quiet <= 70us }
  match timed.event {
    :low(length) => Passing { is_clean: 200us <= length <= 1ms, bytes: [], quiet: 0s }
    :byte(value) => Passing {
      is_clean: @is_clean and is_on_time,
      bytes: @bytes + [value],
      quiet: 0s,
    }
    :error => Passing { ..self, is_clean: false }
    :tick => Passing { ..self, quiet }
  }
}

spec fn no_frame() -> Passing { Passing { is_clean: false, bytes: [], quiet: 0s } }

spec fn passing(events: [Timed]) -> Passing {
  last = events.last() else return no_frame()
  passing(events[..events.size - 1]).after(last)
}

spec fn Passing.is_sound(self) -> Bool { @is_clean and (@bytes.size == 0 or @bytes[0] == 0) }

spec fn Passing.is_undecided(self, last_slot: Int) -> Bool {
  @is_sound() and @bytes.size <= last_slot
}

// Whether the latest event is the fixture's last channel, in a sound frame.
spec fn completes_frame(events: [Timed], last_slot: Int) -> Bool {
  last = events.last() else return false
  frame = passing(events)
  last.event is :byte(_) and frame.is_sound() and frame.bytes.size == last_slot + 1
}

spec fn is_break(timed: Timed) -> Bool { timed.event is :low(length) and 200us <= length <= 1ms }

spec fn brings_break(call: Call) -> Bool { call is :receive(timed) and is_break(timed) }

// An address, and the slots of the fixture's first and last channels there.
pub spec data Place { address: Int, first_slot: Int, last_slot: Int }

spec fn place_of(receiver: Receiver) -> Place {
  Place {
    address: receiver.address,
    first_slot: receiver.first_slot(),
    last_slot: receiver.last_slot(),
  }
}

spec fn Place.is_for(self, fixture: Fixture, address: Int) -> Bool {
  @address == address
    and fixture.has_channel(@first_slot - address + 1)
    and fixture.has_channel(@last_slot - address + 1)
    and every channel in 1..=512 {
      if fixture.has_channel(channel) { @first_slot <= address + channel - 1 <= @last_slot }
    }
}

// Where the fixture is now, and what it can use of the frame that's passing, by the README's rules.
spec data LineModel {
  place: Place,
  frame: Passing,
  overtaken: Passing?,  // A frame that a change overtook, while it may still count for the signal.
}

spec fn LineModel.owes_verdict(self) -> Bool { @frame.is_undecided(@place.last_slot) }

// A frame outlasts a change only if it has no verdict yet, and none of the new channels has passed.
spec fn LineModel.moved_to(self, address: Int) -> LineModel {
  distance = address - @place.address
  place = Place {
    address,
    first_slot: @place.first_slot + distance,
    last_slot: @place.last_slot + distance,
  }

  if distance == 0 or address < 1 or place.last_slot > 512 { return self }
  is_clean = @owes_verdict() and @frame.bytes.size <= place.first_slot
  overtaken = if @owes_verdict() and not is_clean { some(@frame) } else { @overtaken }
  LineModel { place, frame: Passing { ..@frame, is_clean }, overtaken }
}

// Whether this call brings a byte at or past the fixture's last channel, in an overtaken frame
// that has had no fault so far and hasn't yet counted.
spec fn LineModel.is_overtaken_frame_completed_by(self, call: Call) -> Bool {
  :receive(timed) = call else return false
  overtaken = @overtaken else return false
  frame = overtaken.after(timed)
  timed.event is :byte(_) and frame.is_sound() and frame.bytes.size > @place.last_slot
}

spec fn LineModel.overtaken_after(self, timed: Timed) -> Passing? {
  overtaken = @overtaken else return none
  frame = overtaken.after(timed)
  is_over = timed.event is :low(_)
    or not frame.is_sound()
    or @is_overtaken_frame_completed_by(:receive(timed))
  if is_over { none } else { frame }
}

spec fn LineModel.after(self, call: Call) -> LineModel {
  match call {
    :receive(timed) => LineModel {
      ..self,
      frame: @frame.after(timed),
      overtaken: @overtaken_after(timed),
    }
    :set_address(address) => @moved_to(address)
  }
}

// Whether this call brings the fixture's last channel, in a sound frame.
spec fn LineModel.is_completed_by(self, call: Call) -> Bool {
  :receive(timed) = call else return false
  frame = @frame.after(timed)
  timed.event is :byte(_) and frame.is_sound() and frame.bytes.size == @place.last_slot + 1
}

// Why this call spoils a frame that was sound until then, if it does.
spec fn LineModel.spoiler(self, call: Call) -> Reason? {
  if not @owes_verdict() { return none }
  frame = @after(call).frame
  :receive(timed) = call else return if frame.is_clean { none } else { some(:address_changed) }
  match timed.event {
    :tick => none
    :error => some(:line_error)
    :low(_) => if is_break(timed) { some(:too_short) } else { some(:line_error) }
    :byte(_) if not frame.is_clean => some(:mistimed)
    :byte(value) => if frame.is_sound() { none } else { some(:other_type(value)) }
  }
}

spec fn line_after(calls: [Call], start: Place) -> LineModel {
  last = calls.last() else return LineModel { place: start, frame: no_frame(), overtaken: none }
  line_after(calls[..calls.size - 1], start).after(last)
}

spec fn applies_frame(calls: [Call], start: Place) -> Bool {
  calls.last() is some(last) and line_after(calls[..calls.size - 1], start).is_completed_by(last)
}

spec fn completes_overtaken_frame(calls: [Call], start: Place) -> Bool {
  calls.last() is some(last)
    and line_after(calls[..calls.size - 1], start).is_overtaken_frame_completed_by(last)
}

spec fn spoiler(calls: [Call], start: Place) -> Reason? {
  last = calls.last() else return none
  line_after(calls[..calls.size - 1], start).spoiler(last)
}

// A level as the fixture's manual describes it, or -1 if the frame is too short to have it.
spec fn level_in(bytes: [u8], address: Int, level: Level) -> Int {
  coarse_byte = bytes.get(address + level.coarse - 1) else return -1
  fine = level.fine else return Int(coarse_byte)
  fine_byte = bytes.get(address + fine - 1) else return -1
  Int(coarse_byte) * 256 + Int(fine_byte)
}

fn reason_in(report: Report) -> Reason? {
  if report.frame is some(:skipped(why)) { why } else { none }
}

spec fn keeps_up(receiver: Receiver, model: LineModel) -> Bool {
  place_of(receiver) == model.place
    and receiver.owes_verdict() == model.owes_verdict()
    and receiver.is_following(model.frame.bytes, model.frame.quiet)
    and receiver.is_in_overtaken_frame() == (model.overtaken is not none)
    and if model.overtaken is some(frame) {
      frame.is_sound() and receiver.is_in_step_with(frame.bytes, frame.quiet)
    }
}

// The step that the laws share: a receiver that has kept up with the line still does after
// any call, gives the verdict that's due, and restarts the signal's clock just when it should.
fn call_and_keep_up(call: Call, edit receiver: Receiver, before: ProofOnly<LineModel>) -> Report {
  proved require keeps_up(receiver, before)

  spec after = before.after(call)

  // An event and a change of address have separate arguments.
  claim keeps_up(receiver, after) by { cases call }
  claim (result.frame == :applied) == before.is_completed_by(call) by { cases call }
  claim reason_in(result) == before.spoiler(call) by { cases call }
  claim if result.frame == :applied { receiver.has_read(after.frame.bytes) }
  claim if result.frame != :applied {
    counts = before.is_overtaken_frame_completed_by(call) and receiver.signal() is :present | :lost
    receiver.silence() == if counts { 0s } else { (old receiver).silence() + call.elapsed() }
  }

  call_receiver(call, edit receiver)
}
