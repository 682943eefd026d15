// The timing scheme, and the counting of slots within a frame.
//
// A frame is a break, a type byte, and then up to 512 level bytes, one for each slot. The bytes
// carry no labels and no checksum, so the limits below are chosen to make timing expose whatever
// would shift the count.
//
// A change of address overtakes a frame if the fixture's first channel at the new address has
// already passed. The frame gets its verdict at once, and isn't read. But the desk has done nothing
// wrong, so the rest of the frame is still timed, and it may count for the signal.

must not panic

// A longer low pulse is a fault in the cable, which could end anywhere in a frame.
const shortest_break = 200us
const longest_break = 1ms

// From the end of the break to the end of the type byte. If a short circuit ends in the middle of a
// frame, the next whole byte comes sooner than this, so it doesn't pass for the start of a frame.
const earliest_type_byte = 120us
const latest_type_byte = 150us

// From the end of one byte to the end of the next. The latest is less than twice the earliest, so
// no byte or break can go missing unnoticed.
const earliest_level_byte = 40us
const latest_level_byte = 70us

const level_frame_type: u8 = 0

pub const slot_count = 512

pub type Slot = Int where 1 <= it <= slot_count
pub type Span = Duration where it >= 0s

// What the driver saw on the line.
pub type Event =
  | byte(u8)  // A byte has arrived whole.
  | low(Duration)  // The line has gone high, after being low for this long.
  | error  // The UART had a framing, noise or overrun error. Send this in place of the byte.
  | tick  // Nothing has happened, but time has passed.

// Why a frame wasn't applied.
pub type Reason =
  | line_error       // An error, or a low pulse that wasn't a break.
  | mistimed         // A byte came too early or too late.
  | too_short        // The next break came before the fixture's last channel.
  | other_type(u8)   // It isn't a level frame. That's no fault.
  | address_changed  // The fixture moved to an address whose first channel had already passed.

pub type Step =
  | nothing
  | slot(Slot, u8)
  | ended_early(Size)  // A break came after only this many slots, in a frame with no other fault.
  | skipped(Reason)
  | overtaken_frame_passed  // An overtaken frame has reached the last slot, with no fault.

type Phase =
  | wants_break
  | wants_type
  | wants_level
  | overtaken  // The frame has had its verdict, and its bytes are only timed and numbered.

// Follows each frame as far as last_slot, and ignores the rest of it.
pub type Line {
  pub readonly last_slot: Slot,
  phase: Phase = :wants_break,
  next_slot: Slot = 1,
  quiet: Span = 0s,  // The time since the frame's latest break or byte.
}

pub fn Line.new(last_slot: Slot) -> Line { Line { last_slot } }

pub fn Line.hear(edit self, event: Event, elapsed: Span) -> Step {
  match event {
    :byte(value) => @hear_byte(value, @quiet + elapsed)
    :low(length) => if shortest_break <= length <= longest_break {
      @start()
    } else {
      @skip(:line_error)
    }
    :error => @skip(:line_error)
    :tick => {
      @quiet += elapsed
      :nothing
    }
  }
}

// Takes the fixture's slots at a new address. Returns true if that overtakes a frame.
pub fn Line.move_to(edit self, first_slot: Slot, last_slot: Slot) -> Bool {
  @last_slot = last_slot
  overtakes = @phase == :wants_level and @next_slot > first_slot
  if overtakes { @phase = :overtaken }
  overtakes
}

fn Line.hear_byte(edit self, value: u8, interval: Duration) -> Step {
  @quiet = 0s
  match @phase {
    :wants_break => :nothing
    :wants_type => {
      if not (earliest_type_byte <= interval <= latest_type_byte) { return @skip(:mistimed) }
      if value != level_frame_type { return @skip(:other_type(value)) }
      @phase = :wants_level
      :nothing
    }
    :wants_level => {
      if not is_level_on_time(interval) { return @skip(:mistimed) }
      slot = @next_slot
      if slot < @last_slot { @next_slot += 1 } else { @phase = :wants_break }
      :slot(slot, value)
    }
    :overtaken => @hear_overtaken_byte(interval)
  }
}

// This is kept apart from the :wants_level arm for speed. Sharing that arm makes every byte that's
// read choose between the two, which cost about 8% in bench/main.stet.
fn Line.hear_overtaken_byte(edit self, interval: Duration) -> Step {
  if not is_level_on_time(interval) {
    @phase = :wants_break
    return :nothing  // The frame gets no second verdict.
  }

  if @next_slot < @last_slot {
    @next_slot += 1
    return :nothing
  }

  // This byte is the last slot, or comes after it if the new address made that earlier.
  @phase = :wants_break
  :overtaken_frame_passed
}

fn is_level_on_time(interval: Duration) -> Bool {
  earliest_level_byte <= interval <= latest_level_byte
}

fn Line.start(edit self) -> Step {
  step: Step = if @owes_verdict() { :ended_early(@next_slot - 1) } else { :nothing }
  @phase = :wants_type
  @next_slot = 1
  @quiet = 0s
  step
}

// Waits for the next break. A frame is only reported as skipped if it has had no verdict yet.
fn Line.skip(edit self, reason: Reason) -> Step {
  step: Step = if @owes_verdict() { :skipped(reason) } else { :nothing }
  @phase = :wants_break
  step
}

// Whether a frame is under way, and has no verdict yet.
pub fn Line.owes_verdict(self) -> Bool { @phase is :wants_type | :wants_level }

pub spec fn Line.is_in_overtaken_frame(self) -> Bool { @phase == :overtaken }

// Between frames, nothing depends on quiet.
pub spec fn Line.acts_like(self, other: Line) -> Bool {
  @last_slot == other.last_slot
    and @phase == other.phase
    and @next_slot == other.next_slot
    and if @phase != :wants_break { @quiet == other.quiet }
}

// Whether the slot number and the timer are right, if these are the bytes since the break and the
// time since the latest.
pub spec fn Line.is_in_step_with(self, bytes: [u8], quiet: Duration) -> Bool {
  @quiet == quiet and match @phase {
    :wants_break => true
    :wants_type => bytes.size == 0 and @next_slot == 1
    :wants_level => bytes.size == @next_slot and bytes[0] == 0 and @next_slot <= @last_slot
    :overtaken => bytes.size == @next_slot
  }
}
