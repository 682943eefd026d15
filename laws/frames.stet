// Laws about which frames are applied, what they set, and what's stored of them.

part of proved

spec fn shows(receiver: Receiver, fixture: Fixture, model: LineModel) -> Bool {
  (bytes, address) = (model.frame.bytes, model.place.address)
  receiver.level_count() == fixture.levels.size and every i, level in fixture.levels {
    receiver.sent_level(i) == level_in(bytes, address, level)
      and if level.fade_back == 0s or not receiver.is_fading() {
        receiver.level(i) == level_in(bytes, address, level)
      }
  }
}

// Whatever came before, a frame is applied exactly when it's sound as far as the fixture's last
// channel. Every level, or its target if it's fading back, then comes from the fixture's own slots
// in that one frame.
pub fn sound_frames_set_the_levels(
  fixture: Fixture,
  address: Int,
  calls: [Call],
) -> ProofOnly<Bool> {
  claim if succeeds { result }

  var receiver = Receiver.new(fixture, address), is_applied = false
  spec start = place_of(receiver)
  for at, call in calls {
    invariant receiver.is_for(fixture)
    invariant keeps_up(receiver, line_after(calls[..at], start))
    invariant is_applied == applies_frame(calls[..at], start)
    invariant if is_applied { shows(receiver, fixture, line_after(calls[..at], start)) }

    is_applied = call_and_keep_up(
      call,
      edit receiver,
      proof_only(line_after(calls[..at], start)),
    ).frame == :applied
  }

  proof_only(
    start.is_for(fixture, address)
      and is_applied == applies_frame(calls, start)
      and if is_applied { shows(receiver, fixture, line_after(calls, start)) }
  )
}

// Whatever came before, a frame is reported as skipped by the first call that spoils it, with the
// right reason, and at no other time.
pub fn skipped_frames_say_why(fixture: Fixture, address: Int, calls: [Call]) -> ProofOnly<Bool> {
  claim if succeeds { result }

  var receiver = Receiver.new(fixture, address), reason: Reason? = none
  spec start = place_of(receiver)
  for at, call in calls {
    invariant reason == spoiler(calls[..at], start)

    reason =
      reason_in(call_and_keep_up(call, edit receiver, proof_only(line_after(calls[..at], start))))
  }

  proof_only(start.is_for(fixture, address) and reason == spoiler(calls, start))
}

// No frame goes without a verdict, or gets two. There are never more verdicts than breaks, and when
// a break starts a frame, there has been just one for each frame before it.
pub fn each_frame_gets_one_verdict(
  fixture: Fixture,
  address: Int,
  calls: [Call],
) -> ProofOnly<Bool> {
  claim if succeeds { result }

  var receiver = Receiver.new(fixture, address)
  spec start = place_of(receiver)
  spec var verdicts = 0
  for at, call in calls {
    invariant calls[..at].count(brings_break)
      == verdicts + if receiver.owes_verdict() { 1 } else { 0 }

    report = call_and_keep_up(call, edit receiver, proof_only(line_after(calls[..at], start)))
    spec verdicts += if report.frame is none { 0 } else { 1 }
  }

  spec breaks = calls.count(brings_break)
  proof_only(
    verdicts <= breaks
      and if calls.last() is some(last) and brings_break(last) { verdicts == breaks - 1 }
  )
}

// Only the fixture's own channels are stored. Whatever came before, if the next byte isn't one of
// them in a frame that's sound so far, its value leaves no trace in any field of the receiver. All
// that's kept of a type byte is whether it was 0.
pub fn other_bytes_leave_no_trace(
  fixture: Fixture,
  address: Int,
  calls: [Call],
  elapsed: Span,
  value: u8,
  other_value: u8,
) -> ProofOnly<Bool> {
  claim if succeeds { result }

  var receiver = Receiver.new(fixture, address)
  spec start = place_of(receiver)
  for at, call in calls {
    invariant receiver.has_map_of(fixture) and keeps_up(receiver, line_after(calls[..at], start))

    _ = call_and_keep_up(call, edit receiver, proof_only(line_after(calls[..at], start)))
  }

  var twin = copy receiver
  _ = receiver.receive(:byte(value), elapsed)
  _ = twin.receive(:byte(other_value), elapsed)

  spec now = line_after(calls, start)
  spec slot = now.frame.bytes.size
  spec matters = now.frame.is_sound()
    and if slot == 0 {
      (value == 0) != (other_value == 0)
    } else {
      fixture.has_channel(slot - now.place.address + 1)
    }

  proof_only(matters or identical(receiver, twin))
}

// Whether a desk could send this: frames of any type and length, which all keep to the limits.
// Ticks may come anywhere.
spec fn is_well_timed(sent: [Timed]) -> Bool {
  last = sent.last() else return true
  before = sent[..sent.size - 1]
  is_well_timed(before)
    and (last.event == :tick or passing(sent).is_clean)
    and if last.event is :low(length) { passing(before).quiet + last.elapsed >= length }
}

// Whether each event either got through, or went missing so that only its time was seen to pass.
spec fn is_heard_with_gaps(heard: [Timed], sent: [Timed]) -> Bool {
  heard.size == sent.size and every i in 0..sent.size {
    heard[i].elapsed == sent[i].elapsed
      and (heard[i].event == sent[i].event or heard[i].event == :tick)
  }
}

// The first law mixes no frames as the receiver heard them. This one says the same of the frames
// that the desk sent: whichever bytes and breaks go missing, with no error from the UART, what's
// heard as a sound frame is just the frame that's being sent, with each byte in its own slot.
pub proof fn outages_mix_no_frames(sent: [Timed], heard: [Timed], last_slot: Int) {
  require is_well_timed(sent) and is_heard_with_gaps(heard, sent)
  claim if completes_frame(heard, last_slot) { passing(heard).bytes == passing(sent).bytes }

  a_gap_makes_the_next_byte_late(sent, heard)
}

// That law would be empty if nothing were well timed.
pub proof fn a_plain_frame_is_well_timed(sent: [Timed], value: u8) {
  require sent.size == 3
  require sent[0] == Timed { event: :low(300us), elapsed: 300us }
  require sent[1] == Timed { event: :byte(0), elapsed: 135us }
  require sent[2] == Timed { event: :byte(value), elapsed: 50us }
  claim is_well_timed(sent) and completes_frame(sent, 1)
}

proof fn a_gap_makes_the_next_byte_late(sent: [Timed], heard: [Timed]) {
  require is_well_timed(sent) and is_heard_with_gaps(heard, sent)

  // The least time that a missed byte or break takes.
  spec gap = if passing(heard).bytes.size == 0 { 120us } else { 40us }
  claim passing(sent).quiet >= 0s and passing(heard).quiet >= 0s
  claim if passing(heard).is_clean {
    (passing(heard).bytes == passing(sent).bytes and passing(heard).quiet == passing(sent).quiet)
      or passing(heard).quiet >= passing(sent).quiet + gap
  }

  if sent.size > 0 {
    a_gap_makes_the_next_byte_late(sent[..sent.size - 1], heard[..heard.size - 1])
  }
}
