// Laws about changes of address: which are refused, and that they neither make a frame nor lose the
// signal.

part of proved

// Whatever came before, an address is refused just when a new receiver would refuse it, and for the
// same reason.
pub fn addresses_are_judged_as_when_new(
  fixture: Fixture,
  address: Int,
  calls: [Call],
  wanted: Int,
) -> ProofOnly<Bool> {
  claim if succeeds { result }

  var receiver = Receiver.new(fixture, address)
  for call in calls {
    invariant receiver.has_map_of(fixture)

    _ = call_receiver(call, edit receiver)
  }

  var when_new: BadFixture? = none, when_running: BadFixture? = none
  _ = Receiver.new(fixture, wanted) catch fault { when_new = fault }
  _ = receiver.set_address(wanted) catch fault { when_running = fault }
  proof_only(when_running == when_new)
}

// To the line, a change of address is like a tick that takes no time.
spec fn event_in(call: Call) -> Timed {
  if call is :receive(timed) { timed } else { Timed { event: :tick, elapsed: 0s } }
}

// A frame that's applied is sound as it was heard, so the law about outages holds however the
// address changes. An overtaken one only counts for the signal if it too was heard with no fault,
// as far as the fixture's last channel. If the address never changes, the laws depend on the line
// alone.
pub proof fn changes_of_address_make_no_frames(calls: [Call], heard: [Timed], start: Place) {
  require heard.size == calls.size and every i in 0..calls.size { heard[i] == event_in(calls[i]) }

  spec now = line_after(calls, start)
  claim if now.frame.is_clean { now.frame == passing(heard) }
  claim if applies_frame(calls, start) { completes_frame(heard, now.place.last_slot) }
  claim if now.overtaken is some(frame) { frame == passing(heard) and frame.is_sound() }

  claim if completes_overtaken_frame(calls, start) {
    passing(heard).is_sound() and passing(heard).bytes.size > now.place.last_slot
  }

  claim if (every i in 0..calls.size { calls[i] is :receive(_) }) {
    now == LineModel { place: start, frame: passing(heard), overtaken: none }
  }

  if calls.size > 0 {
    changes_of_address_make_no_frames(calls[..calls.size - 1], heard[..heard.size - 1], start)
  }
}

// How far a healthy desk has got with its frame. It sends full, faultless level frames, whose
// breaks end at most 200 ms apart.
data HealthyTraffic {
  bytes: Int,   // The type byte and 512 slots make a full frame.
  quiet: Span,  // The time since the break or the latest byte.
  since_break: Span,
} where 0 <= bytes <= 513

// It's held to nothing until its next break, except that the break comes in time.
const between_frames = HealthyTraffic { bytes: 513, quiet: 0s, since_break: 0s }

// Returns none if the desk isn't healthy after all.
fn HealthyTraffic.after(self, call: Call) -> HealthyTraffic? {
  :receive(timed) = call else return self
  (quiet, since_break) = (@quiet + timed.elapsed, @since_break + timed.elapsed)
  (earliest, latest) = if @bytes == 0 { (120us, 150us) } else { (40us, 70us) }
  is_full = @bytes == 513
  if since_break > 200ms or (quiet > latest and not is_full) { return none }
  match timed.event {
    :low(length) if is_full and 200us <= length <= 1ms => HealthyTraffic {
      bytes: 0,
      quiet: 0s,
      since_break: 0s,
    }
    :low(_) => none
    :byte(value)
      if not is_full and quiet >= earliest and (@bytes > 0 or value == 0) => HealthyTraffic {
        bytes: @bytes + 1,
        quiet: 0s,
        since_break,
      }
    :byte(_) | :error if not is_full => none
    else => HealthyTraffic { ..self, quiet, since_break }
  }
}

// Whether the frame that's still to count for the signal is the desk's, and is on schedule.
spec fn HealthyTraffic.is_sending(self, frame: Passing) -> Bool {
  @bytes == frame.bytes.size <= 512
    and @quiet == frame.quiet <= 150us
    and @since_break.micros() <= @quiet.micros() + if @bytes == 0 { 0 } else { 80 + 70 * @bytes }
}

// From any frame that's applied, and for as long as the desk then stays healthy, the signal is
// present, however the address changes.
pub fn changes_of_address_lose_no_signal(
  fixture: Fixture,
  address: Int,
  calls: [Call],
) -> ProofOnly<Bool> {
  claim if succeeds { result }

  var receiver = Receiver.new(fixture, address), healthy: HealthyTraffic? = none
  spec start = place_of(receiver)
  for at, call in calls {
    invariant keeps_up(receiver, line_after(calls[..at], start))
    invariant if healthy is some(traffic) {
      now = line_after(calls[..at], start)
      receiver.signal() == :present
        and traffic.since_break <= 200ms
        and if now.owes_verdict() or now.overtaken is not none {
          traffic.is_sending(now.overtaken else now.frame)
            and receiver.silence() <= 200ms + traffic.since_break
        } else {
          receiver.silence() <= traffic.since_break
        }
    }

    report = call_and_keep_up(call, edit receiver, proof_only(line_after(calls[..at], start)))
    if healthy is some(traffic) { healthy = traffic.after(call) }
    if healthy is none and report.frame == :applied { healthy = between_frames }
  }

  proof_only(healthy is none or receiver.signal() == :present)
}
