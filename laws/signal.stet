// Laws about when the signal is lost and gone, and what the caller is told.

part of proved

// The latest sound frame, the address that it was read at, and the time since a frame last counted
// for the signal.
spec data Look { bytes: [u8], address: Int, age: Duration }

spec fn latest_look(calls: [Call], fixture: Fixture, start: Place) -> Look? {
  last = calls.last() else return none
  if applies_frame(calls, start) {
    now = line_after(calls, start)
    return Look { bytes: now.frame.bytes, address: now.place.address, age: 0s }
  }

  before = latest_look(calls[..calls.size - 1], fixture, start) else return none
  look = Look { ..before, age: before.age + last.elapsed() }
  counts = completes_overtaken_frame(calls, start) and due_signal(look, fixture) != :gone
  if counts { Look { ..look, age: 0s } } else { look }
}

spec fn due_signal(latest: Look?, fixture: Fixture) -> Signal {
  look = latest else return :waiting
  if look.age <= 250ms { return :present }
  if look.age - 250ms <= fixture.loss_delay { :lost } else { :gone }
}

spec fn due_level(latest: Look?, fixture: Fixture, level: Level) -> Int {
  look = latest else return Int(level.home)
  if due_signal(latest, fixture) == :gone and not level.stays_on_loss { return Int(level.home) }
  level_in(look.bytes, look.address, level)
}

// At every moment, what a caller reads from `signal` follows from the latest sound frame and the
// time since a frame counted, and from nothing else. So does each level that has no fade times.
pub fn the_light_follows_the_latest_sound_frame(
  fixture: Fixture,
  address: Int,
  calls: [Call],
) -> ProofOnly<Bool> {
  claim if succeeds { result }

  var receiver = Receiver.new(fixture, address)
  spec start = place_of(receiver)
  for at, call in calls {
    // No call changes the levels' settings or the loss delay.
    invariant receiver.is_for(fixture)

    // Without this, the proof takes a long search.
    invariant keeps_up(receiver, line_after(calls[..at], start))
    invariant (receiver.signal() == :waiting) == (latest_look(calls[..at], fixture, start) is none)
    invariant if latest_look(calls[..at], fixture, start) is some(look) {
      receiver.silence() == look.age and every i, level in fixture.levels {
        receiver.sent_level(i) == level_in(look.bytes, look.address, level)
      }
    }

    _ = call_and_keep_up(call, edit receiver, proof_only(line_after(calls[..at], start)))
  }

  spec latest = latest_look(calls, fixture, start)
  proof_only(
    start.is_for(fixture, address)
      and receiver.signal() == due_signal(latest, fixture)
      and every i,
    level in fixture.levels {
      if level.has_no_fades() { receiver.level(i) == due_level(latest, fixture, level) }
    },
  )
}

// Whatever came earlier, until a frame is applied or counts for the signal, whatever is on the line
// does just what silence would to the levels, the fades and the signal, however the address
// changes.
pub fn uncounted_frames_are_as_silence(
  receiver: Receiver,
  before: ProofOnly<LineModel>,
  calls: [Call],
) -> ProofOnly<Bool> {
  proved require keeps_up(receiver, before)
  claim result

  var busy = copy receiver, silent = copy receiver
  spec var model: LineModel = before
  spec var has_counted = false
  for call in calls {
    // The model only knows which frames count while the receiver keeps up with it.
    invariant keeps_up(busy, model)
    invariant has_counted or busy.lights_like(silent)

    report = call_and_keep_up(call, edit busy, proof_only(model))
    if call is :receive(timed) { _ = silent.receive(:tick, timed.elapsed) }
    spec has_counted = has_counted
      or report.frame == :applied
      or (model.is_overtaken_frame_completed_by(call) and silent.signal() is :present | :lost)
    spec model = model.after(call)
  }

  proof_only(has_counted or (look_alike(busy, silent) and busy.signal() == silent.signal()))
}

// However often ticks come, the caller is told once each time that the signal goes. One more tick,
// at any time before any event, can only bring that report forward, and adds none later.
pub fn a_signal_that_goes_is_reported_once(
  receiver: Receiver,
  event: Event,
  elapsed: Span,
  tick_at: Span,
  later: [Call],
  last: Call,
) -> ProofOnly<Bool> {
  proved require tick_at <= elapsed
  claim result

  var plain = copy receiver, ticked = copy receiver
  is_told = plain.receive(event, elapsed).signal_went
  is_told_by_tick = ticked.receive(:tick, tick_at).signal_went
  is_told_by_event = ticked.receive(event, elapsed - tick_at).signal_went
  play_to_both(edit plain, edit ticked, later)
  agrees_later =
    call_receiver(last, edit plain).signal_went == call_receiver(last, edit ticked).signal_went
  proof_only(
    is_told == (is_told_by_tick or is_told_by_event)
      and not (is_told_by_tick and is_told_by_event)
      and agrees_later
  )
}
