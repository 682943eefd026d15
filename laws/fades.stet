// Laws about where each level is while it fades.

part of proved

// A level's latest fade. Its length is in milliseconds, and its age is in microseconds.
pub spec data Fade { start: Int, target: Int, length: Int, age: Int }

spec fn still_at(value: Int) -> Fade { Fade { start: value, target: value, length: 0, age: 0 } }

spec fn Fade.after(self, time: Int) -> Fade { Fade { ..self, age: @age + time } }

spec fn Fade.is_running(self) -> Bool { 0 <= @age < @length * 1000 }

spec fn Fade.value(self) -> Int {
  if not @is_running() { return @target }
  if @target >= @start {
    @start + (@target - @start) * (@age / 1000) / @length
  } else {
    @start - (@start - @target) * (@age / 1000) / @length
  }
}

// The fade that takes over if the signal goes now.
spec fn Fade.homeward(self, level: Level) -> Fade {
  if level.stays_on_loss { return still_at(@value()) }
  Fade { start: @value(), target: Int(level.home), length: level.fade_home.ms(), age: 0 }
}

// The signal's state after this much more silence.
spec fn signal_after(latest: Look?, elapsed: Span, fixture: Fixture) -> Signal {
  look = latest else return :waiting
  due_signal(Look { ..look, age: look.age + elapsed }, fixture)
}

spec fn Fade.after_silence(
  self,
  latest: Look?,
  elapsed: Span,
  fixture: Fixture,
  level: Level,
) -> Fade {
  goes = due_signal(latest, fixture) != :gone and signal_after(latest, elapsed, fixture) == :gone
  if goes and latest is some(look) {
    until_gone = 250_000 + fixture.loss_delay.micros() - look.age.micros()
    return @after(until_gone).homeward(level).after(elapsed.micros() - until_gone)
  }

  @after(elapsed.micros())
}

spec fn due_fade(calls: [Call], fixture: Fixture, start: Place, level: Level) -> Fade {
  last = calls.last() else return still_at(Int(level.home))
  earlier = calls[..calls.size - 1]
  latest = latest_look(earlier, fixture, start)
  before = due_fade(earlier, fixture, start, level)
  fade = before.after_silence(latest, last.elapsed(), fixture, level)
  if not applies_frame(calls, start) { return fade }
  now = line_after(calls, start)
  target = level_in(now.frame.bytes, now.place.address, level)
  if signal_after(latest, last.elapsed(), fixture) is :present | :lost {
    return Fade { ..fade, target }
  }

  Fade { start: fade.value(), target, length: level.fade_back.ms(), age: 0 }
}

spec fn follows(receiver: Receiver, index: Size, level: Level, fade: Fade) -> Bool {
  index < receiver.level_count()
    and fade.age >= 0
    and receiver.has_faded(index, fade.start, fade.age)
    and match receiver.signal() {
      :waiting => fade.target == level.home and fade.length == 0
      :present | :lost =>
        fade.target == receiver.sent_level(index) and fade.length == level.fade_back.ms()
      :gone if level.stays_on_loss => fade.target == fade.start and fade.length == 0
      :gone => fade.target == level.home and fade.length == level.fade_home.ms()
    }
}

// At every moment, each level is just where the README's rules for fades put it.
pub fn levels_follow_their_fades(
  fixture: Fixture,
  index: Size,
  address: Int,
  calls: [Call],
) -> ProofOnly<Bool> {
  proved require index < fixture.levels.size
  claim if succeeds { result }

  var receiver = Receiver.new(fixture, address)
  spec start = place_of(receiver)
  spec level = fixture.levels[index]
  for at, call in calls {
    invariant receiver.is_for(fixture)
    invariant keeps_up(receiver, line_after(calls[..at], start))
    invariant (receiver.signal() == :waiting) == (latest_look(calls[..at], fixture, start) is none)
    invariant if latest_look(calls[..at], fixture, start) is some(look) {
      receiver.silence() == look.age
    }

    invariant follows(receiver, index, level, due_fade(calls[..at], fixture, start, level))

    // A call does to a fade what a tick would, unless it then applies a frame.
    spec latest = latest_look(calls[..at], fixture, start)
    spec before = due_fade(calls[..at], fixture, start, level)
    spec aged = before.after_silence(latest, call.elapsed(), fixture, level)
    var ticked = copy receiver
    _ = ticked.receive(:tick, call.elapsed())
    prove ticked.signal() == signal_after(latest, call.elapsed(), fixture)
    prove follows(ticked, index, level, aged)
    prove ticked.level(index) == aged.value()
    report = call_and_keep_up(call, edit receiver, proof_only(line_after(calls[..at], start)))
    spec now = line_after(calls[..at + 1], start)
    prove (report.frame == :applied) == applies_frame(calls[..at + 1], start)
    prove if report.frame != :applied { follows(receiver, index, level, aged) }
    prove if report.frame == :applied {
      receiver.sent_level(index) == level_in(now.frame.bytes, now.place.address, level)
    }

    prove if report.frame == :applied and ticked.signal() is :present | :lost {
      receiver.has_faded(index, aged.start, aged.age)
    }

    prove if report.frame == :applied and ticked.signal() is :waiting | :gone {
      receiver.has_faded(index, ticked.level(index), 0)
    }
  }

  spec fade = due_fade(calls, fixture, start, level)

  // The invariant fixes the fade, and the fade fixes the level.
  prove follows(receiver, index, level, fade)
  prove receiver.level(index) == fade.value()
  proof_only(
    start.is_for(fixture, address)
      and receiver.level(index) == fade.value()
      and if fade.is_running() { receiver.is_fading() }
  )
}

// A fade never overshoots, never turns back while its target is steady, and arrives on time.
pub proof fn fades_go_straight_to_their_targets(fade: Fade, time: Int) {
  require fade.age >= 0 and time >= 0

  spec later = fade.after(time).value()
  claim fade.start <= fade.value() <= later <= fade.target
    or fade.start >= fade.value() >= later >= fade.target
  claim if fade.age >= fade.length * 1000 { fade.value() == fade.target }
  claim if fade.age < 1000 and fade.length > 0 { fade.value() == fade.start }
}

// One more tick, at any time before any event, changes no level at that event or any later one. So
// nor does any number of them.
pub fn ticks_change_no_level(
  receiver: Receiver,
  event: Event,
  elapsed: Span,
  tick_at: Span,
  later: [Call],
) -> ProofOnly<Bool> {
  proved require tick_at <= elapsed
  claim result

  var plain = copy receiver, ticked = copy receiver
  _ = plain.receive(event, elapsed)
  _ = ticked.receive(:tick, tick_at)
  _ = ticked.receive(event, elapsed - tick_at)
  play_to_both(edit plain, edit ticked, later)
  proof_only(look_alike(plain, ticked))
}

// With no fade times, no fade ever runs, and new levels come only from a frame or a signal that
// goes.
pub fn no_fade_runs_without_a_time(
  fixture: Fixture,
  address: Int,
  calls: [Call],
) -> ProofOnly<Bool> {
  proved require every level in fixture.levels { level.has_no_fades() }
  claim if succeeds { result }

  var receiver = Receiver.new(fixture, address), report = Report {}
  for call in calls { report = call_receiver(call, edit receiver) }

  proof_only(
    not receiver.is_fading()
      and report.has_new_levels() == (report.frame == :applied or report.signal == :gone)
  )
}
