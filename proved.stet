// Laws about whole histories of events. This file is only here for its proofs, and the package's
// users can't import it. Its limits are written out from the README, and not taken from the code.

import ./desk { Timed }
import ./dimmer {
  BadFixture, Command, Control, Event, Fixture, Level, Reason, Receiver, Report, Signal, Span,
}

// The firmware may ask for any address between any two events.
pub type Call = receive(Timed) | set_address(Int)

fn Call.elapsed(self) -> Span {
  if self is :receive(timed) { timed.elapsed } else { 0s }
}

// Makes the call on a real receiver. A refused address reports nothing.
fn call_receiver(call: Call, edit receiver: Receiver) -> Report {
  match call {
    :receive(timed) => receiver.receive(timed.event, timed.elapsed)
    :set_address(address) => receiver.set_address(address) catch _ { Report {} }
  }
}

// What has been on the line since the latest low pulse.
spec data Passing {
  is_clean: Bool,   // The pulse was a break, there has been no error, and each byte was on time.
  bytes: [u8],      // Item 0 is the type, and item n is slot n.
  quiet: Duration,  // The time since the pulse or the latest byte.
}

spec fn Passing.after(self, timed: Timed) -> Passing {
  quiet = @quiet + timed.elapsed
  is_on_time = if @bytes.size == 0 { 120us <= quiet <= 150us } else { 40us <= quiet <= 70us }
  match timed.event {
    :low(length) => Passing { is_clean: 200us <= length <= 1ms, bytes: [], quiet: 0s }
    :byte(value) => Passing {
      is_clean: @is_clean and is_on_time,
      bytes: @bytes + [value],
      quiet: 0s,
    }
    :error => Passing { ..self, is_clean: false }
    :tick => Passing { ..self, quiet }
  }
}

spec fn no_frame() -> Passing { Passing { is_clean: false, bytes: [], quiet: 0s } }

spec fn passing(events: [Timed]) -> Passing {
  last = events.last() else return no_frame()
  passing(events[..events.size - 1]).after(last)
}

spec fn Passing.is_sound(self) -> Bool { @is_clean and (@bytes.size == 0 or @bytes[0] == 0) }

spec fn Passing.is_undecided(self, last_slot: Int) -> Bool {
  @is_sound() and @bytes.size <= last_slot
}

// Whether the latest event is the fixture's last channel, in a sound frame.
spec fn completes_frame(events: [Timed], last_slot: Int) -> Bool {
  last = events.last() else return false
  frame = passing(events)
  last.event is :byte(_) and frame.is_sound() and frame.bytes.size == last_slot + 1
}

// An address, and the slots of the fixture's first and last channels there.
pub spec data Place { address: Int, first_slot: Int, last_slot: Int }

spec fn place_of(receiver: Receiver) -> Place {
  Place {
    address: receiver.address,
    first_slot: receiver.first_slot(),
    last_slot: receiver.last_slot(),
  }
}

spec fn Place.is_for(self, fixture: Fixture, address: Int) -> Bool {
  @address == address
    and fixture.has_channel(@first_slot - address + 1)
    and fixture.has_channel(@last_slot - address + 1)
    and every channel in 1..=512 {
      if fixture.has_channel(channel) { @first_slot <= address + channel - 1 <= @last_slot }
    }
}

// Where the fixture is now, and what it can use of the frame that's passing, by the README's rules.
spec data LineModel {
  place: Place,
  frame: Passing,
  unread: Passing?,  // A frame that a change skipped, while it may still count for the signal.
}

spec fn LineModel.is_in_frame(self) -> Bool { @frame.is_undecided(@place.last_slot) }

// A frame outlasts a change only if it has no verdict yet, and none of the new channels has passed.
spec fn LineModel.moved_to(self, address: Int) -> LineModel {
  distance = address - @place.address
  place = Place {
    address,
    first_slot: @place.first_slot + distance,
    last_slot: @place.last_slot + distance,
  }

  if distance == 0 or address < 1 or place.last_slot > 512 { return self }
  is_clean = @is_in_frame() and @frame.bytes.size <= place.first_slot
  unread = if @is_in_frame() and not is_clean { some(@frame) } else { @unread }
  LineModel { place, frame: Passing { ..@frame, is_clean }, unread }
}

// Whether this call brings a byte at or past the fixture's last channel, in a frame that a change
// skipped, and that has had no fault so far and hasn't yet counted.
spec fn LineModel.is_kept_alive_by(self, call: Call) -> Bool {
  :receive(timed) = call else return false
  unread = @unread else return false
  frame = unread.after(timed)
  timed.event is :byte(_) and frame.is_sound() and frame.bytes.size > @place.last_slot
}

spec fn LineModel.unread_after(self, timed: Timed) -> Passing? {
  unread = @unread else return none
  frame = unread.after(timed)
  is_over = timed.event is :low(_) or not frame.is_sound() or @is_kept_alive_by(:receive(timed))
  if is_over { none } else { frame }
}

spec fn LineModel.after(self, call: Call) -> LineModel {
  match call {
    :receive(timed) => LineModel {
      ..self,
      frame: @frame.after(timed),
      unread: @unread_after(timed),
    }
    :set_address(address) => @moved_to(address)
  }
}

spec fn line_after(calls: [Call], start: Place) -> LineModel {
  last = calls.last() else return LineModel { place: start, frame: no_frame(), unread: none }
  line_after(calls[..calls.size - 1], start).after(last)
}

// Whether this call brings the fixture's last channel, in a sound frame.
spec fn LineModel.is_completed_by(self, call: Call) -> Bool {
  :receive(timed) = call else return false
  frame = @frame.after(timed)
  timed.event is :byte(_) and frame.is_sound() and frame.bytes.size == @place.last_slot + 1
}

spec fn applies_frame(calls: [Call], start: Place) -> Bool {
  calls.last() is some(last) and line_after(calls[..calls.size - 1], start).is_completed_by(last)
}

spec fn keeps_alive(calls: [Call], start: Place) -> Bool {
  calls.last() is some(last) and line_after(calls[..calls.size - 1], start).is_kept_alive_by(last)
}

// A level as the fixture's manual describes it, or -1 if the frame is too short to have it.
spec fn level_in(bytes: [u8], address: Int, level: Level) -> Int {
  coarse_byte = bytes.get(address + level.coarse - 1) else return -1
  fine = level.fine else return Int(coarse_byte)
  fine_byte = bytes.get(address + fine - 1) else return -1
  Int(coarse_byte) * 256 + Int(fine_byte)
}

spec fn shows(receiver: Receiver, fixture: Fixture, model: LineModel) -> Bool {
  (bytes, address) = (model.frame.bytes, model.place.address)
  receiver.level_count() == fixture.levels.size and every i, level in fixture.levels {
    receiver.sent_level(i) == level_in(bytes, address, level)
      and if level.fade_back == 0s or not receiver.is_fading() {
        receiver.level(i) == level_in(bytes, address, level)
      }
  }
}

spec fn keeps_up(receiver: Receiver, model: LineModel) -> Bool {
  place_of(receiver) == model.place
    and receiver.is_in_frame() == model.is_in_frame()
    and receiver.is_following(model.frame.bytes, model.frame.quiet)
    and receiver.is_in_unread_frame() == (model.unread is not none)
    and if model.unread is some(frame) {
      frame.is_sound() and receiver.has_counted(frame.bytes, frame.quiet)
    }
}

// The step that the laws below share: a receiver that has kept up with the line still does after
// any call, gives the verdict that's due, and restarts the signal's clock just when it should.
fn call_and_keep_up(call: Call, edit receiver: Receiver, before: ProofOnly<LineModel>) -> Report {
  proved require keeps_up(receiver, before)

  spec after = before.after(call)

  // An event and a change of address have separate arguments.
  claim keeps_up(receiver, after) by { cases call }
  claim (result.frame == :applied) == before.is_completed_by(call) by { cases call }
  claim reason_in(result) == before.spoiler(call) by { cases call }
  claim if result.frame == :applied { receiver.has_read(after.frame.bytes) }
  claim if result.frame != :applied {
    counts = before.is_kept_alive_by(call) and receiver.signal() is :present | :lost
    receiver.silence() == if counts { 0s } else { (old receiver).silence() + call.elapsed() }
  }

  call_receiver(call, edit receiver)
}

// Whatever came before, a frame is applied exactly when it's sound as far as the fixture's last
// channel. Every level, or its target if it's fading back, then comes from the fixture's own slots
// in that one frame.
pub fn sound_frames_set_the_levels(
  fixture: Fixture,
  address: Int,
  calls: [Call],
) -> ProofOnly<Bool> {
  claim if succeeds { result }

  var receiver = Receiver.new(fixture, address), is_applied = false
  spec start = place_of(receiver)
  for at, call in calls {
    invariant receiver.is_for(fixture)
    invariant keeps_up(receiver, line_after(calls[..at], start))
    invariant is_applied == applies_frame(calls[..at], start)
    invariant if is_applied { shows(receiver, fixture, line_after(calls[..at], start)) }

    is_applied = call_and_keep_up(
      call,
      edit receiver,
      proof_only(line_after(calls[..at], start)),
    ).frame == :applied
  }

  proof_only(
    start.is_for(fixture, address)
      and is_applied == applies_frame(calls, start)
      and if is_applied { shows(receiver, fixture, line_after(calls, start)) }
  )
}

// Whether a desk could send this: frames of any type and length, which all keep to the limits.
// Ticks may come anywhere.
spec fn is_well_timed(sent: [Timed]) -> Bool {
  last = sent.last() else return true
  before = sent[..sent.size - 1]
  is_well_timed(before)
    and (last.event == :tick or passing(sent).is_clean)
    and if last.event is :low(length) { passing(before).quiet + last.elapsed >= length }
}

// Whether each event either got through, or went missing so that only its time was seen to pass.
spec fn is_heard_with_gaps(heard: [Timed], sent: [Timed]) -> Bool {
  heard.size == sent.size and every i in 0..sent.size {
    heard[i].elapsed == sent[i].elapsed
      and (heard[i].event == sent[i].event or heard[i].event == :tick)
  }
}

// The law above mixes no frames as the receiver heard them. This one says the same of the frames
// that the desk sent: whichever bytes and breaks go missing, with no error from the UART, what's
// heard as a sound frame is just the frame that's being sent, with each byte in its own slot.
pub proof fn outages_mix_no_frames(sent: [Timed], heard: [Timed], last_slot: Int) {
  require is_well_timed(sent) and is_heard_with_gaps(heard, sent)
  claim if completes_frame(heard, last_slot) { passing(heard).bytes == passing(sent).bytes }

  a_gap_makes_the_next_byte_late(sent, heard)
}

// That law would be empty if nothing were well timed.
pub proof fn a_plain_frame_is_well_timed(sent: [Timed], value: u8) {
  require sent.size == 3
  require sent[0] == Timed { event: :low(300us), elapsed: 300us }
  require sent[1] == Timed { event: :byte(0), elapsed: 135us }
  require sent[2] == Timed { event: :byte(value), elapsed: 50us }
  claim is_well_timed(sent) and completes_frame(sent, 1)
}

proof fn a_gap_makes_the_next_byte_late(sent: [Timed], heard: [Timed]) {
  require is_well_timed(sent) and is_heard_with_gaps(heard, sent)

  // The least time that a missed byte or break takes.
  spec gap = if passing(heard).bytes.size == 0 { 120us } else { 40us }
  claim passing(sent).quiet >= 0s and passing(heard).quiet >= 0s
  claim if passing(heard).is_clean {
    (passing(heard).bytes == passing(sent).bytes and passing(heard).quiet == passing(sent).quiet)
      or passing(heard).quiet >= passing(sent).quiet + gap
  }

  if sent.size > 0 {
    a_gap_makes_the_next_byte_late(sent[..sent.size - 1], heard[..heard.size - 1])
  }
}

// To the line, a change of address is like a tick that takes no time.
spec fn event_in(call: Call) -> Timed {
  if call is :receive(timed) { timed } else { Timed { event: :tick, elapsed: 0s } }
}

// A frame that's applied is sound as it was heard, so the law about outages holds however the
// address changes. One that's skipped only counts for the signal if it too was heard with no fault,
// as far as the fixture's last channel. If the address never changes, the laws depend on the line
// alone.
pub proof fn changes_of_address_make_no_frames(calls: [Call], heard: [Timed], start: Place) {
  require heard.size == calls.size and every i in 0..calls.size { heard[i] == event_in(calls[i]) }

  spec now = line_after(calls, start)
  claim if now.frame.is_clean { now.frame == passing(heard) }
  claim if applies_frame(calls, start) { completes_frame(heard, now.place.last_slot) }
  claim if now.unread is some(frame) { frame == passing(heard) and frame.is_sound() }

  claim if keeps_alive(calls, start) {
    passing(heard).is_sound() and passing(heard).bytes.size > now.place.last_slot
  }

  claim if (every i in 0..calls.size { calls[i] is :receive(_) }) {
    now == LineModel { place: start, frame: passing(heard), unread: none }
  }

  if calls.size > 0 {
    changes_of_address_make_no_frames(calls[..calls.size - 1], heard[..heard.size - 1], start)
  }
}

// The latest sound frame, the address that it was read at, and the time since a frame last counted
// for the signal.
spec data Look { bytes: [u8], address: Int, age: Duration }

spec fn latest_look(calls: [Call], fixture: Fixture, start: Place) -> Look? {
  last = calls.last() else return none
  if applies_frame(calls, start) {
    now = line_after(calls, start)
    return Look { bytes: now.frame.bytes, address: now.place.address, age: 0s }
  }

  before = latest_look(calls[..calls.size - 1], fixture, start) else return none
  look = Look { ..before, age: before.age + last.elapsed() }
  counts = keeps_alive(calls, start) and due_signal(look, fixture) != :gone
  if counts { Look { ..look, age: 0s } } else { look }
}

spec fn due_signal(latest: Look?, fixture: Fixture) -> Signal {
  look = latest else return :waiting
  if look.age <= 250ms { return :present }
  if look.age - 250ms <= fixture.loss_delay { :lost } else { :gone }
}

spec fn due_level(latest: Look?, fixture: Fixture, level: Level) -> Int {
  look = latest else return Int(level.home)
  if due_signal(latest, fixture) == :gone and not level.stays_on_loss { return Int(level.home) }
  level_in(look.bytes, look.address, level)
}

// At every moment, what a caller reads from `signal` follows from the latest sound frame and the
// time since a frame counted, and from nothing else. So does each level that has no fade times.
pub fn the_light_follows_the_latest_sound_frame(
  fixture: Fixture,
  address: Int,
  calls: [Call],
) -> ProofOnly<Bool> {
  claim if succeeds { result }

  var receiver = Receiver.new(fixture, address)
  spec start = place_of(receiver)
  for at, call in calls {
    invariant receiver.is_for(fixture)

    // Without this, the proof takes a long search.
    invariant keeps_up(receiver, line_after(calls[..at], start))
    invariant (receiver.signal() == :waiting) == (latest_look(calls[..at], fixture, start) is none)
    invariant if latest_look(calls[..at], fixture, start) is some(look) {
      receiver.silence() == look.age and every i, level in fixture.levels {
        receiver.sent_level(i) == level_in(look.bytes, look.address, level)
      }
    }

    _ = call_and_keep_up(call, edit receiver, proof_only(line_after(calls[..at], start)))
  }

  spec latest = latest_look(calls, fixture, start)
  proof_only(
    start.is_for(fixture, address)
      and receiver.signal() == due_signal(latest, fixture)
      and every i,
    level in fixture.levels {
      if level.has_no_fades() { receiver.level(i) == due_level(latest, fixture, level) }
    },
  )
}

// How far a healthy desk has got with its frame. It sends full, faultless level frames, whose
// breaks end at most 200 ms apart.
data HealthyTraffic {
  bytes: Int,   // The type byte and 512 slots make a full frame.
  quiet: Span,  // The time since the break or the latest byte.
  since_break: Span,
} where 0 <= bytes <= 513

// It's held to nothing until its next break, except that the break comes in time.
const between_frames = HealthyTraffic { bytes: 513, quiet: 0s, since_break: 0s }

// Returns none if the desk isn't healthy after all.
fn HealthyTraffic.after(self, call: Call) -> HealthyTraffic? {
  :receive(timed) = call else return self
  (quiet, since_break) = (@quiet + timed.elapsed, @since_break + timed.elapsed)
  (earliest, latest) = if @bytes == 0 { (120us, 150us) } else { (40us, 70us) }
  is_full = @bytes == 513
  if since_break > 200ms or (quiet > latest and not is_full) { return none }
  match timed.event {
    :low(length) if is_full and 200us <= length <= 1ms => HealthyTraffic {
      bytes: 0,
      quiet: 0s,
      since_break: 0s,
    }
    :low(_) => none
    :byte(value)
      if not is_full and quiet >= earliest and (@bytes > 0 or value == 0) => HealthyTraffic {
        bytes: @bytes + 1,
        quiet: 0s,
        since_break,
      }
    :byte(_) | :error if not is_full => none
    else => HealthyTraffic { ..self, quiet, since_break }
  }
}

// Whether the frame that's still to count for the signal is the desk's, and is on schedule.
spec fn HealthyTraffic.is_sending(self, frame: Passing) -> Bool {
  @bytes == frame.bytes.size <= 512
    and @quiet == frame.quiet <= 150us
    and @since_break.micros() <= @quiet.micros() + if @bytes == 0 { 0 } else { 80 + 70 * @bytes }
}

// From any frame that's applied, and for as long as the desk then stays healthy, the signal is
// present, however the address changes.
pub fn changes_of_address_lose_no_signal(
  fixture: Fixture,
  address: Int,
  calls: [Call],
) -> ProofOnly<Bool> {
  claim if succeeds { result }

  var receiver = Receiver.new(fixture, address), healthy: HealthyTraffic? = none
  spec start = place_of(receiver)
  for at, call in calls {
    invariant keeps_up(receiver, line_after(calls[..at], start))
    invariant if healthy is some(traffic) {
      now = line_after(calls[..at], start)
      receiver.signal() == :present
        and traffic.since_break <= 200ms
        and if now.is_in_frame() or now.unread is not none {
          traffic.is_sending(now.unread else now.frame)
            and receiver.silence() <= 200ms + traffic.since_break
        } else {
          receiver.silence() <= traffic.since_break
        }
    }

    report = call_and_keep_up(call, edit receiver, proof_only(line_after(calls[..at], start)))
    if healthy is some(traffic) { healthy = traffic.after(call) }
    if healthy is none and report.frame == :applied { healthy = between_frames }
  }

  proof_only(healthy is none or receiver.signal() == :present)
}

// A level's latest fade. Its length is in milliseconds, and its age is in microseconds.
pub spec data Fade { start: Int, target: Int, length: Int, age: Int }

spec fn still_at(value: Int) -> Fade { Fade { start: value, target: value, length: 0, age: 0 } }

spec fn Fade.after(self, time: Int) -> Fade { Fade { ..self, age: @age + time } }

spec fn Fade.is_running(self) -> Bool { 0 <= @age < @length * 1000 }

spec fn Fade.value(self) -> Int {
  if not @is_running() { return @target }
  if @target >= @start {
    @start + (@target - @start) * (@age / 1000) / @length
  } else {
    @start - (@start - @target) * (@age / 1000) / @length
  }
}

// The fade that takes over if the signal goes now.
spec fn Fade.homeward(self, level: Level) -> Fade {
  if level.stays_on_loss { return still_at(@value()) }
  Fade { start: @value(), target: Int(level.home), length: level.fade_home.ms(), age: 0 }
}

// The signal's state after this much more silence.
spec fn signal_after(latest: Look?, elapsed: Span, fixture: Fixture) -> Signal {
  look = latest else return :waiting
  due_signal(Look { ..look, age: look.age + elapsed }, fixture)
}

spec fn Fade.after_silence(
  self,
  latest: Look?,
  elapsed: Span,
  fixture: Fixture,
  level: Level,
) -> Fade {
  goes = due_signal(latest, fixture) != :gone and signal_after(latest, elapsed, fixture) == :gone
  if goes and latest is some(look) {
    until_gone = 250_000 + fixture.loss_delay.micros() - look.age.micros()
    return @after(until_gone).homeward(level).after(elapsed.micros() - until_gone)
  }

  @after(elapsed.micros())
}

spec fn due_fade(calls: [Call], fixture: Fixture, start: Place, level: Level) -> Fade {
  last = calls.last() else return still_at(Int(level.home))
  earlier = calls[..calls.size - 1]
  latest = latest_look(earlier, fixture, start)
  before = due_fade(earlier, fixture, start, level)
  fade = before.after_silence(latest, last.elapsed(), fixture, level)
  if not applies_frame(calls, start) { return fade }
  now = line_after(calls, start)
  target = level_in(now.frame.bytes, now.place.address, level)
  if signal_after(latest, last.elapsed(), fixture) is :present | :lost {
    return Fade { ..fade, target }
  }

  Fade { start: fade.value(), target, length: level.fade_back.ms(), age: 0 }
}

spec fn follows(receiver: Receiver, index: Size, level: Level, fade: Fade) -> Bool {
  index < receiver.level_count()
    and fade.age >= 0
    and receiver.has_faded(index, fade.start, fade.age)
    and match receiver.signal() {
      :waiting => fade.target == level.home and fade.length == 0
      :present | :lost =>
        fade.target == receiver.sent_level(index) and fade.length == level.fade_back.ms()
      :gone if level.stays_on_loss => fade.target == fade.start and fade.length == 0
      :gone => fade.target == level.home and fade.length == level.fade_home.ms()
    }
}

// At every moment, each level is just where the README's rules for fades put it.
pub fn levels_follow_their_fades(
  fixture: Fixture,
  index: Size,
  address: Int,
  calls: [Call],
) -> ProofOnly<Bool> {
  proved require index < fixture.levels.size
  claim if succeeds { result }

  var receiver = Receiver.new(fixture, address)
  spec start = place_of(receiver)
  spec level = fixture.levels[index]
  for at, call in calls {
    invariant receiver.is_for(fixture)
    invariant keeps_up(receiver, line_after(calls[..at], start))
    invariant (receiver.signal() == :waiting) == (latest_look(calls[..at], fixture, start) is none)
    invariant if latest_look(calls[..at], fixture, start) is some(look) {
      receiver.silence() == look.age
    }

    invariant follows(receiver, index, level, due_fade(calls[..at], fixture, start, level))

    // A call does to a fade what a tick would, unless it then applies a frame.
    spec latest = latest_look(calls[..at], fixture, start)
    spec before = due_fade(calls[..at], fixture, start, level)
    spec aged = before.after_silence(latest, call.elapsed(), fixture, level)
    var ticked = copy receiver
    _ = ticked.receive(:tick, call.elapsed())
    prove ticked.signal() == signal_after(latest, call.elapsed(), fixture)
    prove follows(ticked, index, level, aged)
    prove ticked.level(index) == aged.value()
    report = call_and_keep_up(call, edit receiver, proof_only(line_after(calls[..at], start)))
    spec now = line_after(calls[..at + 1], start)
    prove (report.frame == :applied) == applies_frame(calls[..at + 1], start)
    prove if report.frame != :applied { follows(receiver, index, level, aged) }
    prove if report.frame == :applied {
      receiver.sent_level(index) == level_in(now.frame.bytes, now.place.address, level)
    }

    prove if report.frame == :applied and ticked.signal() is :present | :lost {
      receiver.has_faded(index, aged.start, aged.age)
    }

    prove if report.frame == :applied and ticked.signal() is :waiting | :gone {
      receiver.has_faded(index, ticked.level(index), 0)
    }
  }

  spec fade = due_fade(calls, fixture, start, level)

  // The invariant fixes the fade, and the fade fixes the level.
  prove follows(receiver, index, level, fade)
  prove receiver.level(index) == fade.value()
  proof_only(
    start.is_for(fixture, address)
      and receiver.level(index) == fade.value()
      and if fade.is_running() { receiver.is_fading() }
  )
}

// A fade never overshoots, never turns back while its target is steady, and arrives on time.
pub proof fn fades_go_straight_to_their_targets(fade: Fade, time: Int) {
  require fade.age >= 0 and time >= 0

  spec later = fade.after(time).value()
  claim fade.start <= fade.value() <= later <= fade.target
    or fade.start >= fade.value() >= later >= fade.target
  claim if fade.age >= fade.length * 1000 { fade.value() == fade.target }
  claim if fade.age < 1000 and fade.length > 0 { fade.value() == fade.start }
}

spec fn look_alike(a: Receiver, b: Receiver) -> Bool {
  a.is_fading() == b.is_fading()
    and a.level_count() == b.level_count()
    and every i in 0..a.level_count() { a.level(i) == b.level(i) }
}

// One more tick, at any time before any event, changes no level at that event or any later one. So
// nor does any number of them.
pub fn ticks_change_no_level(
  receiver: Receiver,
  event: Event,
  elapsed: Span,
  tick_at: Span,
  later: [Call],
) -> ProofOnly<Bool> {
  proved require tick_at <= elapsed
  claim result

  var plain = copy receiver, ticked = copy receiver
  _ = plain.receive(event, elapsed)
  _ = ticked.receive(:tick, tick_at)
  _ = ticked.receive(event, elapsed - tick_at)
  play_to_both(edit plain, edit ticked, later)
  proof_only(look_alike(plain, ticked))
}

// However often ticks come, the caller is told once each time that the signal goes. One more tick,
// at any time before any event, can only bring that report forward, and adds none later.
pub fn a_signal_that_goes_is_reported_once(
  receiver: Receiver,
  event: Event,
  elapsed: Span,
  tick_at: Span,
  later: [Call],
  last: Call,
) -> ProofOnly<Bool> {
  proved require tick_at <= elapsed
  claim result

  var plain = copy receiver, ticked = copy receiver
  is_told = plain.receive(event, elapsed).signal_went
  is_told_by_tick = ticked.receive(:tick, tick_at).signal_went
  is_told_by_event = ticked.receive(event, elapsed - tick_at).signal_went
  play_to_both(edit plain, edit ticked, later)
  agrees_later =
    call_receiver(last, edit plain).signal_went == call_receiver(last, edit ticked).signal_went
  proof_only(
    is_told == (is_told_by_tick or is_told_by_event)
      and not (is_told_by_tick and is_told_by_event)
      and agrees_later
  )
}

fn play_to_both(edit a: Receiver, edit b: Receiver, calls: [Call]) {
  proved require a.acts_like(b)
  claim a.acts_like(b)

  for call in calls { call_both(call, edit a, edit b) }
}

fn call_both(call: Call, edit a: Receiver, edit b: Receiver) {
  proved require a.acts_like(b)
  claim a.acts_like(b)

  _ = call_receiver(call, edit a)
  _ = call_receiver(call, edit b)

  // The same address moves both sets of slots alike. Without this, the proof takes a long search.
  prove a.address == b.address
  prove if call is :set_address(_) { a.acts_like(b) }
}

// Whatever came earlier, until a frame is applied or counts for the signal, whatever is on the line
// does just what silence would to the levels, the fades and the signal, however the address
// changes.
pub fn uncounted_frames_are_as_silence(
  receiver: Receiver,
  before: ProofOnly<LineModel>,
  calls: [Call],
) -> ProofOnly<Bool> {
  proved require keeps_up(receiver, before)
  claim result

  var busy = copy receiver, silent = copy receiver
  spec var model: LineModel = before
  spec var has_counted = false
  for call in calls {
    // The model only knows which frames count while the receiver keeps up with it.
    invariant keeps_up(busy, model)
    invariant has_counted or busy.lights_like(silent)

    report = call_and_keep_up(call, edit busy, proof_only(model))
    if call is :receive(timed) { _ = silent.receive(:tick, timed.elapsed) }
    spec has_counted = has_counted
      or report.frame == :applied
      or (model.is_kept_alive_by(call) and silent.signal() is :present | :lost)
    spec model = model.after(call)
  }

  proof_only(has_counted or (look_alike(busy, silent) and busy.signal() == silent.signal()))
}

// With no fade times, no fade ever runs, and new levels come only from a frame or a signal that
// goes.
pub fn no_fade_runs_without_a_time(
  fixture: Fixture,
  address: Int,
  calls: [Call],
) -> ProofOnly<Bool> {
  proved require every level in fixture.levels { level.has_no_fades() }
  claim if succeeds { result }

  var receiver = Receiver.new(fixture, address), report = Report {}
  for call in calls { report = call_receiver(call, edit receiver) }

  proof_only(
    not receiver.is_fading()
      and report.has_new_levels() == (report.frame == :applied or report.signal == :gone)
  )
}

spec fn is_break(timed: Timed) -> Bool { timed.event is :low(length) and 200us <= length <= 1ms }

spec fn brings_break(call: Call) -> Bool { call is :receive(timed) and is_break(timed) }

// Why this call spoils a frame that was sound until then, if it does.
spec fn LineModel.spoiler(self, call: Call) -> Reason? {
  if not @is_in_frame() { return none }
  frame = @after(call).frame
  :receive(timed) = call else return if frame.is_clean { none } else { some(:address_changed) }
  match timed.event {
    :tick => none
    :error => some(:line_error)
    :low(_) => if is_break(timed) { some(:too_short) } else { some(:line_error) }
    :byte(_) if not frame.is_clean => some(:mistimed)
    :byte(value) => if frame.is_sound() { none } else { some(:other_type(value)) }
  }
}

spec fn spoiler(calls: [Call], start: Place) -> Reason? {
  last = calls.last() else return none
  line_after(calls[..calls.size - 1], start).spoiler(last)
}

fn reason_in(report: Report) -> Reason? {
  if report.frame is some(:skipped(why)) { why } else { none }
}

// Whatever came before, a frame is reported as skipped by the first call that spoils it, with the
// right reason, and at no other time.
pub fn skipped_frames_say_why(fixture: Fixture, address: Int, calls: [Call]) -> ProofOnly<Bool> {
  claim if succeeds { result }

  var receiver = Receiver.new(fixture, address), reason: Reason? = none
  spec start = place_of(receiver)
  for at, call in calls {
    invariant reason == spoiler(calls[..at], start)

    reason =
      reason_in(call_and_keep_up(call, edit receiver, proof_only(line_after(calls[..at], start))))
  }

  proof_only(start.is_for(fixture, address) and reason == spoiler(calls, start))
}

// No frame goes without a verdict, or gets two. There are never more verdicts than breaks, and when
// a break starts a frame, there has been just one for each frame before it.
pub fn each_frame_gets_one_verdict(
  fixture: Fixture,
  address: Int,
  calls: [Call],
) -> ProofOnly<Bool> {
  claim if succeeds { result }

  var receiver = Receiver.new(fixture, address)
  spec start = place_of(receiver)
  spec var verdicts = 0
  for at, call in calls {
    invariant calls[..at].count(brings_break)
      == verdicts + if receiver.is_in_frame() { 1 } else { 0 }

    report = call_and_keep_up(call, edit receiver, proof_only(line_after(calls[..at], start)))
    spec verdicts += if report.frame is none { 0 } else { 1 }
  }

  spec breaks = calls.count(brings_break)
  proof_only(
    verdicts <= breaks
      and if calls.last() is some(last) and brings_break(last) { verdicts == breaks - 1 }
  )
}

// Only the fixture's own channels are stored. Whatever came before, if the next byte isn't one of
// them in a frame that's sound so far, its value leaves no trace in any field of the receiver. All
// that's kept of a type byte is whether it was 0.
pub fn other_bytes_leave_no_trace(
  fixture: Fixture,
  address: Int,
  calls: [Call],
  elapsed: Span,
  value: u8,
  other_value: u8,
) -> ProofOnly<Bool> {
  claim if succeeds { result }

  var receiver = Receiver.new(fixture, address)
  spec start = place_of(receiver)
  for at, call in calls {
    invariant receiver.has_map_of(fixture) and keeps_up(receiver, line_after(calls[..at], start))

    _ = call_and_keep_up(call, edit receiver, proof_only(line_after(calls[..at], start)))
  }

  var twin = copy receiver
  _ = receiver.receive(:byte(value), elapsed)
  _ = twin.receive(:byte(other_value), elapsed)

  spec now = line_after(calls, start)
  spec slot = now.frame.bytes.size
  spec matters = now.frame.is_sound()
    and if slot == 0 {
      (value == 0) != (other_value == 0)
    } else {
      fixture.has_channel(slot - now.place.address + 1)
    }

  proof_only(matters or identical(receiver, twin))
}

// Where one command stands, by the README's rules. Times are microseconds from power-up.
spec data CommandModel {
  // Two sound frames in a row have had other values, since power-up, a change of address or a
  // firing.
  is_let_go: Bool,
  is_away: Bool,    // The latest sound frame had another value.
  is_held: Bool,    // The latest sound frame had its value.
  held_since: Int,  // When that unbroken run began.
  last_frame_at: Int,
  is_due: Bool,  // The latest sound frame should fire it.
}

spec fn at_power_up() -> CommandModel {
  CommandModel {
    is_let_go: false,
    is_away: false,
    is_held: false,
    held_since: 0,
    last_frame_at: 0,
    is_due: false,
  }
}

// It's as at power-up, since the latest frame's time only counts during a hold.
spec fn CommandModel.after_move(self) -> CommandModel {
  CommandModel { ..at_power_up(), last_frame_at: @last_frame_at }
}

spec fn are_all_for(values: [u8], command: Command) -> Bool {
  every value in values { command.low <= value <= command.high }
}

// The control byte arrived at heard_at, in a sound frame that was complete at now. short_values has
// the control bytes of the short frames since the sound frame before it.
spec fn CommandModel.after_frame(
  self,
  command: Command,
  short_values: [u8],
  value: u8,
  heard_at: Int,
  now: Int,
) -> CommandModel {
  is_held = command.low <= value <= command.high
  is_unbroken = @is_held and are_all_for(short_values, command) and now - @last_frame_at <= 250_000
  held_since = if is_unbroken { @held_since } else { heard_at }
  is_due = is_held and @is_let_go and heard_at - held_since >= command.hold.micros()
  is_away = not is_held
  is_let_go = (@is_away and is_away) or (@is_let_go and not is_due)
  CommandModel { is_let_go, is_away, is_held, held_since, last_frame_at: now, is_due }
}

// In any history of up to 30,000 years, a command fires exactly when its value has been in every
// sound frame for the full time, with no signal loss and no other value in a short frame, and it
// has been let go since power-up, since the address last changed and since it last fired. What any
// other skipped frame carried counts for nothing, either way.
pub fn commands_fire_once_when_held(
  fixture: Fixture,
  given: Control,
  index: Size,
  address: Int,
  calls: [Call],
) -> ProofOnly<Bool> {
  proved require fixture.control == given and index < given.commands.size
  claim if succeeds { result }

  var receiver = Receiver.new(fixture, address)
  spec start = place_of(receiver)
  spec command = given.commands[index]
  spec var slot = address + given.channel - 1
  spec var now = 0  // A Duration stops at 1 << 60, so the law does too.
  spec var heard_at = 0
  spec var last_heard_at = 0
  spec var short_values: [u8] = []
  spec var agrees = true
  spec var model = at_power_up()

  for at, call in calls {
    invariant keeps_up(receiver, line_after(calls[..at], start))
    invariant receiver.has_control(slot, given.commands)
      and slot == receiver.address + given.channel - 1
    invariant 0 <= model.held_since <= last_heard_at <= model.last_frame_at <= now
    invariant if now < 1 << 60 {
      agrees
        and receiver.silence().micros() <= now
        and (if model.is_held {
          not receiver.is_in_unread_frame()
            and receiver.silence().micros() == now - model.last_frame_at
        })
        and receiver.has_lead(model.last_frame_at - last_heard_at)
        and receiver.has_held(
          index,
          model.is_let_go,
          model.is_away,
          model.is_held and are_all_for(short_values, command),
          last_heard_at - model.held_since,
        )
    }

    invariant if receiver.is_in_frame() and line_after(calls[..at], start).frame.bytes.size > slot {
      model.last_frame_at <= heard_at <= now
        and if now < 1 << 60 {
          receiver.has_heard(
            line_after(calls[..at], start).frame.bytes[slot],
            receiver.silence().micros() - (now - heard_at),
          )
        }
    }

    report = call_and_keep_up(call, edit receiver, proof_only(line_after(calls[..at], start)))
    spec before = line_after(calls[..at], start)
    spec after = line_after(calls[..at + 1], start)
    spec slot = after.place.address + given.channel - 1
    spec now += call.elapsed().micros()
    spec heard_at = if call is :receive(timed)
        and timed.event is :byte(_)
        and after.frame.bytes.size == slot + 1 {
      now
    } else {
      heard_at
    }

    spec is_applied = report.frame == :applied
    spec model = if is_applied {
      model.after_frame(command, short_values, after.frame.bytes[slot], heard_at, now)
    } else if after.place != before.place {
      model.after_move()
    } else {
      model
    }

    spec short_values = if is_applied {
      []
    } else if brings_break(call) and before.is_in_frame() and before.frame.bytes.size > slot {
      short_values + [before.frame.bytes[slot]]
    } else {
      short_values
    }

    spec last_heard_at = if is_applied { heard_at } else { last_heard_at }
    spec agrees = agrees and (report.command == index) == (is_applied and model.is_due)
  }

  proof_only(start.is_for(fixture, address) and if now < 1 << 60 { agrees })
}

// The law above has the receiver agree with CommandModel. The next three show that the model's
// rule does no harm, and speak only of what was seen: each sound frame, and the short ones that
// led up to it, since power-up or the latest change of address.
pub spec data Seen { short_values: [u8], value: u8, heard_at: Int, complete_at: Int }

spec fn Seen.is_for(self, command: Command) -> Bool { command.low <= @value <= command.high }

spec fn command_after(frames: [Seen], command: Command) -> CommandModel {
  last = frames.last() else return at_power_up()
  before = command_after(frames[..frames.size - 1], command)
  before.after_frame(command, last.short_values, last.value, last.heard_at, last.complete_at)
}

// Whether every sound or short frame from this one on had the command's value, with no loss of
// signal.
spec fn is_steady(frames: [Seen], from: Int, command: Command) -> Bool {
  0 <= from < frames.size
    and (every i in from..frames.size { frames[i].is_for(command) })
    and (every i in from + 1..frames.size { are_all_for(frames[i].short_values, command) })
    and every i in from + 1..frames.size {
      frames[i].complete_at - frames[i - 1].complete_at <= 250_000
    }
}

// Neither a fader that brushes past a reset nor a pulled cable can fire it.
pub proof fn no_command_is_early(frames: [Seen], command: Command) {
  claim if command_after(frames, command).is_due {
    any from in 0..frames.size {
      is_steady(frames, from, command)
        and frames[frames.size - 1].heard_at - frames[from].heard_at >= command.hold.micros()
    }
  }

  hold_has_a_start(frames, command)
}

proof fn hold_has_a_start(frames: [Seen], command: Command) {
  claim if command_after(frames, command).is_held {
    any from in 0..frames.size {
      is_steady(frames, from, command)
        and frames[from].heard_at == command_after(frames, command).held_since
    }
  }

  if frames.size > 0 { hold_has_a_start(frames[..frames.size - 1], command) }
}

// A fader that's left on reset can't fire it again, however long it's there, and whatever happens
// to the signal. Any number of sound frames may have any wrong value, if no two are in a row. The
// first `since` frames end with a reset, or are none if the firmware restarted or the address
// changed.
pub proof fn no_command_repeats(frames: [Seen], since: Int, command: Command) {
  require 0 <= since < frames.size
  require since == 0 or command_after(frames[..since], command).is_due
  require every i in since + 1..frames.size {
    frames[i - 1].is_for(command) or frames[i].is_for(command)
  }

  claim not command_after(frames, command).is_due and not command_after(frames, command).is_let_go

  if since < frames.size - 1 {
    no_command_repeats(frames[..frames.size - 1], since, command)
  }
}

// Whatever came before, an operator who lets go for two sound frames, and then holds the value from
// frames[from] on, gets the command on the first frame that makes up the full time, and no other.
pub proof fn a_held_command_fires_once(frames: [Seen], from: Int, command: Command) {
  require from >= 2 and is_steady(frames, from, command)
  require not frames[from - 2].is_for(command) and not frames[from - 1].is_for(command)

  spec last = frames.size - 1
  spec full_at = frames[from].heard_at + command.hold.micros()
  spec was_waiting = every i in from..last { frames[i].heard_at < full_at }
  claim command_after(frames, command).is_due == (was_waiting and frames[last].heard_at >= full_at)
  claim command_after(frames, command).is_let_go
    == (was_waiting and frames[last].heard_at < full_at)
  claim command_after(frames, command).held_since == frames[from].heard_at

  if from < last { a_held_command_fires_once(frames[..last], from, command) }
}

// Only the fixture's own commands fire, so a fixture with no control channel never gets one.
pub fn only_listed_commands_fire(fixture: Fixture, address: Int, calls: [Call]) -> ProofOnly<Bool> {
  claim if succeeds { result }

  var receiver = Receiver.new(fixture, address), fired: Size? = none
  spec count = if fixture.control is some(control) { control.commands.size } else { 0 }
  for call in calls {
    invariant receiver.command_count() == count and if fired is some(index) { index < count }

    fired = call_receiver(call, edit receiver).command
  }

  proof_only(if fired is some(index) { index < count })
}

// Whatever came before, an address is refused just when a new receiver would refuse it, and for the
// same reason.
pub fn addresses_are_judged_as_when_new(
  fixture: Fixture,
  address: Int,
  calls: [Call],
  wanted: Int,
) -> ProofOnly<Bool> {
  claim if succeeds { result }

  var receiver = Receiver.new(fixture, address)
  for call in calls {
    invariant receiver.has_map_of(fixture)

    _ = call_receiver(call, edit receiver)
  }

  var when_new: BadFixture? = none, when_running: BadFixture? = none
  _ = Receiver.new(fixture, wanted) catch fault { when_new = fault }
  _ = receiver.set_address(wanted) catch fault { when_running = fault }
  proof_only(when_running == when_new)
}
