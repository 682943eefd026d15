// Compares the receiver with a plain one that stores everything, and works out each answer afresh.
// Its numbers are the README's, and it calls none of the package's code.

import random

import dimmer { Command, Control, Event, Fixture, Level, Receiver, Report, Signal }
import ../desk { Timed }
import ./helpers { levels }

data Heard { event: Event, at: Duration }

// A sound or short frame: its level bytes, when each arrived, and the address when it ended.
data Frame { bytes: List<u8>, times: List<Duration>, address: Int }

fn Frame.end(self) -> Duration { @times[@times.size - 1] }

fn Frame.is_outside(self, at: Int, command: Command) -> Bool {
  @bytes.get(at) is some(value) and not (command.low <= value <= command.high)
}

data Fade { start: u16, began: Duration, length: Duration, is_homeward: Bool }

fn Fade.steps_by(self, now: Duration) -> Int { min(now - @began, @length) / 1ms }

// What a level has been doing since the signal last went or returned.
type Motion = still(u16) | fading(Fade)

type Model {
  fixture: Fixture,
  address: Int,
  now: Duration = 0s,
  since_low: List<Heard> = [],
  is_skipped: Bool = false,      // A change of address has skipped the frame in since_low.
  counted_at: Duration? = none,  // When a frame last counted for the signal.
  frames: List<Frame> = [],
  frames_before_move: Size = 0,  // How many of those came before the latest change of address.
  // Each comes with the number of sound frames before it.
  short_frames: List<(Size, Frame)> = [],
  motions: List<Motion>,        // One for each level.
  has_fade_step: Bool = false,  // In the latest call.
  signal_went: Bool = false,    // In the latest call.
}

fn Model.new(fixture: Fixture, address: Int) -> Model {
  Model { fixture, address, motions: fixture.levels.map(level => Motion.still(level.home)) }
}

// Stops on the way, if the signal goes.
fn Model.wait(edit self, elapsed: Duration) {
  @has_fade_step = false
  @signal_went = false
  until = @now + elapsed
  goes_at = @counted_at.map(at => at + 250ms + @fixture.loss_delay)
  if goes_at is some(moment) and @now <= moment < until {
    @run_to(moment)
    @signal_went = true
    for i in 0..@motions.size {
      level = @fixture.levels[i]
      @motions[i] = if level.stays_on_loss {
        :still(@level(i))
      } else {
        :fading(Fade { start: @level(i), began: @now, length: level.fade_home, is_homeward: true })
      }
    }
  }

  @run_to(until)
}

fn Model.run_to(edit self, moment: Duration) {
  if @motions.any(
    motion => motion is :fading(fade) and fade.steps_by(moment) > fade.steps_by(@now)
  ) {
    @has_fade_step = true
  }

  @now = moment
}

fn Model.fade_back(edit self) {
  for i in 0..@motions.size {
    length = @fixture.levels[i].fade_back
    @motions[i] = :fading(Fade { start: @level(i), began: @now, length, is_homeward: false })
  }
}

fn Model.is_fading(self) -> Bool {
  @motions.any(motion => motion is :fading(fade) and @now < fade.began + fade.length)
}

// Returns whether a frame was applied.
fn Model.receive(edit self, timed: Timed) -> Bool {
  @wait(timed.elapsed)
  if timed.event == :tick { return false }
  if timed.event is :low(length) {
    is_cut_short = 200us <= length <= 1ms and @since_low.size < @last_slot() + 2
    if is_cut_short and not @is_skipped and clean_frame(@since_low, @address) is some(short) {
      @short_frames.push((@frames.size, short))
    }

    @since_low.clear()
    @is_skipped = false
  }

  @since_low.push(Heard { event: timed.event, at: @now })
  if @is_skipped {
    if @since_low.size >= @last_slot() + 2 { @count_skipped_frame() }
    return false
  }

  if @since_low.size != @last_slot() + 2 { return false }
  frame = clean_frame(@since_low, @address) else return false
  if @signal() is :waiting | :gone { @fade_back() }
  @frames.push(frame)
  @counted_at = @now
  true
}

fn Model.count_skipped_frame(edit self) {
  is_clean = clean_frame(@since_low, @address) is not none
  if is_clean and @signal() is :present | :lost { @counted_at = @now }
  @since_low.clear()
}

// Returns whether that skipped a frame.
fn Model.set_address(edit self, address: Int) -> Bool {
  if address == @address { return false }
  has_verdict = @since_low.size >= @last_slot() + 2
  @address = address
  @frames_before_move = @frames.size
  if @is_skipped { return false }
  if has_verdict { @since_low.clear() }
  @is_skipped = @since_low.size >= @first_slot() + 2
  @is_skipped and clean_frame(@since_low, address) is not none
}

fn Model.first_slot(self) -> Int {
  var first = @fixture.control?.channel else 512
  for level in @fixture.levels { first = min(min(first, level.coarse), level.fine else 512) }
  @address + first - 1
}

fn Model.last_slot(self) -> Int {
  var last = @fixture.control?.channel else 1
  for level in @fixture.levels { last = max(max(last, level.coarse), level.fine else 1) }
  @address + last - 1
}

fn clean_frame(heard: [Heard], address: Int) -> Frame? {
  if heard.size < 2 { return none }
  :low(length) = heard[0].event else return none
  if length < 200us or length > 1ms { return none }
  if heard[1].event != :byte(0) or not (120us <= heard[1].at - heard[0].at <= 150us) { return none }
  var frame = Frame { bytes: [], times: [], address }
  for i in 2..heard.size {
    :byte(value) = heard[i].event else return none
    if not (40us <= heard[i].at - heard[i - 1].at <= 70us) { return none }
    frame.bytes.push(value)
    frame.times.push(heard[i].at)
  }

  frame
}

fn Model.signal(self) -> Signal {
  counted_at = @counted_at else return :waiting
  silence = @now - counted_at
  if silence <= 250ms {
    :present
  } else if silence <= 250ms + @fixture.loss_delay {
    :lost
  } else {
    :gone
  }
}

fn Model.level(self, index: Int) -> u16 {
  level = @fixture.levels[index]
  match @motions[index] {
    :still(value) => value
    :fading(fade) => {
      target = if fade.is_homeward { level.home } else { @sent_level(level) }
      if @now >= fade.began + fade.length { return target }
      distance = Int(max(fade.start, target) - min(fade.start, target))
      moved = u16(distance * fade.steps_by(@now) / (fade.length / 1ms))
      if target > fade.start { fade.start + moved } else { fade.start - moved }
    }
  }
}

fn Model.sent_level(self, level: Level) -> u16 {
  frame = @frames[@frames.size - 1]
  coarse = u16(frame.bytes[frame.address + level.coarse - 2])
  if level.fine is some(fine) {
    (coarse << 8) | u16(frame.bytes[frame.address + fine - 2])
  } else {
    coarse
  }
}

// The command that the latest frame fires: the first to complete a hold since the value was let go.
fn Model.command(self) -> Size? {
  control = try @fixture.control
  at = @address + control.channel - 2
  for index, command in control.commands {
    is_outside = @frames.map(frame => frame.is_outside(at, command))
    lets_go = List.filled_by(
      @frames.size,
      i => i > @frames_before_move and is_outside[i - 1] and is_outside[i],
    )
    let_go = lets_go.find_last_where(each => each) else continue
    from = let_go + 1
    completes = List.filled_by(@frames.size - from, i => @is_held(from + i, at, command))
    if completes.find(true) is some(first) and first == completes.size - 1 { return index }
  }

  none
}

// Whether this sound frame ends a full hold.
fn Model.is_held(self, last: Int, at: Int, command: Command) -> Bool {
  if @frames[last].is_outside(at, command) { return false }
  var start = last
  while start > 0 and not @is_broken_before(start, at, command) { start -= 1 }
  @frames[last].times[at] - @frames[start].times[at] >= command.hold
}

fn Model.is_broken_before(self, index: Int, at: Int, command: Command) -> Bool {
  @frames[index - 1].is_outside(at, command)
    or @frames[index].end() - @frames[index - 1].end() > 250ms
    or @short_frames.any(((place, short)) => place == index and short.is_outside(at, command))
}

fn pick<T: Copy>(edit rng: random.Rng, choices: [T]) -> T { choices[rng.below(choices.size)] }

fn random_fixture(edit rng: random.Rng) -> Fixture {
  var channels = List.filled_by(8, i => i + 1), map = List<Level>()
  rng.shuffle(edit channels)
  for i in 0..rng.below(4) {
    map.push(Level {
      coarse: channels[2 * i],
      fine: if rng.chance(0.5) { channels[2 * i + 1] } else { none },
      home: u16(rng.below(256)),
      stays_on_loss: rng.chance(0.5),
    })
  }

  commands = [
    Command { low: 10, high: 19, hold: pick(edit rng, [0s, 2ms, 300ms]) },
    Command { low: 20, high: 20, hold: pick(edit rng, [1ms, 100ms]) },
  ]

  has_control = map.is_empty() or rng.chance(0.8)
  Fixture {
    levels: map,
    control: if has_control { Control { channel: channels[7], commands } } else { none },
    loss_delay: pick(edit rng, [0s, 1ms, 300ms]),
  }
}

// The times are near those of a frame, of the gaps between frames, and of the signal's limits.
fn add_fades(edit rng: random.Rng, edit fixture: Fixture) {
  times = [0s, 1ms, 3ms, 250ms, 251ms, 600ms, 2s, 10m]
  for edit level in fixture.levels {
    level.fade_home = pick(edit rng, times)
    level.fade_back = pick(edit rng, times)
  }
}

// Mostly sound frames, with a control value that tends to stay put, and faults near each limit.
fn random_traffic(edit rng: random.Rng, control_slot: Int) -> List<Timed> {
  var events = List<Timed>(), control_value = u8(0)
  for _ in 0..60 {
    if rng.chance(0.2) { control_value = pick(edit rng, [u8(9), 10, 19, 20, 21]) }
    var frame: List<Timed> = [
      Timed { event: :low(pick(edit rng, [200us, 1ms])), elapsed: 1ms },
      Timed { event: :byte(0), elapsed: pick(edit rng, [120us, 150us]) },
    ]

    is_short = rng.chance(0.1)
    strays = is_short and rng.chance(0.5)
    for slot in 1..=if is_short { rng.below(12) } else { 12 } {
      value = if slot == control_slot and not strays { control_value } else { u8(rng.below(256)) }
      frame.push(Timed { event: :byte(value), elapsed: pick(edit rng, [40us, 55us, 70us]) })
    }

    while rng.chance(0.3) { damage(edit rng, edit frame) }
    events.append(frame)
    events.push(Timed {
      event: :tick,
      elapsed: pick(edit rng, [0s, 0s, 1ms, 100ms, 100ms, 248ms, 550ms]),
    })
  }

  events
}

fn damage(edit rng: random.Rng, edit frame: List<Timed>) {
  at = rng.below(frame.size)
  event = pick(edit rng, [
    Event.error,
    :tick,
    :byte(0),
    :byte(20),
    :low(199us),
    :low(300us),
    :low(1001us),
  ])
  elapsed = pick(edit rng, [0us, 1us, 39us, 71us, 119us, 135us, 151us])
  match rng.below(3) {
    0 => frame[at].event = event
    1 => frame[at].elapsed = elapsed
    else => frame.insert(at, Timed { event, elapsed })
  }
}

// Returns how many commands fired. A move is the index of an event, and an address to set before
// it.
fn compare(fixture: Fixture, address: Int, events: [Timed], moves: [(Size, Int)] = []) -> Int {
  var receiver = Receiver.new(fixture, address), model = Model.new(fixture, address), commands = 0
  for at, timed in events {
    signal_before = model.signal()
    levels_before = levels(receiver)
    for (place, to) in moves {
      if place == at { compare_move(edit receiver, edit model, to) }
    }

    report = receiver.receive(timed.event, timed.elapsed)
    is_applied = model.receive(timed)
    expect (report.frame == :applied) == is_applied
    expect report.command == if is_applied { model.command() } else { none }
    expect report.signal
      == if model.signal() != signal_before { some(model.signal()) } else { none }
    expect report.signal_went == model.signal_went
    expect receiver.signal() == model.signal()
    expect levels(receiver) == List.filled_by(fixture.levels.size, i => model.level(i))
    expect receiver.is_fading() == model.is_fading()
    has_gone = model.signal() == :gone and signal_before != :gone
    expect report.has_new_levels() == (is_applied or has_gone or model.has_fade_step)
    expect report.has_fade_step == model.has_fade_step
    expect report.has_new_levels() or levels(receiver) == levels_before
    if report.command is not none { commands += 1 }
  }

  commands
}

fn compare_move(edit receiver: Receiver, edit model: Model, address: Int) {
  report = receiver.set_address(address)
  skips = model.set_address(address)
  expect report == if skips { Report { frame: :skipped(:address_changed) } } else { Report {} }
  expect receiver.address == address and receiver.signal() == model.signal()
  expect levels(receiver) == List.filled_by(model.motions.size, i => model.level(i))
  expect receiver.is_fading() == model.is_fading()
}

test "the receiver agrees with the model on a troubled line" {
  has_fades = each(false, true)
  var commands = 0
  for seed in 0..400 {
    var rng = random.new(seed)
    var fixture = random_fixture(edit rng)
    if has_fades { add_fades(edit rng, edit fixture) }
    address = rng.between(1, 4)
    control_slot = address + (fixture.control?.channel else 1) - 1
    commands += compare(fixture, address, random_traffic(edit rng, control_slot))
  }

  expect commands > 400  // Or else the traffic has become too rough to try the holds.
}

test "the receiver agrees with the model while its address changes" {
  (has_fades, trips) = (each(false, true), each(2, 30))
  var commands = 0
  for seed in 0..200 {
    var rng = random.new(seed)
    var fixture = random_fixture(edit rng), moves = List<(Size, Int)>()
    if has_fades { add_fades(edit rng, edit fixture) }
    address = rng.between(1, 4)
    events = random_traffic(edit rng, address + (fixture.control?.channel else 1) - 1)

    // The frames are too short for some of these. Each trip comes back to the desk's commands.
    for _ in 0..trips {
      place = rng.below(events.size)
      moves.push((place, rng.between(1, 8)))
      moves.push((place + pick(edit rng, [0, 1, 5, 50]), address))
    }

    commands += compare(fixture, address, events, moves)
  }

  expect commands > 20
}

// Random traffic seldom changes the control value in frame after frame.
test "the receiver agrees with the model on every short run of control values" {
  // 0 is no command's value. The last command fires on the second frame of a hold.
  commands = [
    Command { low: 1, high: 1, hold: 0s },
    Command { low: 2, high: 2, hold: 0s },
    Command { low: 3, high: 3, hold: 1us },
  ]

  fixture = Fixture { levels: [], control: Control { channel: 1, commands } }
  frames = 7
  for run in 0..4.pow(frames) {
    values = List.filled_by(frames, i => u8(run / 4.pow(i) % 4))
    _ = compare(fixture, 1, values.flat_map(value => desk.frame([value])))
  }
}

test "the receiver agrees with the model on arbitrary events" (
  seed: u16,
  noise: List<(Event, u32)>,
) {
  var rng = random.new(seed)
  var fixture = random_fixture(edit rng)
  var events = random_traffic(edit rng, fixture.control?.channel else 1)
  for (event, micros) in noise {
    events.insert(rng.below(events.size), Timed { event, elapsed: Int(micros) * 1us })
  }

  _ = compare(fixture, 1, events)
  add_fades(edit rng, edit fixture)
  _ = compare(fixture, 1, events)
}
