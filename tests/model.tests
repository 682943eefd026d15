// Compares the receiver with a plain one that stores everything, and works out each answer afresh.
// Its numbers are the README's, and it calls none of the package's code.

import random

import dimmer { Command, Control, Event, Fixture, Level, Receiver, Signal }
import ../desk { Timed }
import ./helpers { levels }

data Heard { event: Event, at: Duration }

// A sound or short frame: its level bytes, and when each arrived.
data Frame { bytes: List<u8>, times: List<Duration> }

fn Frame.end(self) -> Duration { @times[@times.size - 1] }

fn Frame.is_outside(self, at: Int, command: Command) -> Bool {
  @bytes.get(at) is some(value) and not (command.low <= value <= command.high)
}

type Model {
  fixture: Fixture,
  address: Int,
  now: Duration = 0s,
  since_low: List<Heard> = [],
  frames: List<Frame> = [],
  // Each comes with the number of sound frames before it.
  short_frames: List<(Size, Frame)> = [],
}

// Returns whether a frame was applied.
fn Model.receive(edit self, timed: Timed) -> Bool {
  @now += timed.elapsed
  if timed.event == :tick { return false }
  if timed.event is :low(length) {
    is_cut_short = 200us <= length <= 1ms and @since_low.size < @last_slot() + 2
    if is_cut_short and clean_frame(@since_low) is some(short) {
      @short_frames.push((@frames.size, short))
    }

    @since_low.clear()
  }

  @since_low.push(Heard { event: timed.event, at: @now })
  if @since_low.size != @last_slot() + 2 { return false }
  frame = clean_frame(@since_low) else return false
  @frames.push(frame)
  true
}

fn Model.last_slot(self) -> Int {
  var last = @fixture.control?.channel else 1
  for level in @fixture.levels { last = max(max(last, level.coarse), level.fine else 1) }
  @address + last - 1
}

fn clean_frame(heard: [Heard]) -> Frame? {
  if heard.size < 2 { return none }
  :low(length) = heard[0].event else return none
  if length < 200us or length > 1ms { return none }
  if heard[1].event != :byte(0) or not (120us <= heard[1].at - heard[0].at <= 150us) { return none }
  var frame = Frame { bytes: [], times: [] }
  for i in 2..heard.size {
    :byte(value) = heard[i].event else return none
    if not (40us <= heard[i].at - heard[i - 1].at <= 70us) { return none }
    frame.bytes.push(value)
    frame.times.push(heard[i].at)
  }

  frame
}

fn Model.signal(self) -> Signal {
  frame = @frames.last() else return :waiting
  silence = @now - frame.end()
  if silence <= 250ms {
    :present
  } else if silence <= 250ms + @fixture.loss_delay {
    :lost
  } else {
    :gone
  }
}

fn Model.level(self, level: Level) -> u16 {
  frame = @frames.last() else return level.home
  if @signal() == :gone and not level.stays_on_loss { return level.home }
  coarse = u16(frame.bytes[@address + level.coarse - 2])
  if level.fine is some(fine) {
    (coarse << 8) | u16(frame.bytes[@address + fine - 2])
  } else {
    coarse
  }
}

// The command that the latest frame fires: the first to complete a hold since the value was let go.
fn Model.command(self) -> Size? {
  control = try @fixture.control
  at = @address + control.channel - 2
  for index, command in control.commands {
    is_outside = @frames.map(frame => frame.is_outside(at, command))
    lets_go = List.filled_by(@frames.size, i => i > 0 and is_outside[i - 1] and is_outside[i])
    let_go = lets_go.find_last_where(each => each) else continue
    from = let_go + 1
    completes = List.filled_by(@frames.size - from, i => @is_held(from + i, at, command))
    if completes.find(true) is some(first) and first == completes.size - 1 { return index }
  }

  none
}

// Whether this sound frame ends a full hold.
fn Model.is_held(self, last: Int, at: Int, command: Command) -> Bool {
  if @frames[last].is_outside(at, command) { return false }
  var start = last
  while start > 0 and not @is_broken_before(start, at, command) { start -= 1 }
  @frames[last].times[at] - @frames[start].times[at] >= command.hold
}

fn Model.is_broken_before(self, index: Int, at: Int, command: Command) -> Bool {
  @frames[index - 1].is_outside(at, command)
    or @frames[index].end() - @frames[index - 1].end() > 250ms
    or @short_frames.any(((place, short)) => place == index and short.is_outside(at, command))
}

fn pick<T: Copy>(edit rng: random.Rng, choices: [T]) -> T { choices[rng.below(choices.size)] }

fn random_fixture(edit rng: random.Rng) -> Fixture {
  var channels = List.filled_by(8, i => i + 1), map = List<Level>()
  rng.shuffle(edit channels)
  for i in 0..rng.below(4) {
    map.push(Level {
      coarse: channels[2 * i],
      fine: if rng.chance(0.5) { channels[2 * i + 1] } else { none },
      home: u16(rng.below(256)),
      stays_on_loss: rng.chance(0.5),
    })
  }

  commands = [
    Command { low: 10, high: 19, hold: pick(edit rng, [0s, 2ms, 300ms]) },
    Command { low: 20, high: 20, hold: pick(edit rng, [1ms, 100ms]) },
  ]

  has_control = map.is_empty() or rng.chance(0.8)
  Fixture {
    levels: map,
    control: if has_control { Control { channel: channels[7], commands } } else { none },
    loss_delay: pick(edit rng, [0s, 1ms, 300ms]),
  }
}

// Mostly sound frames, with a control value that tends to stay put, and faults near each limit.
fn random_traffic(edit rng: random.Rng, control_slot: Int) -> List<Timed> {
  var events = List<Timed>(), control_value = u8(0)
  for _ in 0..60 {
    if rng.chance(0.2) { control_value = pick(edit rng, [u8(9), 10, 19, 20, 21]) }
    var frame: List<Timed> = [
      Timed { event: :low(pick(edit rng, [200us, 1ms])), elapsed: 1ms },
      Timed { event: :byte(0), elapsed: pick(edit rng, [120us, 150us]) },
    ]

    is_short = rng.chance(0.1)
    strays = is_short and rng.chance(0.5)
    for slot in 1..=if is_short { rng.below(12) } else { 12 } {
      value = if slot == control_slot and not strays { control_value } else { u8(rng.below(256)) }
      frame.push(Timed { event: :byte(value), elapsed: pick(edit rng, [40us, 55us, 70us]) })
    }

    while rng.chance(0.3) { damage(edit rng, edit frame) }
    events.append(frame)
    events.push(Timed {
      event: :tick,
      elapsed: pick(edit rng, [0s, 0s, 1ms, 100ms, 100ms, 248ms, 550ms]),
    })
  }

  events
}

fn damage(edit rng: random.Rng, edit frame: List<Timed>) {
  at = rng.below(frame.size)
  event = pick(edit rng, [
    Event.error,
    :tick,
    :byte(0),
    :byte(20),
    :low(199us),
    :low(300us),
    :low(1001us),
  ])
  elapsed = pick(edit rng, [0us, 1us, 39us, 71us, 119us, 135us, 151us])
  match rng.below(3) {
    0 => frame[at].event = event
    1 => frame[at].elapsed = elapsed
    else => frame.insert(at, Timed { event, elapsed })
  }
}

// Returns how many commands fired.
fn compare(fixture: Fixture, address: Int, events: [Timed]) -> Int {
  var receiver = Receiver.new(fixture, address), model = Model { fixture, address }, commands = 0
  for timed in events {
    signal_before = model.signal()
    levels_before = levels(receiver)
    report = receiver.receive(timed.event, timed.elapsed)
    is_applied = model.receive(timed)
    expect (report.frame == :applied) == is_applied
    expect report.command == if is_applied { model.command() } else { none }
    expect report.signal
      == if model.signal() != signal_before { some(model.signal()) } else { none }
    expect receiver.signal() == model.signal()
    expect levels(receiver) == fixture.levels.map(level => model.level(level))
    has_gone = model.signal() == :gone and signal_before != :gone
    expect report.has_new_levels() == (is_applied or has_gone)
    expect report.has_new_levels() or levels(receiver) == levels_before
    if report.command is not none { commands += 1 }
  }

  commands
}

test "the receiver agrees with the model on a troubled line" {
  var commands = 0
  for seed in 0..400 {
    var rng = random.new(seed)
    fixture = random_fixture(edit rng)
    address = rng.between(1, 4)
    control_slot = address + (fixture.control?.channel else 1) - 1
    commands += compare(fixture, address, random_traffic(edit rng, control_slot))
  }

  expect commands > 400  // Or else the traffic has become too rough to try the holds.
}

// Random traffic seldom changes the control value in frame after frame.
test "the receiver agrees with the model on every short run of control values" {
  // 0 is no command's value. The last command fires on the second frame of a hold.
  commands = [
    Command { low: 1, high: 1, hold: 0s },
    Command { low: 2, high: 2, hold: 0s },
    Command { low: 3, high: 3, hold: 1us },
  ]

  fixture = Fixture { levels: [], control: Control { channel: 1, commands } }
  frames = 7
  for run in 0..4.pow(frames) {
    values = List.filled_by(frames, i => u8(run / 4.pow(i) % 4))
    _ = compare(fixture, 1, values.flat_map(value => desk.frame([value])))
  }
}

test "the receiver agrees with the model on arbitrary events" (
  seed: u16,
  noise: List<(Event, u32)>,
) {
  var rng = random.new(seed)
  fixture = random_fixture(edit rng)
  var events = random_traffic(edit rng, fixture.control?.channel else 1)
  for (event, micros) in noise {
    events.insert(rng.below(events.size), Timed { event, elapsed: Int(micros) * 1us })
  }

  _ = compare(fixture, 1, events)
}
