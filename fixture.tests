test "a map may have gaps, and be in any order" {
  fixture = Fixture { levels: [Level { coarse: 6, fine: 2 }, Level { coarse: 1 }] }
  expect fixture.slots(1) == [1, 2, 6]
  expect fixture.slots(507) == [507, 508, 512]
}

test "every channel has to fit in the frame" {
  fixture = Fixture { levels: [Level { coarse: 1, fine: 2 }] }
  expect fixture.slots(512) fails :past_last_slot(2)
  address = each(0, 513, Int.min_value(), Int.max_value())
  expect fixture.slots(address) fails :bad_address(_)
}

test "a channel has one use" {
  expect Fixture { levels: [Level { coarse: 3, fine: 3 }] }.slots(1) fails :channel_used_twice(3)
  shared = Fixture { levels: [Level { coarse: 1, fine: 2 }, Level { coarse: 2 }] }
  expect shared.slots(9) fails :channel_used_twice(2)
}

test "a one-byte level's home fits in a byte" {
  expect Fixture { levels: [Level { coarse: 1, home: 255 }] }.slots(1) == [1]
  expect Fixture { levels: [Level { coarse: 1, home: 256 }] }.slots(1) fails :home_too_high(1)
}

fn with_fades(fade_home: Span, fade_back: Span, stays_on_loss: Bool = false) -> Fixture {
  Fixture { levels: [Level { coarse: 2, fine: 3, stays_on_loss, fade_home, fade_back }] }
}

test "a fade may take any whole number of milliseconds, up to 10 minutes" {
  expect with_fades(each(0s, 1ms, 10m), each(0s, 1ms, 10m)).slots(1) == [2, 3]
}

test "a fraction or a longer fade is refused, even if the level would never use it" {
  time =
    each(1us, 999us, 1500us, 10m - 1us, 10m + 1us, 10m + 1ms, Duration.from_ms(Int.max_value()))
  stays_on_loss = each(false, true)
  expect with_fades(time, 0s, stays_on_loss).slots(1) fails :bad_fade_time(2)
  expect with_fades(10m, time, stays_on_loss).slots(each(1, 100)) fails :bad_fade_time(2)
}

expect Fixture { levels: [] }.slots(1) fails :no_channels

fn with_control(channel: Channel, ranges: [(u8, u8)]) -> Fixture {
  commands = ranges.map(((low, high)) => Command { low, high, hold: 1s })
  Fixture { levels: [Level { coarse: 1 }], control: Control { channel, commands } }
}

test "the control channel is part of the map, and each of its values has one meaning" {
  expect with_control(3, [(10, 19), (0, 9), (20, 20)]).slots(5) == [5, 7]
  expect with_control(1, []).slots(5) fails :channel_used_twice(1)
  expect with_control(2, []).slots(512) fails :past_last_slot(2)
  expect with_control(2, [(0, 9), (11, 10)]).slots(1) fails :empty_command(1)
  overlapping: (u8, u8) = each((0, 10), (19, 30), (12, 13), (0, 255))
  expect with_control(2, [(10, 19), overlapping]).slots(1) fails :commands_overlap(0, 1)
}

test "each of the control channel's 256 values may be a command of its own" {
  ranges = List.filled_by(256, i => (u8(i), u8(i)))
  expect with_control(2, ranges).slots(1) == [1, 2]
  expect with_control(2, ranges + [(77, 77)]).slots(1) fails :commands_overlap(77, 256)
}

test "a fixture may have only a control channel" {
  expect Fixture { levels: [], control: Control { channel: 512, commands: [] } }.slots(1) == [512]
}

test "of several faults, a refusal names the first in the fixture's own order" {
  var fixture = with_control(1, [(9, 0)])
  fixture.levels = [Level { coarse: 1, fine: 1, fade_back: 1us }, Level { coarse: 2, home: 256 }]
  fixture.levels[1].fade_home = 1us
  expect fixture.slots(0) fails :bad_address(0)
  expect fixture.slots(512) fails :bad_fade_time(1)
  fixture.levels[0].fade_back = 0s
  expect fixture.slots(512) fails :channel_used_twice(1)
  fixture.levels[0].fine = none
  expect fixture.slots(512) fails :home_too_high(2)
  fixture.levels[1] = Level { coarse: 2 }
  expect fixture.slots(512) fails :channel_used_twice(1)
  fixture.levels[0].coarse = 3
  expect fixture.slots(512) fails :empty_command(0)
}

fn message(fault: BadFixture) -> Text { "{fault}" }

test message {
  :no_channels            => "the fixture has no channels"
  :bad_address(0)         => "address 0 isn't between 1 and 512"
  :past_last_slot(9)      => "at this address, channel 9 is past slot 512"
  :channel_used_twice(9)  => "channel 9 is used twice"
  :home_too_high(9)       => "channel 9 has one byte, so its home can't be over 255"
  :empty_command(2)       => "command 2's lowest value is above its highest"
  :commands_overlap(1, 2) => "commands 1 and 2 share a value"
  :bad_fade_time(9)       => "channel 9's fade times have to be whole milliseconds, up to 10 minutes"
}
