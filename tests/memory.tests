// laws/frames.stet shows that no other fixture's byte is kept. These show that no room is set aside
// for one either.

import bytes
import sim

import dimmer { Fixture, Level, Receiver }
import ../desk
import ./helpers { play }

fn size_after_a_full_frame(levels: [Level], address: Int) -> Int {
  var receiver = Receiver.new(Fixture { levels }, address)
  _ = play(edit receiver, desk.frame(List.filled(512, u8(7))))
  bytes.memory_size(receiver) else panic("a receiver can be measured")
}

test "a whole receiver for one level takes less memory than a frame would" {
  expect size_after_a_full_frame([Level { coarse: 1, fine: 2 }], 1) < 512
}

test "the slots before a fixture, and the gaps in its map, take no memory" {
  (fine, address) = each((2, 511), (512, 1), (400, 100))
  expect size_after_a_full_frame([Level { coarse: 1, fine }], address)
    == size_after_a_full_frame([Level { coarse: 1, fine: 2 }], 1)
}

test "each further level takes under 100 bytes" {
  count = each(2, 8, 256)
  levels = List.filled_by(count, i => Level { coarse: 2 * i + 1, fine: 2 * i + 2 })
  growth = size_after_a_full_frame(levels, 1) - size_after_a_full_frame(levels[..1], 1)
  expect growth < 100 * (count - 1)
}

// Unlike bytes.memory_size, this counts the spare room in a list.
fn heap_size(fixture: Fixture, address: Int = 1) -> Int {
  sim.bytes_allocated(() => { _ = Receiver.new(fixture, address) })
}

test "129 levels take under 100 bytes each, with any spare room in their lists" {
  fixture = Fixture {
    levels: List.filled_by(129, i => Level { coarse: 2 * i + 1, fine: 2 * i + 2 }),
  }

  expect heap_size(fixture) < 100 * 129
}

test "any number of levels, anywhere, asks the heap for under 100 bytes each" {
  width = each(1, 2)
  for count in 1..=512 / width {
    levels = List.filled_by(count, i => Level {
      coarse: width * i + 1,
      fine: if width == 2 { 2 * i + 2 } else { none },
    })

    size = heap_size(Fixture { levels })
    expect count <= size < 100 * count
    expect heap_size(Fixture { levels }, 513 - width * count) == size
  }
}
