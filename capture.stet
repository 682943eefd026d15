// Keeps the bytes of a few slots as a frame passes, and shows them only once it has them all.

must not panic

import ./line { Slot, slot_count }

// The three lists line up, and have an item for each slot that's kept.
pub type Capture {
  pub readonly slots: List<Slot>,
  pub readonly live: List<u8>,  // From the latest whole frame.
  staged: List<u8>,             // From the frame that's passing, up to next.
  next: Size = 0,
} where live.size == slots.size and staged.size == slots.size and next < slots.size
  claim rises(@slots)

pub fn Capture.new(take slots: List<Slot>) -> Capture {
  require not slots.is_empty()
  proved require rises(slots)

  size = slots.size
  Capture { slots, live: List.filled(size, u8(0)), staged: List.filled(size, u8(0)) }
}

// Takes each slot of a frame in turn, from slot 1. Returns true if that was the last one wanted.
pub fn Capture.offer(edit self, slot: Slot, value: u8) -> Bool {
  if slot == 1 { @next = 0 }
  if slot != @slots[@next] { return false }
  @staged[@next] = value
  if @next + 1 < @slots.size {
    @next += 1
    return false
  }

  true
}

// Call this once when offer returns true.
pub fn Capture.go_live(edit self) {
  // The next frame overwrites all of staged before it gets here, so nothing has to be copied.
  swap(edit @live, edit @staged)
}

// Moves every slot by the same distance, and drops what's staged. What's live stays.
pub fn Capture.shift(edit self, distance: Int) {
  proved require every slot in @slots { 1 <= slot + distance <= slot_count }
  claim @slots.size == old @slots.size
  claim every i, slot in @slots { slot == (old @slots)[i] + distance }

  for edit slot in @slots { slot += distance }
  @next = 0
}

pub spec fn rises(slots: [Int]) -> Bool {
  every i in 0..slots.size {
    every j in 0..i { slots[j] < slots[i] }
  }
}

// Whether everything that's wanted from a frame so far has been staged. bytes[n] is slot n.
pub spec fn Capture.has_staged(self, bytes: [u8]) -> Bool {
  bytes.size <= 1
    or (@slots[@next] >= bytes.size
      and every i in 0..@next { @slots[i] < bytes.size and @staged[i] == bytes[@slots[i]] })
}

pub spec fn Capture.shows(self, bytes: [u8]) -> Bool {
  every i, slot in @slots { slot < bytes.size and @live[i] == bytes[slot] }
}
