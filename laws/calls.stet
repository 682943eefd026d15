// The calls that firmware can make, and how the laws make them on a real receiver.

part of proved

// The firmware may ask for any address between any two events.
pub type Call = receive(Timed) | set_address(Int)

fn Call.elapsed(self) -> Span {
  if self is :receive(timed) { timed.elapsed } else { 0s }
}

// Makes the call on a real receiver. A refused address reports nothing.
fn call_receiver(call: Call, edit receiver: Receiver) -> Report {
  match call {
    :receive(timed) => receiver.receive(timed.event, timed.elapsed)
    :set_address(address) => receiver.set_address(address) catch _ { Report {} }
  }
}

fn play_to_both(edit a: Receiver, edit b: Receiver, calls: [Call]) {
  proved require a.acts_like(b)
  claim a.acts_like(b)

  for call in calls { call_both(call, edit a, edit b) }
}

fn call_both(call: Call, edit a: Receiver, edit b: Receiver) {
  proved require a.acts_like(b)
  claim a.acts_like(b)

  _ = call_receiver(call, edit a)
  _ = call_receiver(call, edit b)

  // The same address moves both sets of slots alike. Without this, the proof takes a long search.
  prove a.address == b.address
  prove if call is :set_address(_) { a.acts_like(b) }
}

spec fn look_alike(a: Receiver, b: Receiver) -> Bool {
  a.is_fading() == b.is_fading()
    and a.level_count() == b.level_count()
    and every i in 0..a.level_count() { a.level(i) == b.level(i) }
}
