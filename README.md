# dimmer

This Stet package is the receiving end of a stage lighting cable, for a light's firmware to import. A
lighting desk sends hundreds of unlabeled bytes down the cable, over and over, and only a few of them
are for your light. The package picks those out as they pass, and turns them into levels, such as
intensity and pan, and commands, such as reset. It ignores damaged frames, and fades the light to
levels of your choice if the desk goes quiet. It does no I/O and reads no clock, so you tell it what
happened on the cable, and when.

**It can't yet be built for a microcontroller, or for any 32-bit processor,** since Stet has no target
for them.

## The words on this page

- A **frame** is one round of bytes from the desk. It starts with a long low pulse, the **break**.
  Then come a type byte and up to 512 more bytes, whose places are the **slots**, numbered from 1.
- A **fixture** is your light, and its **channels** are the bytes that it uses. Its **address** is the
  slot of its channel 1, so at address 101, channel 3 is slot 103.
- A **level** is one thing that the desk sets. It has a **coarse** channel, and a **fine** one too if
  it takes two bytes. Its **home** is its value when there's no desk.
- A **command** is a range of values on the fixture's **control channel**. It fires when the desk has
  held such a value for long enough.
- A frame is **sound** if it has type 0, and is on time with no line error as far as the fixture's
  last channel. As soon as that channel arrives, the frame is **applied** to all the levels at once.
  Any other frame is **skipped**.

## Running it

Make a project, and add the package to it:

```sh
stet new lamp tool empty
cd lamp
stet add PATH/TO/THIS/FOLDER stage/dimmer
```

Put this in src/main.stet, and run it with `stet run`:

```stet
import stage/dimmer { Command, Control, Fixture, Level, Receiver }
import stage/dimmer/desk

fn show(receiver: Receiver) { Console.print("{receiver.level(0)} {receiver.level(1)}") }

fn main() {
  intensity = Level { coarse: 1 }
  pan = Level { coarse: 2, fine: 3, home: 0x8000, stays_on_loss: true }
  reset = Command { low: 200, high: 209, hold: 3s }
  fixture = Fixture { levels: [intensity, pan], control: Control { channel: 4, commands: [reset] } }

  // At address 2, the fixture's channel 1 is slot 2.
  var receiver = Receiver.new(fixture, 2)
  show(receiver)  // The levels start at home, and there may never be a desk.

  // The simulated desk stands in for your UART and timer.
  for timed in desk.frame([99, 255, 0x12, 0x34, 0, 99]) {
    report = receiver.receive(timed.event, timed.elapsed)
    if report.has_new_levels() { show(receiver) }
    if report.command == 0 { Console.print("reset") }
  }
}
```

It prints `0 32768` and then `255 4660`. For a longer show, with noise, a reset and a pulled cable,
run `stet run demo/main.stet` in this package's folder.

## Calls

| Call | What it does |
|-|-|
| `Receiver.new(fixture, address)` | It makes a receiver, or fails with a `BadFixture`. |
| `receive(event, elapsed)` | It takes an event and the time since the previous one, which can't be negative. It returns a `Report`. |
| `level(index)` | It gives a level's value, by its place in the fixture's list. That's up to 255, or 65,535 with a fine channel. |
| `level_count()` | It gives the number of levels in that list. |
| `signal()` | It gives `:waiting`, `:present`, `:lost` or `:gone`. |
| `is_fading()` | It says whether any level's fade is still running. |
| `set_address(address)` | It moves all the fixture's channels, and returns a `Report`. It fails with the `BadFixture` that `new` would give for this address. |
| `address` | This field is the address that the receiver has now. |

An event is `:byte(value)` when a byte has arrived, `:low(length)` when a low pulse has ended, `:error`
when the UART reports one, or `:tick` when only time has passed. Send ticks while the line is quiet,
or a lost signal goes unnoticed and a fade stands still.

`new` refuses an address that's outside the 512 slots, or that puts a channel past them. It also
refuses a fixture that has no channels or uses one twice, a one-byte level whose `home` is over 255, a
fade time that isn't a whole number of milliseconds up to 10 minutes, and a command whose range is
empty or overlaps another.

A negative `elapsed`, `hold`, `loss_delay` or fade time, a channel outside 1 to 512, or an index past
the last level is the caller's mistake. Those are checked at run time, and panic.

### Reports

Read the levels once after `new`, and again whenever a report's `has_new_levels()` is true. A report
also has these fields:

| Field | What it says |
|-|-|
| `frame` | It's the frame's **verdict**, `:applied` or `:skipped(reason)`, if this call reached one. |
| `command` | It's the index of the command that fired, if one did. |
| `signal` | It's the state that the call ends in, but only if that differs from the state before it. |
| `signal_went` | It's true once each time the signal becomes `:gone`, in that call's report, even if the same call brings it back. Use it to log why the lamp went dark. |
| `has_fade_step` | It's true if a running fade reached another whole millisecond. |

A frame is skipped for one of these reasons:

| Verdict | What happened |
|-|-|
| `:skipped(:line_error)` | There was an `:error`, or a low pulse that wasn't a break. |
| `:skipped(:mistimed)` | A byte came too early or too late. |
| `:skipped(:too_short)` | The next break came before the fixture's last channel, with no other fault. This page calls such a frame **short**. |
| `:skipped(:other_type(value))` | The type byte wasn't 0, so the frame doesn't carry levels. |
| `:skipped(:address_changed)` | `set_address` came too late for this frame to be read. |

## Timing

The timing scheme is invented, and isn't DMX512's. Every limit is inclusive.

- A break is 200 us to 1 ms long. Any other low pulse is a line error.
- The type byte ends 120 to 150 us after the break does.
- Each later byte ends 40 to 70 us after the byte before it.

The limits are tight so that timing exposes a byte or a break that went missing, so take your times
from a capture timer. There's no checksum, so a flipped bit that the UART doesn't notice is applied.

## Signal loss

The signal is `:waiting` until the first sound frame, and the levels are at `home`. It's then
`:present`. After more than 250 ms with no frame that counts, it's `:lost`, and the levels are kept.
After the fixture's `loss_delay` (2 s by default) as well, it's `:gone`, and they go home, apart from
those marked `stays_on_loss`. The next sound frame brings them back. Every sound frame counts, and so
can one that a [change of address](#changing-the-address) skips.

## Fades

Each level has a time to fade home and a time to fade back, as in
`Level { coarse: 1, fade_home: 4s, fade_back: 1s }`. Both are 0s by default, which means at once. A
fade starts from the value that the level is showing. After n whole milliseconds of a fade of T, it
has moved n / T of the way to its target, rounded down. A two-byte level fades as one number.

- **A fade home** starts when 250 ms and the `loss_delay` have passed since the latest frame that
  counted, however much later your next call is. A level that `stays_on_loss` stops where it is
  instead.
- **A fade back** starts for every level with the first sound frame after power-up, or after the
  signal has gone. Its target is the level's value in the latest sound frame, so a later frame moves
  the target, but not the start or the clock. It carries on while the signal is only `:lost`, and a
  frame that ends such a loss starts no fade. Once it's over, the level follows each frame at once.

If the signal goes or returns during a fade, the new one takes over from the value showing at that
moment. A fade runs for its full time even if it has nowhere to go, and each call in which it reaches
another whole millisecond reports new levels. To switch a lamp off after it has faded home, wait
until `signal()` is `:gone` and `is_fading()` is false.

## Commands

A command fires on the first sound frame whose control byte comes at least `hold` after the first
one in its range, if every sound frame between was in that range too. Signal loss restarts the hold,
and so does one sound or short frame whose control byte is outside the range.

A command can't fire again, or at all after power-up or a change of address, until it has been **let
go**. Otherwise a reset that restarts the firmware would fire again and again. Letting go takes two
sound frames in a row with values outside the command's range, and it then stays let go until it
fires. The two values needn't be the same, and a skipped frame or a loss of signal between them
neither counts nor breaks the row. Each command is judged by itself: a value in another's range counts
as one of the two, and starts that other command's hold at once, if it has itself been let go.

So one stray frame can't repeat a reset. The limit is that two wrong sound frames in a row still pass
for letting go, and a desk that lets go for only one frame gets no second reset.

## Changing the address

Call `set_address` between any two events, as often as you like, as for each press of a button:

```stet
_ = receiver.set_address(receiver.address + 1) catch fault {
  Log.line("{fault}")  // The fixture doesn't fit there, so the address stays as it was.
}
```

It takes effect at once, and the next frame that's applied sets the levels from the new address. It
isn't an event, so it doesn't restart `elapsed`. The call moves no clock, allocates nothing and
changes no level, and its report is empty unless it skips a frame. The signal keeps its state, no fade
starts, and one that's running carries on. A refused address changes nothing, and nor does the one
that the receiver already has. After any other, these rules apply:

- **A frame that's under way** is read at the new address, if none of the channels there has passed.
  Otherwise it's no longer sound or short, and the call reports it as `:skipped(:address_changed)`.
  A frame that already has its verdict isn't read again.
- **A frame that's skipped in this way still counts for the signal.** It counts once, on the first
  byte after the change that's at or past the fixture's last channel, at the address that the fixture
  has by then. It has to keep to the limits, with no line error, as far as that byte. The time to
  signal loss then starts again, and a `:lost` signal becomes `:present`. One that's `:waiting` or
  `:gone` stays so until a frame is applied. The frame sets no level or target, starts no fade, counts
  for no command, and gets no second verdict.
- **A higher address comes later in the frame,** so one wait for a frame can grow by up to 36 ms. That
  does no harm if full frames come at most 200 ms apart. But with a frame every 240 ms and a
  `loss_delay` of 0s, going from 1 to 509 can turn the lamp off for 15 ms.
- **Commands start as at power-up.** A hold doesn't carry over, and each command has to be let go at
  the new address before it can fire. So stepping onto a slot that has the reset value fires nothing,
  and nor does stepping away from a held reset and back.

## Cost

A receiver's memory is in proportion to its own channels, and is allocated by `new`. An event takes
2 to 5 ns on a desktop processor, as measured by bench/main.stet over an hour of full frames, and
ten minutes of a fade. A fading level is worked out when you read it, so only the byte that starts a
fade back visits every level. A change of address visits every channel, and takes about 0.25 us for
511 of them.

## What's proved

The proofs cover every fixture that `Receiver.new` accepts, with any changes of address between the
events. `stet prove --thorough` checks them. Those about a series of calls are in laws/, and
proved.stet is the guide to them.

### The three promises

1. **A two-byte level never mixes bytes from different frames.** When a frame is applied, every level,
   or its target if it's fading back, comes from its own slots in that frame. If a desk keeps to the
   limits, any of its bytes and breaks may go missing whole, and that can't mix two of its frames or
   shift a slot, even if the UART reports nothing.
2. **A frame with a line error before the fixture's last channel changes nothing.** It fires no
   command, and does no more to the levels and the signal than the same time of silence, however the
   address changes.
3. **A reset fires only after its value has been held for the full time, and then only once.** No
   command fires before its value has been in every sound frame for that time, with no other value in
   a short one. It has to be let go before it fires again, even across signal loss, and after a
   restart or a change of address.

### Frames

- A frame is applied exactly when it's sound and no change of address has skipped it.
- Each frame gets exactly one verdict, by the next break at the latest. A skipped frame is reported
  by the first event or change of address that spoils it, with the right reason.
- An event that doesn't apply a frame fires no command. Unless it counts a frame for the signal, it
  does just what a tick would to the levels and the signal.

### The signal

- The signal is `:lost` and `:gone` at exactly the times given above, and the next sound frame brings
  it back. A frame that a change of address skips counts for it just as described above. A level with
  no fade times has its value from the latest sound frame until the signal is gone, and then goes home
  unless it `stays_on_loss`.
- A call reports the signal's state just when it differs from the state before the call.
- `signal_went` is true just in the call in which the signal goes, even if that call brings it back.
  An extra tick can bring that report forward, but can't hide or repeat it.

### Levels and fades

- Every level starts at home, and at every moment is just where the rules for fades put it.
  `is_fading()` is true while its fade runs.
- A fading level is between its start and its target. While the target is steady, it never turns
  back, and it's there when the time is up.
- An extra tick before an event makes no difference to the levels at that event, or after it.
- With no fade times, no fade ever runs, and `has_new_levels()` is true just when a frame is applied
  or the signal becomes `:gone`.
- No level changes unless `has_new_levels()` is true.

### Holding a command

- A command fires exactly when the rules above say, and only those in the fixture's list ever fire.
- While the desk holds a command, wrong values in sound frames can't make it fire a second time, or
  after a restart, so long as no two of those frames are in a row.
- Whatever came before, if the desk lets go for two sound frames and then keeps an unbroken hold, all
  with no change of address, the command fires on the first sound frame that makes up the full time,
  and on no other.

### Fixtures and addresses

- `Receiver.new` accepts every fixture that keeps the rules above, and no other. The reason that it
  gives for a refusal is true, though a fixture may have other faults too.
- `set_address` refuses an address just when `new` would, and for the same reason. A refused address,
  or the one that it already has, changes nothing.
- The call to `set_address` changes no level and fires no command. Until a frame next counts for the
  signal, the levels, the fades and the signal do just what they would in silence.
- From any frame that's applied, and for as long as the desk then sends full, faultless level frames
  whose breaks end at most 200 ms apart, the signal stays `:present`, however the address changes.

### Crashes and memory

- No series of calls can make `receive` or `set_address` panic or hang, if `elapsed` is never
  negative. The compiler also checks that they never allocate, in a native build of this package.
- Only the fixture's own channels are stored. The value of any other byte leaves no trace in the
  receiver, apart from whether a type byte was 0.

## Where the proofs stop

- **Time only passes when you call `receive`.** The signal can go from `:present` to `:gone` with no
  report of `:lost`. If it's only lost, and returns within one call, that isn't reported at all, though
  it restarts a hold.
- **A hold is judged by sound and short frames alone.** Nothing is proved about what else was on the
  wire, and sound frames can be 250 ms apart. Say that a frame comes every 25 ms, and every eighth is
  sound and has the reset value. The reset fires, even if the other seven had 0 on the control
  channel before a line error or a mistimed byte spoiled them.
- The proof of when commands fire covers 30,000 years of running.
- The proofs take the events and their times as given. A flipped bit that the UART doesn't report is
  applied. On the control channel, one such frame can restart a hold, or fire another command whose
  `hold` is 0s. Two in a row can pass for letting go, even with skipped frames or a loss of signal
  between them. A reset that the desk is still holding then fires again after another full hold.
- The proof about missing bytes and breaks is for a cable with no other fault, and leaves out one
  that's only partly lost. A short circuit as long as a break, then an outage, and then a 0 at the
  right time look just like the start of a frame. The levels and the control byte would come from the
  wrong slots. **That outage can be a single lost byte.** Say that a lamp is on slot 1, and bytes come
  every 70 us. The desk sends 10, four bytes that a short of 280 us covers, and then 77, 0 and 255. If
  the 77 is silently lost, the lamp goes to 255.

## What's only tested

`stet test --scripts` runs the tests. These things are tested, and not proved:

- A `BadFixture` has the right wording, and this page's examples run as shown.
- With fade times, `has_new_levels()` is true just when a frame is applied, the signal becomes `:gone`
  or a running fade reaches another millisecond, and `has_fade_step` is true just for the last of
  those. `is_fading()` is false whenever no fade is running.
- A short circuit that's reported only as a `:low` pulse makes no wrong level, even one as long as a
  break. tests/cable.tests tries those of 10 us to 1.1 ms, at every 10 us of two frames.
- `new` sets no room aside for other slots. With no control channel, it asks the heap for under 100
  bytes a level, wherever their channels are, and a whole receiver for one level takes under 512.

The whole receiver is also compared with a plain model, on long runs of damaged frames, with and
without fades and changes of address. That an ordinary byte costs the same for any number of levels
is only measured, by bench/main.stet.
