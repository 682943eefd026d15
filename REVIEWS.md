# Reviews

## 2027-01-08, at 558e796

**No bug found.** I called the package from a separate program, through `stet add`, and tried:

- README.md's example, the demo, the benchmark, and the seven cases of the ticket on changing the
  address.
- 7,200 random fixtures and 7.4 million calls, against a model of my own that follows README.md.
  They had up to 512 channels, times on and just past each limit, damaged and short frames, fades,
  commands, and 325,000 calls of `set_address` at any point of a frame, refused ones too. Every
  report, level and refusal agreed.
- The 1.8 million of those calls whose runs had no `set_address`, on the package as it was before
  that ticket (c78fe18). The answers were the same.
- Endless times for `elapsed`, `hold` and `loss_delay`, with no panic. In a caller's test, neither
  `receive` nor `set_address` allocated, even for a refusal.

An event took 6 to 7 ns here, for 17 channels or 511, where README.md gives 2 to 5 for a desktop.

### For the owner to decide

These are gaps that README.md or NOTES.md names, and I saw each one. The worst is first.

1. **Changing the address can black the lamp out while a healthy desk is sending.** A frame that a
   change skips counts as silence. Does that fit "a change of address never makes the light move by
   itself"? In both runs below, every slot is 200 and every frame keeps to the limits.
   - The ticket's fixture, with a `loss_delay` of 0s, and a frame every 200 ms from 0. One
     `set_address(2)` at 200.25 ms skips the second frame. At 251 ms the signal is gone and the
     levels are (0, 32768), until 400 ms. Without the call they stay at (200, 51400). The press has
     to land while the fixture's own channels are passing.
   - Levels on channels 1 to 256, the default `loss_delay`, and a full frame every 26.1 ms from 0.
     From 30 ms, the address goes up by one every 10 ms, 250 times, as from a knob. Every frame
     after the first is skipped, and all the levels are 0 from 2.263 s to 2.557 s. At ten presses a
     second, the signal stays present.
2. **A press of the button drops a reset that's being held, and nothing reports it.** This is the
   ticket's case 7 with the change at 80 ms, in place of 10 ms. Slot 8 has been 0 for four frames,
   and is then 200 for nearly 3 s, but the reset never fires. The operator has to let go and hold
   again. It's the first open question in NOTES.md.
3. **A lamp can drop to black with no report that the signal went.** The ticket's fixture has a
   `loss_delay` of 0s, and a fade back of 1 s on intensity. Frame A comes from 0 to 2 s, and again
   at 2.25001 s. On that frame's last channel, intensity goes from 200 to 0 and starts to fade back.
   The report has new levels but no change of signal, so firmware can't log why. The ticket on
   fades asks for this fade, and NOTES.md says that such a loss isn't reported.

You've already accepted the rest, in the ticket on stray frames. They behave as README.md says:

- A reset fires when only every eighth frame is sound and has its value, though the seven between
  had 0 before a line error.
- Two wrong sound frames in a row let a held reset fire again, even with an hour's outage between
  them. One fires a command whose `hold` is 0s.
- A short circuit as long as a break, an outage, and then a 0 at the right time set the levels from
  other lights' slots.

## 2027-01-08, a second review, at 72365be

**No bug found.** I looked where the review above didn't, again from a separate program:

- A simulated wire, judged by what the desk really sent. It had jitter up to each limit, frames of
  other types and many zeros. With no faults, every level frame was applied. I then added short
  circuits, with and without UART errors, and apart from those, outages that may cut a break in two.
  In 3.6 million frames with 2.1 million faults and frequent changes of address, no level was wrong.
- Every pair of old and new addresses for the ticket's fixture, changed at eight points around the
  edges of both. Each frame had one verdict, and pan was right after it and after the next.
- 256 commands with different holds, a frame of 70,000 slots, and a copied receiver. A reset that was
  held for 60 days fired once.
- Each mistake under "What's checked at run time", which panics as it says. The smallest and largest
  Ints are refused as addresses, and a low pulse of negative length is a line error.
- The costliest bytes, against the 40 us between two. Starting 512 fades took about 3.4 us, and
  searching 256 commands took under 0.2 us.
- `stet release`, a caller's `stet prove deps`, a caller under `must not panic`, and a build for
  64-bit ARM, which I didn't run. All passed.

### For the owner to decide

1. **One change of address can black the lamp out without skipping a frame.** This adds to the first
   gap above, and README.md warns only of skipped frames. A higher address comes later in the frame,
   so the wait for the next sound one is longer. The ticket's fixture has a `loss_delay` of 0s, and a
   frame of 512 slots, all 200, comes every 240 ms from 0. `set_address(509)` at 1.3 s, between
   frames, gives an empty report. The signal is then gone, and the levels are (0, 32768), from 1.4504 s
   to 1.4657 s. A lamp with a fade back starts again from 0. Without the change, they stay at
   (200, 51400). With the default delay the signal is only lost, and with a frame every 224 ms it
   stays present. I didn't count it as a bug, since the ticket keeps the signal's clock running.
2. **README.md's line for a button press doesn't handle a refusal.** I repeated
   `receiver.set_address(receiver.address + 1)` with no `catch`, as it's shown. The press after 509
   ended the program with "at this address, channel 4 is past slot 512". The refusal is right and
   documented, but firmware that copies the line would stop there.
3. **The outage in the short-circuit gap, which you've accepted, can be just one byte.** A lamp is on
   slot 1, and bytes come every 70 us. The desk sends 10, four bytes that a short of 280 us covers,
   and then 77, 0 and 255. The lamp stays at 10, but goes to 255 if the 77 is silently lost. With
   shorts and outages mixed on my very noisy wire, 32 of 612,277 applied frames were false ones.
4. **It can't yet be built for a microcontroller.** `stet doc LOW-LEVEL` says that Stet has no target
   for one, or for any 32-bit processor. SPEC.md asks only for simulated events, but README.md speaks
   of "your UART and timer" without saying so.
