# Notes

## Open questions
None.

## What must always hold

### Frames
1. A sound frame always sets all my levels, or their targets while they fade back, from my own
   channels in that one frame. So a two-byte level never mixes bytes from different frames.
2. A frame of another type, or with a line error before my last channel, does no more than the same
   time of silence, however the address changes. One that ends early does no more to my levels, and
   fires no command.
3. Each frame gets one verdict, by the next break at the latest, and a skipped one says why.

### Commands
4. A reset, or any other command, fires when I have let go of it for two sound frames in a row and
   then held its value for the full time, and never otherwise. The hold goes by the sound frames,
   and by the short ones that reach my control channel. I have to let go again after it fires, after
   a restart and after a change of address. Neither a loss of signal nor a single sound frame with a
   wrong value, whatever the value, passes for letting go.

### The signal and the levels
5. When the signal is lost, my light does what I configured, on time, and recovers with the signal.
6. A fading level is always between its start and its target, and a two-byte one fades as one
   number. While the target is steady, the level never turns back, and it's there when the time is
   up, or at once if it has no fade time.
7. Verdicts, commands, and the signal's states and their times don't depend on fades.
8. No level changes without a report of new levels.
9. However often I send ticks, a level is the same at a given moment, and I'm told once each time
   the signal goes, by the call in which it does.

### Fixtures and addresses
10. Every valid fixture is accepted, and a refusal tells me something that's really wrong with it. A
    change of address is refused just when a new receiver would be, and for the same reason.
11. A change of address never makes the light move by itself: it leaves the levels, the signal, its
    clock and every fade alone. A refused address, or the one that I already have, changes nothing.
12. A frame that's under way, with no verdict yet, is read at the new address if none of the
    channels there has passed. Otherwise the change skips it. One that has its verdict isn't read
    again.
13. A frame that a change skips counts once for a signal that's present or lost, if it has no fault
    as far as my last channel. It sets no level or target, starts no fade and counts for no command.
    So while the desk sends full, faultless level frames whose breaks end at most 200 ms apart, no
    changes of address can lose the signal.

### Memory and time
14. Nothing on the cable can crash the receiver.
15. Only my own channels are stored. The other slots cost me no memory, and neither an event nor a
    change of address sets any more aside.
16. An ordinary byte costs the same however many levels I have, even during a fade.

## Other rules
- A frame may start at any time.
- A frame that just stops is reported at the next byte, pulse or error, and not on a tick.
- A fixture may have only a control channel.
- A level that stays on loss is refused for a bad time to fade home, though it never uses that time.
- A command with a hold of 0s fires on the first sound frame in its range, once it has been let go.
- If the signal goes and returns within one call of `receive`, the levels fade back, and a hold
  restarts.
