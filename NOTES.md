# Notes

## Open questions
None.

## What must always hold
1. A two-byte level never mixes bytes from different frames, and it fades as one number. All my
   levels, or their targets while they fade back, come from one frame.
2. A frame with a line error before my last channel does no more than the same time of silence,
   however the address changes. Nor does one of another type. One that ends early does no more to my
   levels, and fires no command.
3. A sound frame always sets my levels, or their targets while they fade back, from my own channels
   and nobody else's.
4. A reset, or any other command, fires only after its value has been held for the full time,
   going by the sound frames, and by the short ones that reach my control channel.
5. It then fires only once, until I let go of it, even if the signal drops out or the fixture restarts.
   While I hold it, no single sound frame with a wrong value, whatever the value, can make it fire a
   second time, or fire after a restart.
6. When the signal is lost, my light does what I configured, on time, and recovers with the signal.
7. Nothing on the cable can crash the receiver or make it use more memory.
8. Every valid fixture is accepted, and a refusal tells me something that's really wrong with it.
9. Each frame gets one verdict, by the next break at the latest, and a skipped one says why.
10. Only my own channels are stored, and the other slots cost me no memory.
11. If I let go for two sound frames and then hold the value for the full time, the command fires,
    once, and never early.
12. A fading level is always between its start and its target. While the target is steady, it never
    turns back, and it's there when the time is up.
13. How often I send ticks never changes what a level is at a given moment.
14. With no fade times, my levels follow each sound frame at once, and go home at once.
15. No level changes without a report of new levels.
16. Verdicts, commands, and the signal's states and their times don't depend on fades.
17. An ordinary byte costs the same however many levels I have, even during a fade.
18. A change of address never makes the light move by itself.
19. After a refused address, or the one that it already has, the receiver behaves just as if I hadn't
    called.
20. If I never change the address, none of the rules for changing it affects any answer.
21. An address is refused just when a new receiver would refuse it, and for the same reason.
22. A change of address sets no memory aside, and leaves the signal, its clock and every fade alone.
23. Commands start as at power-up after a real change of address, so if I was holding one, I have to
    let go and hold again. The two frames of rule 11 have to come after the latest change.
24. A frame that's under way, with no verdict yet, is read at the new address if none of the channels
    there has passed. Otherwise the change skips it. One that has its verdict isn't read again.
25. A frame that a change skips counts once for a signal that's present or lost, if it has no fault as
    far as my last channel. It sets no level or target, starts no fade and counts for no command.
26. While the desk sends full, faultless level frames whose breaks end at most 200 ms apart, no
    changes of address can lose the signal.
27. However often I send ticks, I'm told once each time the signal goes, by the call in which it does.

## Other rules
- A line error after the fixture's last channel doesn't spoil the frame, which is applied as soon as
  that channel arrives.
- A frame that's skipped for a line error or a mistimed byte doesn't restart a hold, whatever it
  carried.
- A frame may start at any time, and the scheme has no checksum.
- A command whose value is there at power-up has to be let go first. Otherwise a reset that restarts
  the firmware would fire again and again.
- A fixture may have only a control channel.
- A command with a hold of 0s fires on the first sound frame in its range, once it has been let go.
- If the signal goes and returns within one call of `receive`, the levels fade back, and a hold
  restarts.
- A level that stays on loss is refused for a bad time to fade home, though it never uses that time.
- A frame that just stops is reported at the next byte, pulse or error, and not on a tick.
