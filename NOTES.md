# Notes

## Open questions
SPEC.md doesn't settle these. Each has the answer that the package gives today.

- **Does a line error after the fixture's last channel spoil the frame?** No. The frame is applied
  as soon as that channel arrives.
- **Does a frame with a line error or a mistimed byte restart a command's hold?** No, since such a
  frame "changes nothing". So a reset can fire though such frames had another value on the control
  channel, even one that arrived intact before the error, for up to 250 ms at a time. The hold could
  restart just when that byte was another value, as it does for a short frame. That's safer, but a
  frame with a line error could then delay a reset.
- **Is one sound frame enough to let go of a command?** Yes. So one flipped bit that the UART misses
  can let a reset that's still held fire again, a full hold later. Asking for two frames in a row
  would stop that, but a desk that lets go for just one would get no second reset.
- **May a frame start at any time?** Yes, since frames can have any length. So a short circuit and
  then an outage can pass for a frame, and show the wrong slots until the next one. To tell them
  apart, the scheme would need a checksum or a fixed time between breaks.
- **May a command fire if its value is already there at power-up?** No, it has to be let go first.
  Otherwise a reset that restarts the firmware would fire again and again.

## What must always hold
1. A two-byte level never mixes bytes from different frames. All my levels come from one frame.
2. A frame with a line error before my last channel changes nothing. Nor does one of another type.
   One that ends early changes no level and fires no command.
3. A sound frame always sets my levels, from my own channels and nobody else's.
4. A reset, or any other command, fires only after its value has been held for the full time,
   going by the sound frames, and by the short ones that reach my control channel.
5. It then fires only once, until I let go of it, even if the signal drops out or the fixture restarts.
6. When the signal is lost, my light does what I configured, on time, and recovers with the signal.
7. Nothing on the cable can crash the receiver or make it use more memory.
8. Every valid fixture is accepted, and a refusal tells me something that's really wrong with it.
9. Each frame gets one verdict, by the next break at the latest, and a skipped one says why.
10. Only my own channels are stored, and the other slots cost me no memory.

## Other rules
- A fixture may have only a control channel.
- A command with a hold of 0s fires on the first sound frame in its range, once it has been let go.
- Going straight from one command's range to another's lets go of the first, and starts the second.
- A loss of signal that starts and ends within one call of `receive` isn't reported, but it does
  restart a hold.
- A frame that just stops is reported at the next byte, pulse or error, and not on a tick.
