// Laws about whole histories of calls. This module is only here for its proofs, and the package's
// users can't import it. Its limits are written out from the README, and not taken from the code.
//
// A law is a `pub` function in laws/. Most make any series of calls on a real receiver, and claim
// that it then agrees with a model. What such a law says is the `proof_only(…)` at its end, and its
// invariants are only the proof. A `proof fn` makes no calls, and is about the model itself.
//
// SPEC.md's three promises rest on these laws:
// - A level never mixes frames: `sound_frames_set_the_levels` and `outages_mix_no_frames`.
// - A frame with a line error changes nothing: `uncounted_frames_are_as_silence`.
// - A reset fires once, after its full time: `commands_fire_once_when_held`, with
//   `no_command_is_early` and `no_command_repeats`.

// What the laws share. Read these two first.
part laws/calls, laws/line_model

// The laws, by subject. Those about fades build on those about the signal.
part laws/frames, laws/signal, laws/fades, laws/addresses, laws/commands

import ./desk { Timed }
import ./dimmer {
  BadFixture, Command, Control, Event, Fixture, Level, Reason, Receiver, Report, Signal, Span,
}
import ./hold { Progress }
