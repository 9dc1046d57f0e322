// The older controller's C code, which is in legacy/. legacy.c connects it to this port.
import ./measures { Amounts, FixedPulses, Minute, MixingMinutes, Pulse, Reading }

// The old controller's sensor smoothing, which both controllers read through.
pub foreign type Smoother

// Its dosing decisions, which are being replaced.
pub foreign type OldController

pub port Legacy {
  Smoother.new() -> Smoother

  // Takes this minute's sample, and returns the smoothed reading.
  Smoother.smooth(edit self, minute: Minute, sample: Reading) -> Reading

  OldController.start(
    target: Reading,
    limits: Amounts,
    mixing_minutes: MixingMinutes,
    pulses: FixedPulses,
  ) -> OldController

  // Takes this minute's reading, or none if it's stale. It assumes that its pulse is run.
  OldController.decide(edit self, minute: Minute, reading: Reading?) -> Pulse?

  // Takes a pulse that another controller ran in this minute. It keeps its own daily counts and its
  // own wait between the pumps, which would miss that pulse otherwise.
  OldController.record(edit self, minute: Minute, pulse: Pulse)
}
