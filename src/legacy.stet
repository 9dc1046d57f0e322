// The older controller's C code, which is in legacy/. legacy.c connects it to this port.
import ./measures { Minute, Reading }

// The old controller's sensor smoothing, which both controllers read through.
pub foreign type Smoother

pub port Legacy {
  Smoother.new() -> Smoother

  // Takes this minute's sample, and returns the smoothed reading.
  Smoother.smooth(edit self, minute: Minute, sample: Reading) -> Reading
}
