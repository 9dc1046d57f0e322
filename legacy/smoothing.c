#include "smoothing.h"

#define SCALE 256

/* Each sample moves the average a quarter of the way, so it trails the tank by about 3 minutes. */
static int32_t approach(int32_t scaled, int32_t sample) {
  return scaled + (sample * SCALE - scaled) / 4;
}

static int32_t unscale(int32_t scaled) { return (scaled + SCALE / 2) / SCALE; }

struct levels smoothing_add(struct smoothing *smoothing, int64_t minute, struct levels sample) {
  struct levels *scaled = &smoothing->scaled;

  if (smoothing->has_sample && minute == smoothing->last_minute + 1) {
    scaled->ec = approach(scaled->ec, sample.ec);
    scaled->ph = approach(scaled->ph, sample.ph);
  } else {
    /* Start again after a gap, or the stale average would pass for a fresh reading. */
    scaled->ec = sample.ec * SCALE;
    scaled->ph = sample.ph * SCALE;
  }

  smoothing->has_sample = true;
  smoothing->last_minute = minute;
  return (struct levels){.ec = unscale(scaled->ec), .ph = unscale(scaled->ph)};
}
