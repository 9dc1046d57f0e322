/* Smooths the noise out of the probes' samples. */
#ifndef SMOOTHING_H
#define SMOOTHING_H

#include <stdbool.h>
#include <stdint.h>

/* EC is in uS/cm, and pH is in hundredths. Neither is negative. */
struct levels {
  int32_t ec;
  int32_t ph;
};

/* Zero it before the first sample. */
struct smoothing {
  bool has_sample;
  int64_t last_minute;
  struct levels scaled; /* The running averages, with 8 bits of fraction. */
};

/* Takes one minute's sample, and returns the smoothed levels. */
struct levels smoothing_add(struct smoothing *smoothing, int64_t minute, struct levels sample);

#endif
