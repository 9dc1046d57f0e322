/* The old dosing controller. Every five minutes it gives a fixed pulse if a reading is off target.
 * It takes no account of doses that are still mixing, so it overshoots. */
#ifndef CONTROLLER_H
#define CONTROLLER_H

#include "smoothing.h"

enum pump { PUMP_NUTRIENT, PUMP_ACID, PUMP_COUNT };

struct pulse {
  enum pump pump;
  int32_t ml;
};

/* Set the first four fields, and zero the rest. */
struct controller {
  struct levels target;
  int64_t limit_ml[PUMP_COUNT];
  int64_t mixing_minutes;
  int32_t pulse_ml[PUMP_COUNT];

  int64_t day;
  int64_t used_ml[PUMP_COUNT];
  int64_t mixed_at[PUMP_COUNT]; /* The minute when each pump's last dose will have mixed in. */
};

/* Call this once a minute while it runs the pumps, with NULL for a stale reading. Returns true if
 * it set a pulse to run. */
bool controller_decide(struct controller *controller, int64_t minute, const struct levels *reading,
                       struct pulse *pulse);

/* Counts a pulse that another controller ran in this minute, as if it were one of its own. */
void controller_record(struct controller *controller, int64_t minute, struct pulse pulse);

#endif
