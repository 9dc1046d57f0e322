#include "controller.h"

#define MINUTES_PER_DAY 1440
#define CHECK_MINUTES 5

#define EC_MARGIN 10
#define PH_MARGIN 3

static void keep_day(struct controller *controller, int64_t minute) {
  if (minute / MINUTES_PER_DAY != controller->day) {
    controller->day = minute / MINUTES_PER_DAY;
    controller->used_ml[PUMP_NUTRIENT] = 0;
    controller->used_ml[PUMP_ACID] = 0;
  }
}

void controller_record(struct controller *controller, int64_t minute, struct pulse pulse) {
  keep_day(controller, minute);
  controller->used_ml[pulse.pump] += pulse.ml;
  controller->mixed_at[pulse.pump] = minute + controller->mixing_minutes;
}

static bool try_pump(struct controller *controller, int64_t minute, enum pump pump,
                     struct pulse *pulse) {
  enum pump other = pump == PUMP_NUTRIENT ? PUMP_ACID : PUMP_NUTRIENT;
  int32_t ml = controller->pulse_ml[pump];
  if (minute < controller->mixed_at[other]) return false;
  if (controller->used_ml[pump] + ml > controller->limit_ml[pump]) return false;

  *pulse = (struct pulse){.pump = pump, .ml = ml};
  controller_record(controller, minute, *pulse);
  return true;
}

bool controller_decide(struct controller *controller, int64_t minute, const struct levels *reading,
                       struct pulse *pulse) {
  keep_day(controller, minute);
  if (!reading || minute % CHECK_MINUTES != 0) return false;

  bool wants_nutrient = reading->ec < controller->target.ec - EC_MARGIN;
  bool wants_acid = reading->ph > controller->target.ph + PH_MARGIN;
  return (wants_nutrient && try_pump(controller, minute, PUMP_NUTRIENT, pulse)) ||
         (wants_acid && try_pump(controller, minute, PUMP_ACID, pulse));
}
