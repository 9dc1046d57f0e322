// The C side of legacy.stet. It only converts values, and the work is done in legacy/.
// files: legacy
// cc: -Ilegacy legacy/controller.c legacy/smoothing.c
#include <stdlib.h>
#include "controller.h"
#include "smoothing.h"
#include "stet.h"

struct Smoother {
  struct smoothing state;
};

struct OldController {
  struct controller state;
};

static void *allocate_zeroed(size_t size) {
  void *memory = calloc(1, size);
  if (!memory) abort();
  return memory;
}

// A Reading's ranges fit in 32 bits.
static struct levels levels_of(Reading reading) {
  return (struct levels){.ec = (int32_t)reading.ec, .ph = (int32_t)reading.ph.units};
}

static Smoother *legacy_Smoother_new(void) { return allocate_zeroed(sizeof(Smoother)); }

static void legacy_free_Smoother(Smoother *self) { free(self); }

static Reading legacy_Smoother_smooth(Smoother *self, int64_t minute, Reading sample) {
  struct levels smoothed = smoothing_add(&self->state, minute, levels_of(sample));
  return (Reading){.ec = smoothed.ec, .ph = {.units = smoothed.ph}};
}

static OldController *legacy_OldController_start(Reading target, Amounts limits,
                                                 int64_t mixing_minutes, FixedPulses pulses) {
  OldController *self = allocate_zeroed(sizeof(OldController));
  self->state.target = levels_of(target);
  self->state.limit_ml[PUMP_NUTRIENT] = limits.nutrient;
  self->state.limit_ml[PUMP_ACID] = limits.acid;
  self->state.mixing_minutes = mixing_minutes;
  self->state.pulse_ml[PUMP_NUTRIENT] = (int32_t)pulses.nutrient;
  self->state.pulse_ml[PUMP_ACID] = (int32_t)pulses.acid;
  return self;
}

static void legacy_free_OldController(OldController *self) { free(self); }

static PulseOrNone legacy_OldController_decide(OldController *self, int64_t minute,
                                               ReadingOrNone reading) {
  struct levels levels = reading.is_some ? levels_of(reading.value) : (struct levels){0};
  struct pulse pulse;
  if (!controller_decide(&self->state, minute, reading.is_some ? &levels : NULL, &pulse)) {
    return (PulseOrNone){.is_some = false};
  }

  Pump pump = pulse.pump == PUMP_NUTRIENT ? Pump_nutrient : Pump_acid;
  return (PulseOrNone){.is_some = true, .value = {.pump = pump, .ml = pulse.ml}};
}

static void legacy_OldController_record(OldController *self, int64_t minute, Pulse pulse) {
  enum pump pump = pulse.pump == Pump_nutrient ? PUMP_NUTRIENT : PUMP_ACID;
  controller_record(&self->state, minute, (struct pulse){.pump = pump, .ml = (int32_t)pulse.ml});
}
