// The C side of legacy.stet. It only converts values, and the work is done in legacy/.
// files: legacy
// cc: -Ilegacy legacy/smoothing.c
#include <stdlib.h>
#include "smoothing.h"
#include "stet.h"

struct Smoother {
  struct smoothing state;
};

static void *allocate_zeroed(size_t size) {
  void *memory = calloc(1, size);
  if (!memory) abort();
  return memory;
}

// A Reading's ranges fit in 32 bits.
static struct levels levels_of(Reading reading) {
  return (struct levels){.ec = (int32_t)reading.ec, .ph = (int32_t)reading.ph.units};
}

static Smoother *legacy_Smoother_new(void) { return allocate_zeroed(sizeof(Smoother)); }

static void legacy_free_Smoother(Smoother *self) { free(self); }

static Reading legacy_Smoother_smooth(Smoother *self, int64_t minute, Reading sample) {
  struct levels smoothed = smoothing_add(&self->state, minute, levels_of(sample));
  return (Reading){.ec = smoothed.ec, .ph = {.units = smoothed.ph}};
}
