// These tests call the real C code.

const low = Reading { ec: 1000, ph: 6.00 }
const high = Reading { ec: 1400, ph: 6.40 }

test "a sample moves the reading a quarter of the way, and a steady one is reached exactly" {
  var smoother = Smoother.new()
  expect smoother.smooth(0, low) == low
  expect smoother.smooth(1, high) == Reading { ec: 1100, ph: 6.10 }
  for minute in 2..40 { _ = smoother.smooth(minute, high) }
  expect smoother.smooth(40, high) == high
}

test "after a missed sample, nothing from before it is in the reading" {
  var smoother = Smoother.new()
  _ = smoother.smooth(0, low)
  expect smoother.smooth(each(2, 500), high) == high
}

test "the smoothing agrees with a floating-point average" (first: Reading, samples: List<Reading>) {
  var smoother = Smoother.new(), ec = F64(first.ec), ph = F64(first.ph)
  expect smoother.smooth(0, first) == first
  for index, sample in samples {
    ec = 0.75 * ec + 0.25 * F64(sample.ec)
    ph = 0.75 * ph + 0.25 * F64(sample.ph)
    smoothed = smoother.smooth(index + 1, sample)

    // It's rounded to a step, and C's fixed point can lose 3/256 of a step more.
    expect (F64(smoothed.ec) - ec).abs() < 0.52 and (F64(smoothed.ph) - ph).abs() < 0.0052
  }
}

const target = Reading { ec: 1400, ph: 5.90 }
const nutrient = Pulse { pump: :nutrient, ml: 10 }
const acid = Pulse { pump: :acid, ml: 5 }

fn old_controller() -> OldController {
  OldController.start(target, Amounts { nutrient: 25, acid: 10 })
}

fn first_pulse(minute: Minute, reading: Reading?) -> Pulse? {
  var controller = old_controller()
  controller.decide(minute, reading)
}

test first_pulse {
  0, Reading { ec: 1390, ph: 5.93 } => none
  0, Reading { ec: 1389, ph: 5.93 } => nutrient
  0, Reading { ec: 1390, ph: 5.94 } => acid
  5, low                            => nutrient
  6, low                            => none
  5, none                           => none
}

test "the old controller keeps to its limits each day, and waits between the pumps" {
  var controller = old_controller(), pulses = List<(Int, Pulse)>()
  for minute in 1400..1500 {
    if controller.decide(minute, low) is some(pulse) { pulses.push((minute, pulse)) }
  }

  // The acid pump is still mixing at midnight, so it keeps its turn.
  expect pulses == [
    (1400, nutrient),
    (1405, nutrient),
    (1425, acid),
    (1430, acid),
    (1440, acid),
    (1445, acid),
    (1465, nutrient),
    (1470, nutrient),
  ]
}
